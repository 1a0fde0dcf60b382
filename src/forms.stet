// What's typed in to describe a part or the table, and the checks on it.
import ./joints { Slack, max_slack_angle, max_slack_distance }
import ./plan { Part, PartId, Settings, max_count, max_table_side, min_table_side }
import ./shapes {
  CurvedSwitch, Hand, Shape, Slip, max_angle, max_length, max_slip_angle, min_length, right_angle,
  slip_radius,
}
import ./units { angle_text, length_text, parse_angle, parse_length }

pub table Unit | symbol: Str | hint: Str {
  millimeters  | "mm"        | "mm, or inches as in 9in"
  degrees      | "°"         | "degrees"
  pieces       | ""          | "that you own, laid or not"
}

pub table Field  | label: Str       | unit: Unit   | low: Int       | high: Int {
  length         | "Length"         | :millimeters | min_length     | max_length
  radius         | "Radius"         | :millimeters | min_length     | max_length
  angle          | "Angle"          | :degrees     | 1              | max_angle
  rise           | "Rise"           | :millimeters | min_length     | max_length
  first_length   | "First length"   | :millimeters | min_length     | max_length
  second_length  | "Second length"  | :millimeters | min_length     | max_length
  crossing_angle | "Angle"          | :degrees     | 1              | right_angle
  slip_angle     | "Angle"          | :degrees     | 1              | max_slip_angle
  inner_radius   | "Inner radius"   | :millimeters | min_length     | max_length
  inner_angle    | "Inner angle"    | :degrees     | 1              | right_angle
  lead           | "Lead"           | :millimeters | 0              | max_length
  outer_radius   | "Outer radius"   | :millimeters | min_length     | max_length
  outer_angle    | "Outer angle"    | :degrees     | 1              | right_angle
  owned          | "How many"       | :pieces      | 0              | max_count
  table_width    | "Table width"    | :millimeters | min_table_side | max_table_side
  table_depth    | "Table depth"    | :millimeters | min_table_side | max_table_side
  track_width    | "Track width"    | :millimeters | min_length     | max_length
  headroom       | "Headroom"       | :millimeters | min_length     | max_length
  position_slack | "Position slack" | :millimeters | 0              | max_slack_distance
  heading_slack  | "Heading slack"  | :degrees     | 0              | max_slack_angle
  height_slack   | "Height slack"   | :millimeters | 0              | max_slack_distance
}

fn Unit.parse(self, text: Str) -> Int? {
  match self {
    :millimeters => parse_length(text)
    :degrees => parse_angle(text)
    :pieces => text.trim().to_int()
  }
}

fn Unit.format(self, number: Int) -> Text {
  match self {
    :millimeters => length_text(number)
    :degrees => angle_text(number)
    :pieces => "{number}"
  }
}

// A field that doesn't hold a number in its range.
pub data Invalid { field: Field }

pub fn Invalid.message(self) -> Text {
  unit = @field.unit
  "{@field.label}: enter {unit.format(@field.low)} to {unit.format(@field.high)} {unit.symbol}".trim()
}

// Measurements that are each in their range, and don't go together. `field` is the one to change.
pub table Mismatch | field: Field  | message: Str {
  slip_too_flat    | :slip_angle   | "Its curves' radius would be over 10 m. Enter a larger angle."
  outer_too_tight  | :outer_radius | "The outer radius can't be below the inner radius."
  legs_never_part  | :lead         | "With equal radii, the lead has to be more than 0."
}

pub type Entries { texts: Map<Field, Text> }

fn Entries.of(numbers: [(Field, Int)]) -> Entries {
  var texts = Map.of(Field.all, field => (field, Text()))
  for (field, number) in numbers { texts[field] = field.unit.format(number) }
  Entries { texts }
}

pub fn Entries.text(self, field: Field) -> edit Text { @texts[field] }

fn Entries.number(self, field: Field) -> Int {
  number = field.unit.parse(@texts[field]) else fail Invalid { field }
  if not (field.low <= number <= field.high) { fail Invalid { field } }
  number
}

pub table Kind  | title: Str      | has_hand: Bool {
  straight      | "Straight"      | false
  curve         | "Curve"         | false
  switch        | "Switch"        | true
  ramp          | "Ramp"          | false
  curved_ramp   | "Curved ramp"   | true
  crossing      | "Crossing"      | true
  double_slip   | "Double slip"   | false
  curved_switch | "Curved switch" | true
}

pub table Kind.fields(self) -> List<Field> {
  :straight      => [:length, :owned]
  :curve         => [:radius, :angle, :owned]
  :switch        => [:length, :radius, :angle, :owned]
  :ramp          => [:length, :rise, :owned]
  :curved_ramp   => [:radius, :angle, :rise, :owned]
  :crossing      => [:first_length, :second_length, :crossing_angle, :owned]
  :double_slip   => [:length, :slip_angle, :owned]
  :curved_switch => [:inner_radius, :inner_angle, :lead, :outer_radius, :outer_angle, :owned]
}

// `id` is none for a part that isn't in the box yet.
pub data PartForm {
  id: PartId? = none,
  kind: Kind = :straight,
  hand: Hand = :left,
  name: Text = "",
  entries: Entries,
}

pub fn PartForm.blank() -> PartForm { PartForm { entries: Entries.of([]) } }

pub fn PartForm.of(id: PartId, part: Part) -> PartForm {
  (kind, numbers) = measurements(part.shape)
  var form = PartForm {
    id,
    kind,
    name: part.name,
    entries: Entries.of(numbers + [(:owned, part.owned)]),
  }

  if part.shape is :switch(_, _, _, hand)
      | :curved_ramp(_, _, _, hand)
      | :crossing(_, _, _, hand)
      | :curved_switch(CurvedSwitch { hand, .. }) {
    form.hand = hand
  }

  form
}

fn measurements(shape: Shape) -> (Kind, List<(Field, Int)>) {
  match shape {
    :straight(length) => (:straight, [(:length, length)])
    :curve(radius, angle) => (:curve, [(:radius, radius), (:angle, angle)])
    :switch(length, radius, angle, _) =>
      (:switch, [(:length, length), (:radius, radius), (:angle, angle)])
    :ramp(length, rise) => (:ramp, [(:length, length), (:rise, rise)])
    :curved_ramp(radius, angle, rise, _) =>
      (:curved_ramp, [(:radius, radius), (:angle, angle), (:rise, rise)])
    :crossing(first, second, angle, _) =>
      (:crossing, [(:first_length, first), (:second_length, second), (:crossing_angle, angle)])
    :double_slip(slip) => (:double_slip, [(:length, slip.length), (:slip_angle, slip.angle)])
    :curved_switch(legs) => (
      :curved_switch,
      [
        (:inner_radius, legs.inner_radius),
        (:inner_angle, legs.inner_angle),
        (:lead, legs.lead),
        (:outer_radius, legs.outer_radius),
        (:outer_angle, legs.outer_angle),
      ],
    )
  }
}

// Fails at the first field that's wrong. A mismatch only counts once all are right, so that it
// doesn't interrupt someone who fills them in order.
pub fn PartForm.part(self) -> Part {
  typed = @entries
  for field in @kind.fields() { _ = typed.number(field) }

  shape: Shape = match @kind {
    :straight => :straight(typed.number(:length))
    :curve => :curve(typed.number(:radius), typed.number(:angle))
    :switch => :switch(typed.number(:length), typed.number(:radius), typed.number(:angle), @hand)
    :ramp => :ramp(typed.number(:length), typed.number(:rise))
    :curved_ramp =>
      :curved_ramp(typed.number(:radius), typed.number(:angle), typed.number(:rise), @hand)
    :crossing => :crossing(
      typed.number(:first_length),
      typed.number(:second_length),
      typed.number(:crossing_angle),
      @hand,
    )
    :double_slip => :double_slip(typed.slip())
    :curved_switch => :curved_switch(typed.curved_switch(@hand))
  }

  Part { shape, owned: typed.number(:owned), name: @name.trim() }
}

fn Entries.slip(self) -> Slip {
  (length, angle) = (@number(:length), @number(:slip_angle))
  if slip_radius(length, angle) is none { fail Mismatch.slip_too_flat }
  Slip { length, angle }
}

fn Entries.curved_switch(self, hand: Hand) -> CurvedSwitch {
  (inner_radius, lead, outer_radius) =
    (@number(:inner_radius), @number(:lead), @number(:outer_radius))
  if outer_radius < inner_radius { fail Mismatch.outer_too_tight }
  if outer_radius == inner_radius and lead == 0 { fail Mismatch.legs_never_part }

  (inner_angle, outer_angle) = (@number(:inner_angle), @number(:outer_angle))
  CurvedSwitch { inner_radius, inner_angle, lead, outer_radius, outer_angle, hand }
}

pub const settings_fields: List<Field> = [
  :table_width,
  :table_depth,
  :track_width,
  :headroom,
  :position_slack,
  :heading_slack,
  :height_slack,
]

pub fn Entries.of_settings(settings: Settings) -> Entries {
  Entries.of([
    (:table_width, settings.table_width),
    (:table_depth, settings.table_depth),
    (:track_width, settings.track_width),
    (:headroom, settings.headroom),
    (:position_slack, settings.slack.position),
    (:heading_slack, settings.slack.heading),
    (:height_slack, settings.slack.height),
  ])
}

// Fails at the first field that's wrong.
pub fn Entries.settings(self) -> Settings {
  Settings {
    table_width: @number(:table_width),
    table_depth: @number(:table_depth),
    track_width: @number(:track_width),
    headroom: @number(:headroom),
    slack: Slack {
      position: @number(:position_slack),
      heading: @number(:heading_slack),
      height: @number(:height_slack),
    },
  }
}
