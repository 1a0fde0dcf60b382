// Pieces and places for other modules' tests.
import ./geometry { Point, Pose, heading_of }
import ./joints { Slack }
import ./plan { Part, PartId, Piece, Plan, Settings }
import ./shapes { CurvedSwitch, Hand, Lead, Shape, Slip }
import ./survey { Survey }
import ./units { degree, millimeter }

pub const straight = Shape.straight(200 * millimeter)
pub const curve = Shape.curve(400 * millimeter, 45 * degree)
pub const switch = Shape.switch(200 * millimeter, 400 * millimeter, 30 * degree, :right)
pub const ramp = Shape.ramp(200 * millimeter, 30 * millimeter)
pub const crossing = Shape.crossing(168 * millimeter, 181 * millimeter, 22_500, :left)
pub const square_crossing = Shape.crossing(180 * millimeter, 180 * millimeter, 90 * degree, :left)
pub const slip = Shape.double_slip(Slip { length: 188_300_000, angle: 24_300 })
pub const curved_switch = curved_switch_with(77_500_000, :left)

// Both of its arcs are of 360 mm and 30°.
pub fn curved_switch_with(lead: Lead, hand: Hand) -> Shape {
  (radius, angle) = (360 * millimeter, 30 * degree)
  :curved_switch(CurvedSwitch {
    inner_radius: radius,
    inner_angle: angle,
    lead,
    outer_radius: radius,
    outer_angle: angle,
    hand,
  })
}

// Takes millimeters and degrees.
pub fn pose(x: Int, y: Int, z: Int = 0, degrees: Int = 0) -> Pose {
  point = Point { x: x * millimeter, y: y * millimeter, z: z * millimeter }
  Pose { point, heading: heading_of(degrees * degree) }
}

// Takes each part's shape, and how many are owned. The parts get the ids from 1 on.
pub fn plan_with_parts(parts: [(Shape, Int)]) -> Plan {
  var plan = Plan.new()
  for (shape, owned) in parts { _ = plan.add_part(Part { shape, owned }) }
  plan
}

// The ids that `plan_with_box` gives its parts.
pub const straights = 1
pub const curves = 2
pub const switches = 3
pub const ramps = 4

pub fn plan_with_box(
  straights_owned: Int,
  curves_owned: Int,
  switches_owned: Int = 0,
  ramps_owned: Int = 0,
) -> Plan {
  plan_with_parts([
    (straight, straights_owned),
    (curve, curves_owned),
    (switch, switches_owned),
    (ramp, ramps_owned),
  ])
}

// Snaps on a piece of each part in turn, by the end that's given, and returns the far end.
pub fn lay_pieces(edit plan: Plan, start: Pose, pieces: [(PartId, Size)]) -> Pose {
  var end = start
  for (part, entry) in pieces {
    shape = plan.part(part).shape
    origin = shape.origin_against(entry, end)
    plan.lay([Piece.at(part, origin)])
    end = shape.ends(origin)[1 - entry]
  }

  end
}

// Lays a piece for each letter, and returns the far end. S is a straight, L and R are curves, W is
// a switch, and U and D are ramps up and down.
pub fn lay_run(edit plan: Plan, start: Pose, letters: Str) -> Pose {
  lay_pieces(edit plan, start, letters.char_list().map(letter => part_and_entry(letter)))
}

table part_and_entry(letter: Char) -> (PartId, Size) {
  'L'  => (curves, 0)
  'R'  => (curves, 1)
  'W'  => (switches, 0)
  'U'  => (ramps, 0)
  'D'  => (ramps, 1)
  else => (straights, 0)
}

// A well-stocked plan with one run, which starts to the right from the table's near side.
pub fn plan_of(letters: Str) -> Plan {
  var plan = plan_with_box(20, 16, 2, 4)
  _ = lay_run(edit plan, pose(1000, 200), letters)
  plan
}

pub const short_straight = Shape.straight(168 * millimeter)

// Lays a run of straights of 168, curves of 360 and 30°, and ramps of 168 that rise 20.
pub fn h0_plan(letters: Str, start: Pose = pose(500, 500)) -> Plan {
  var plan = plan_of("")
  plan.change_part(straights, Part { shape: short_straight, owned: 9 })
  plan.change_part(curves, Part { shape: :curve(360 * millimeter, 30 * degree), owned: 12 })
  plan.change_part(ramps, Part { shape: :ramp(168 * millimeter, 20 * millimeter), owned: 1 })
  _ = lay_run(edit plan, start, letters)
  plan
}

// Three separate straights of 168. The first two are in line, with a gap of 336 between them.
pub fn plan_with_three_straights() -> Plan {
  var plan = h0_plan("S")
  for start in [pose(1004, 500), pose(500, 800)] { _ = lay_run(edit plan, start, "S") }
  plan
}

// A straight track along y = 200, with another across it on the level at each of these x.
pub fn plan_with_crossings(places: [Int]) -> Plan {
  var plan = plan_of("SSSSS")
  for x in places { _ = lay_run(edit plan, pose(x, 110, 0, 90), "S") }
  plan
}

// The switch's legs end 26 mm and 15° apart, and the slack is so loose that both agree with an end
// that either is snapped onto.
pub fn plan_with_slim_switch(letters: Str) -> Plan {
  var plan = plan_of(letters)
  shape = Shape.switch(200 * millimeter, 770 * millimeter, 15 * degree, :right)
  plan.change_part(switches, Part { shape, owned: 1 })
  plan.settings.slack = Slack { position: 30 * millimeter, heading: 15 * degree }
  plan
}

// Lays a piece of a new part, of which there are no more.
pub fn lay_only(edit plan: Plan, shape: Shape, origin: Pose) {
  part = plan.add_part(Part { shape, owned: 1 })
  plan.lay([Piece.at(part, origin)])
}

// Surveys a table that has just these pieces.
pub fn survey_of(pieces: [(Shape, Pose)], settings: Settings = Settings {}) -> Survey {
  var plan = Plan.new()
  plan.settings = settings
  for (shape, origin) in pieces { lay_only(edit plan, shape, origin) }
  Survey.of(plan)
}

// One of each of these is spare, and they're the first parts in the box. The only piece on the
// table has its end 1 at (500, 500), facing 0°.
pub fn plan_with_open_end(spares: [Shape]) -> Plan {
  var plan = plan_with_parts(spares.map(shape => (shape, 1)))
  lay_only(edit plan, straight, pose(300, 500))
  plan
}

// A level figure eight, whose first piece is its crossing. The box has nothing to spare.
pub fn figure_eight_plan() -> Plan {
  var plan =
    plan_with_parts([(:straight(270 * millimeter), 4), (:curve(360 * millimeter, 30 * degree), 18)])
  origin = pose(1200, 600, 0, 45).then(pose(-90, 0))
  lay_only(edit plan, square_crossing, origin)
  for end in square_crossing.ends(origin) {
    if end.heading == 45 * degree { _ = lay_run(edit plan, end, "SRRRRRRRRRS") }
    if end.heading == 135 * degree { _ = lay_run(edit plan, end, "SLLLLLLLLLS") }
  }

  plan
}
