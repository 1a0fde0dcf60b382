// The shapes that a piece of track can have, and where their ends and center lines are.
import ./geometry { Bounds, Point, Pose, angle_between, heading_of, no_step }
import ./units {
  angle_text, degree, full_turn, half_turn, length_text, meter, millimeter, nearest, radians,
}

// Garden railways have the largest pieces, and theirs are well under this.
pub const max_length = 10 * meter
pub const min_length = millimeter

// With half a turn at most, a route can't cross itself.
pub const max_angle = half_turn
pub const right_angle = 90 * degree
pub const max_slip_angle = 45 * degree

pub type Length = Int where min_length <= it <= max_length
pub type Lead = Int where 0 <= it <= max_length
pub type Angle = Int where 1 <= it <= max_angle
pub type AngleUpTo90 = Angle where it <= right_angle
pub type AngleUpTo45 = Angle where it <= max_slip_angle

pub table Hand | sign: Int | letter: Str {
  left         | 1         | "L"
  right        | -1        | "R"
}

// A crossing of two equal lengths, with a curve on each side.
pub data Slip { length: Length, angle: AngleUpTo45 } where slip_radius(length, angle) is not none

// Returns the radius of the arc that's tangent to both of a slip's straights at their ends, unless
// that's too large. It's always more than the length, so it can't be too small.
pub fn slip_radius(length: Length, angle: AngleUpTo45) -> Length? {
  radius = F64(length) / 2.0 / radians(F64(angle) / 2.0).tan()
  Length.of(try radius.round().to_int())
}

// Both routes turn the same way. The outer one runs straight for the lead, and then follows its
// arc.
pub data CurvedSwitch {
  inner_radius: Length,
  inner_angle: AngleUpTo90,
  lead: Lead,
  outer_radius: Length,
  outer_angle: AngleUpTo90,
  hand: Hand,
} where outer_radius > inner_radius or (outer_radius == inner_radius and lead > 0)

// A length is measured as seen from above. A level curve has no hand, since it turns the other way
// from its other end. A curved ramp's hand is the way that it turns as it climbs. A crossing's is
// the way that its second route is turned from its first, and a slip is laid out as a left one.
pub type Shape =
  | straight(length: Length)
  | curve(radius: Length, angle: Angle)
  | switch(length: Length, radius: Length, angle: Angle, hand: Hand)
  | ramp(length: Length, rise: Length)
  | curved_ramp(radius: Length, angle: Angle, rise: Length, hand: Hand)
  | crossing(first: Length, second: Length, angle: AngleUpTo90, hand: Hand)
  | double_slip(Slip)
  | curved_switch(CurvedSwitch)

// A center line from one of a shape's ends to a later one. A train can follow it either way. It
// runs straight for the lead before it takes its course.
pub data Route { from: Size = 0, to: Size = 1, lead: Lead = 0, course: Course, rise: Int = 0 }

pub type Course = line(length: Length) | arc(radius: Length, angle: Angle, hand: Hand)

// A route is followed in chords no longer and no sharper than these, which stray less than a
// quarter of a millimeter from it.
const max_chord_length = 20 * millimeter
const max_chord_angle = 5 * degree

// A train can get from one of these ends to the other without leaving the piece. It can't go from
// one of a switch's legs to the other. A crossing's routes start side by side at ends 0 and 1, and
// lead straight across to 2 and 3. A slip's curves lead from each of those starts to the other's
// far end.
pub spec fn can_drive(shape: Shape, entry: Int, exit: Int) -> Bool {
  ends = (min(entry, exit), max(entry, exit))
  match shape {
    :straight(_) | :curve(_, _) | :ramp(_, _) | :curved_ramp(_, _, _, _) => ends == (0, 1)
    :switch(_, _, _, _) | :curved_switch(_) => ends == (0, 1) or ends == (0, 2)
    :crossing(_, _, _, _) => ends == (0, 2) or ends == (1, 3)
    :double_slip(_) => 0 <= ends.0 <= 1 and 2 <= ends.1 <= 3
  }
}

pub fn Shape.routes(self) -> List<Route> {
  claim every route in result {
    route.from < route.to and can_drive(self, route.from, route.to)
  }

  claim every to in 0..@end_count(), from in 0..to {
    if can_drive(self, from, to) {
      any route in result { route.from == from and route.to == to }
    }
  }

  match self {
    :straight(length) => [Route { course: :line(length) }]
    :curve(radius, angle) => [Route { course: :arc(radius, angle, :left) }]
    :switch(length, radius, angle, hand) => [
      Route { course: :line(length) },
      Route { to: 2, course: :arc(radius, angle, hand) },
    ]
    :ramp(length, rise) => [Route { course: :line(length), rise }]
    :curved_ramp(radius, angle, rise, hand) => [Route { course: :arc(radius, angle, hand), rise }]
    :crossing(first, second, _, _) => straights_across(first, second)
    :double_slip(Slip { length, angle }) => {
      radius = slip_radius(length, angle) else panic("every slip has one")
      straights_across(length, length) + [
        Route { from: 0, to: 3, course: :arc(radius, angle, :left) },
        Route { from: 1, to: 2, course: :arc(radius, angle, :right) },
      ]
    }
    :curved_switch(legs) => [
      Route { course: :arc(legs.inner_radius, legs.inner_angle, legs.hand) },
      Route {
        to: 2,
        lead: legs.lead,
        course: :arc(legs.outer_radius, legs.outer_angle, legs.hand),
      },
    ]
  }
}

fn straights_across(first: Length, second: Length) -> List<Route> {
  [Route { from: 0, to: 2, course: :line(first) }, Route { from: 1, to: 3, course: :line(second) }]
}

// Returns the step from a piece's origin to the start of its second route, if that crosses the
// first.
fn Shape.second_start(self) -> Pose? {
  match self {
    :crossing(first, second, angle, hand) => start_across(first, second, hand.sign * angle)
    :double_slip(slip) => start_across(slip.length, slip.length, slip.angle)
    else => none
  }
}

// The two straights meet at their middles.
fn start_across(first: Length, second: Length, turn: Int) -> Pose {
  middle = Pose { point: Point { x: first / 2, y: 0 }, heading: heading_of(turn) }
  middle.then(Pose { point: Point { x: -second / 2, y: 0 } })
}

pub table Shape.end_count(self) -> Size {
  :crossing(_, _, _, _) => 4
  :double_slip(_)       => 4
  :switch(_, _, _, _)   => 3
  :curved_switch(_)     => 3
  else                  => 2
}

pub fn Shape.crosses_itself(self) -> Bool { self is :crossing(_, _, _, _) | :double_slip(_) }

// Returns how many of the first ends it's worth laying the shape by. A straight is the same from
// both, and a crossing or a slip is the same from both ends of a straight.
pub fn Shape.entry_count(self) -> Size {
  match self {
    :straight(_) => 1
    :crossing(_, _, _, _) | :double_slip(_) => 2
    else => @end_count()
  }
}

pub fn Shape.has_route(self, entry: Size, exit: Size) -> Bool {
  claim result == can_drive(self, entry, exit)

  @routes().any(route => route.has_end(entry) and route.other_end(entry) == exit)
}

// Returns the end that the first route from this one leads to.
pub fn Shape.far_end(self, entry: Size) -> Size {
  routes = @routes()
  route = routes.first_where(each => each.has_end(entry)) else panic("every end has a route")
  route.other_end(entry)
}

// A train that enters the piece at one of these poses and leaves at the other hasn't turned at a
// plain crossing, or doubled back within a slip or a switch.
spec fn keeps_going(shape: Shape, entry: Pose, exit: Pose) -> Bool {
  turn = angle_between(entry.reversed().heading, exit.heading)
  match shape {
    :crossing(_, _, _, _) => turn == 0
    :double_slip(slip) => turn == 0 or turn == slip.angle
    :switch(_, _, angle, _) => turn == 0 or turn == angle
    :curved_switch(legs) => turn == legs.inner_angle or turn == legs.outer_angle
    :straight(_) | :curve(_, _) | :ramp(_, _) | :curved_ramp(_, _, _, _) => true
  }
}

// How far to the left of a piece's origin this end faces.
pub spec fn facing(shape: Shape, number: Int) -> Int {
  if number == 0 { return half_turn }
  match shape {
    :straight(_) | :ramp(_, _) => 0
    :curve(_, angle) => angle
    :curved_ramp(_, angle, _, hand) => hand.sign * angle
    :switch(_, _, angle, hand) => if number == 1 { 0 } else { hand.sign * angle }
    :curved_switch(legs) => legs.hand.sign
      * if number == 1 { legs.inner_angle } else { legs.outer_angle }
    :crossing(_, _, angle, hand) => facing_across(hand.sign * angle, number)
    :double_slip(slip) => facing_across(slip.angle, number)
  }
}

spec fn facing_across(turn: Int, number: Int) -> Int {
  if number == 1 { turn + half_turn } else if number == 2 { 0 } else { turn }
}

// Returns the ends of a piece that starts at `origin`. Each faces away from the piece.
pub fn Shape.ends(self, origin: Pose) -> List<Pose> {
  claim result.size == @end_count() and result[0].point == origin.point
  claim if not @crosses_itself() {
    every route in @routes() { result[route.to] == route.end(origin) }
  }

  claim every number, end in result {
    end.heading == heading_of(origin.heading + facing(self, number))
  }

  // Each route is tangent to both of its ends.
  claim every route in @routes() {
    result[route.to].heading == heading_of(result[route.from].reversed().heading + route.turn())
  }

  // This goes by the ways that the ends face, so it would catch a mistake in how they're numbered.
  claim every entry in 0..result.size, exit in 0..result.size {
    if can_drive(self, entry, exit) { keeps_going(self, result[entry], result[exit]) }
  }

  routes = @routes()
  var ends: List<Pose> = [origin.reversed()]
  if @second_start() is some(start) {
    ends.push(origin.then(start).reversed())
    ends.push(routes[0].end(origin))
    ends.push(origin.then(routes[1].end(start)))
  } else {
    for route in routes { ends.push(route.end(origin)) }
  }

  ends
}

// Returns where a piece has to start for its end `entry` to meet `open_end`.
pub fn Shape.origin_against(self, entry: Size, open_end: Pose) -> Pose {
  inward = @ends(no_step)[entry].reversed()
  open_end.then(inward.step_to(no_step))
}

// Returns the shape and its measurements in a few words, as in "Curve R360 30°".
pub fn Shape.label(self) -> Text {
  match self {
    :straight(length) => "Straight {length_text(length)}"
    :curve(radius, angle) => "Curve {arc_text(radius, angle)}"
    :switch(length, radius, angle, hand) =>
      "Switch {hand.letter} {length_text(length)} {arc_text(radius, angle)}"
    :ramp(length, rise) => "Ramp {length_text(length)} +{length_text(rise)}"
    :curved_ramp(radius, angle, rise, hand) =>
      "Ramp {hand.letter} {arc_text(radius, angle)} +{length_text(rise)}"
    :crossing(first, second, angle, hand) =>
      "Crossing {hand.letter} {length_text(first)} × {length_text(second)} {angle_text(angle)}°"
    :double_slip(slip) => "Double slip {length_text(slip.length)} {angle_text(slip.angle)}°"
    :curved_switch(legs) =>
      "Curved switch {legs.hand.letter} {arc_text(legs.inner_radius, legs.inner_angle)}"
        + " / {length_text(legs.lead)} + {arc_text(legs.outer_radius, legs.outer_angle)}"
  }
}

fn arc_text(radius: Length, angle: Angle) -> Text { "R{length_text(radius)} {angle_text(angle)}°" }

pub fn Route.has_end(self, end: Int) -> Bool { end == @from or end == @to }

fn Route.other_end(self, end: Size) -> Size {
  if end == @from { @to } else { @from }
}

fn Course.length(self) -> Int {
  match self {
    :line(length) => length
    :arc(radius, angle, _) => nearest(F64(radius) * radians(F64(angle)))
  }
}

// Returns how far the route turns to the left.
fn Route.turn(self) -> Int {
  if @course is :arc(_, angle, hand) { hand.sign * angle } else { 0 }
}

// Returns where the route leads from `origin`.
pub fn Route.end(self, origin: Pose) -> Pose {
  origin.then(Pose { point: @point_at(1.0), heading: heading_of(@turn()) })
}

// `share` runs from 0 at the end of the lead to 1 at the end of the route.
fn Route.point_at(self, share: F64) -> Point {
  z = nearest(F64(@rise) * share)
  match @course {
    :line(length) => Point { x: @lead + nearest(F64(length) * share), y: 0, z }
    :arc(radius, angle, hand) => {
      turn = radians(F64(angle) * share)
      aside = nearest(F64(radius) * (1.0 - turn.cos()))
      Point { x: @lead + nearest(F64(radius) * turn.sin()), y: hand.sign * aside, z }
    }
  }
}

// Returns the corners of the chords that follow the route, on a piece that has these ends. The
// first and the last are exactly two of those ends.
pub fn Route.points(self, ends: [Pose]) -> List<Point> {
  claim result.size >= 2
  claim result[0] == ends[@from].point and result[result.size - 1] == ends[@to].point

  start = ends[@from].reversed()
  chords = max(@course.length().ceil_div(max_chord_length), @turn().abs().ceil_div(max_chord_angle))
  var points: List<Point> = [start.point]

  // A lead that's shorter than any piece is part of the next chord. By itself it could be too short
  // to have a direction.
  lead_chords = if @lead < min_length { 0 } else { @lead.ceil_div(max_chord_length) }
  for at in 1..lead_chords + 1 {
    points.push(start.locate(Point { x: @lead * at / lead_chords, y: 0 }))
  }

  for at in 1..chords { points.push(start.locate(@point_at(F64(at) / F64(chords)))) }
  points.push(ends[@to].point)
  points
}

// Returns the smallest rectangle around the route's track, on a piece that has these ends. It goes
// by the true curve, since chords cut its bends and aren't square to its ends.
pub fn Route.footprint(self, ends: [Pose], width: Length) -> Bounds {
  start = ends[@from].reversed()
  var footprint = across(start, width).union(across(ends[@to], width))
  :arc(radius, angle, hand) = @course else return footprint
  if @lead > 0 {
    footprint = footprint.union(across(start.then(Pose { point: Point { x: @lead, y: 0 } }), width))
  }

  // Between its ends, an arc reaches farthest where it runs along one of the table's sides.
  for heading in 0..full_turn by right_angle {
    if heading_of(hand.sign * (heading - start.heading)) > angle { continue }
    center = Pose { point: start.locate(Point { x: @lead, y: hand.sign * radius }), heading }
    on_arc = center.then(Pose { point: Point { x: 0, y: -hand.sign * radius } })
    footprint = footprint.union(across(on_arc, width))
  }

  footprint
}

// Returns a rectangle around both of the track's edges at this place.
fn across(place: Pose, width: Length) -> Bounds {
  side = Point { x: 0, y: width / 2 }.rotated(place.heading)
  Bounds.around(place.point.plus(side)).union(Bounds.around(place.point.minus(side)))
}
