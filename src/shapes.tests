import ./geometry { Heading }
import ./samples { crossing, curve, curved_switch, pose, ramp, slip, straight, switch }

test "the ends of a piece face away from it" {
  expect straight.ends(pose(10, 20, 5, 90)) == [pose(10, 20, 5, 270), pose(10, 220, 5, 90)]
  expect ramp.ends(no_step)[1] == pose(200, 0, 30)
  expect Shape.curve(400 * millimeter, 90 * degree).ends(no_step)[1] == pose(400, 400, 0, 90)

  helix = Shape.curved_ramp(400 * millimeter, 90 * degree, 20 * millimeter, :right)
  expect helix.ends(no_step)[1] == pose(400, -400, 20, -90)
}

test "a right-hand switch has a straight exit and one to the right" {
  [_, ahead, aside] = switch.ends(no_step) else panic("a switch has three ends")
  expect ahead == pose(200, 0)
  expect aside == Pose { point: Point { x: 200_000_000, y: -53_589_838 }, heading: 330 * degree }
}

test "a curve turns right from its other end, and a ramp goes down" {
  expect curve.ends(curve.origin_against(1, no_step))[0].heading == 315 * degree
  expect ramp.ends(ramp.origin_against(1, pose(0, 0, 30)))[0] == pose(200, 0)
}

test "a switch leads from its points to either leg, and not from leg to leg" {
  (shape, entry, exit) = (each(switch, curved_switch), each(0..3), each(0..3))
  expect shape.has_route(entry, exit) == ((entry == 0) != (exit == 0))
  expect shape.far_end(entry) == if entry == 0 { 1 } else { 0 }
}

test "a crossing only leads straight across" {
  (entry, exit) = (each(0..4), each(0..4))
  expect crossing.has_route(entry, exit) == ((entry - exit).abs() == 2)
  expect crossing.far_end(entry) == (entry + 2) % 4
}

test "a slip leads from either end on one side to either on the other" {
  (entry, exit) = (each(0..4), each(0..4))
  expect slip.has_route(entry, exit) == ((entry < 2) != (exit < 2))
  expect slip.far_end(entry) == (entry + 2) % 4
}

test "every route arrives at its end, and faces the same way" (shape: Shape, heading: Heading) {
  ends = shape.ends(Pose { ..no_step, heading })
  for route in shape.routes() {
    arrival = route.end(ends[route.from].reversed())
    expect arrival.heading == ends[route.to].heading
    expect arrival.point.distance_to(ends[route.to].point) <= 5
  }
}

test "a piece has no way in but those that are offered" (shape: Shape) {
  for entry in shape.entry_count()..shape.end_count() {
    ends = shape.ends(shape.origin_against(entry, no_step))
    offered = shape.ends(shape.origin_against(shape.far_end(entry), no_step))
    expect shape.far_end(entry) < shape.entry_count()
    for end in ends {
      expect offered.any(
        same => same.heading == end.heading and same.point.distance_to(end.point) <= 10
      )
    }
  }
}

test "any piece can be laid against an end by any of its own" (shape: Shape, heading: Heading) {
  open_end = Pose { point: Point { x: 123, y: -456, z: 789 }, heading }
  expect shape.ends(no_step).size == shape.end_count()
  for entry in 0..shape.end_count() {
    end = shape.ends(shape.origin_against(entry, open_end))[entry]
    expect end.point.distance_to(open_end.point) <= 3
    expect end.point.z == 789 and end.heading == open_end.reversed().heading
  }
}

test "chords run from end to end, and stay near the arc" (radius: Length, angle: Angle) {
  shape = Shape.curve(radius, angle)
  points = shape.routes()[0].points(shape.ends(no_step))
  expect points.first() == no_step.point and points.last() == shape.ends(no_step)[1].point

  center = Point { x: 0, y: radius }
  for at in 1..points.size {
    sum = points[at - 1].plus(points[at])
    middle = Point { x: sum.x / 2, y: sum.y / 2 }
    expect (middle.distance_to(center) - radius).abs() < millimeter / 4
    expect points[at].distance_to(points[at - 1]) <= max_chord_length + 2
  }
}

// The place that's this share of the way along a route, after any lead, from the shape's
// measurements alone.
fn true_place(shape: Shape, route: Size, share: F64) -> (F64, F64, F64) {
  match shape {
    :straight(length) => (F64(length) * share, 0.0, 0.0)
    :ramp(length, rise) => (F64(length) * share, 0.0, F64(rise) * share)
    :switch(length, _, _, _) if route == 0 => (F64(length) * share, 0.0, 0.0)
    :switch(_, radius, angle, hand) => place_on_arc(radius, angle, 0, hand, share)
    :curve(radius, angle) => place_on_arc(radius, angle, 0, :left, share)
    :curved_ramp(radius, angle, rise, hand) => place_on_arc(radius, angle, rise, hand, share)
    :crossing(first, _, _, _) if route == 0 => (F64(first) * share, 0.0, 0.0)
    :crossing(first, second, angle, hand) => place_across(first, second, hand.sign * angle, share)
    :double_slip(Slip { length, angle }) => place_on_slip(length, angle, route, share)
    :curved_switch(legs) if route == 0 =>
      place_on_arc(legs.inner_radius, legs.inner_angle, 0, legs.hand, share)
    :curved_switch(legs) => {
      (x, y, z) = place_on_arc(legs.outer_radius, legs.outer_angle, 0, legs.hand, share)
      (F64(legs.lead) + x, y, z)
    }
  }
}

// The second curve is the first, turned half around the slip's middle.
fn place_on_slip(length: Int, angle: Int, route: Size, share: F64) -> (F64, F64, F64) {
  if route == 0 { return (F64(length) * share, 0.0, 0.0) }
  if route == 1 { return place_across(length, length, angle, share) }

  // The first curve starts along the x axis, and ends where the second straight does.
  (far_x, far_y, _) = place_across(length, length, angle, 1.0)
  radius = (far_x * far_x + far_y * far_y) / (2.0 * far_y)
  turn = (F64(angle) / 1000.0 * if route == 2 { share } else { 1.0 - share }).to_radians()
  (x, y) = (radius * turn.sin(), radius * (1.0 - turn.cos()))
  if route == 2 { (x, y, 0.0) } else { (F64(length) - x, -y, 0.0) }
}

fn place_across(first: Int, second: Int, angle: Int, share: F64) -> (F64, F64, F64) {
  (turn, past_middle) = ((F64(angle) / 1000.0).to_radians(), F64(second) * (share - 0.5))
  (F64(first) / 2.0 + past_middle * turn.cos(), past_middle * turn.sin(), 0.0)
}

fn place_on_arc(radius: Int, angle: Int, rise: Int, hand: Hand, share: F64) -> (F64, F64, F64) {
  turn = (F64(angle) / 1000.0 * share).to_radians()
  aside = F64(radius) * (1.0 - turn.cos())
  (F64(radius) * turn.sin(), if hand is :left { aside } else { -aside }, F64(rise) * share)
}

test "every route of every shape has its corners on the true track, at the true height" (
  shape: Shape,
  heading: Heading,
) {
  origin = Pose { point: Point { x: 123, y: -456, z: 789 }, heading }
  turn = (F64(heading) / 1000.0).to_radians()
  for number, route in shape.routes() {
    // In nanometers. A route that starts away from the origin is rounded twice as often.
    tolerance = if route.from == 0 { 2.0 } else { 4.0 }
    points = route.points(shape.ends(origin))
    lead = if shape is :curved_switch(legs) and number == 1 { legs.lead } else { 0 }
    on_lead = if lead < millimeter { 0 } else { lead.ceil_div(20 * millimeter) }
    for at, point in points {
      (ahead, aside, up) = if lead > 0 and at <= on_lead {
        (F64(lead * at / max(on_lead, 1)), 0.0, 0.0)
      } else {
        true_place(shape, number, F64(at - on_lead) / F64(points.size - 1 - on_lead))
      }

      expect (F64(point.x - 123) - (ahead * turn.cos() - aside * turn.sin())).abs() < tolerance
      expect (F64(point.y + 456) - (ahead * turn.sin() + aside * turn.cos())).abs() < tolerance
      expect (F64(point.z - 789) - up).abs() < 1.0
    }
  }
}

test "chords stay near a curved switch's outer route, however short its lead" {
  lead = each(1, millimeter - 1, millimeter, 20 * millimeter, 77_500_000)
  radius = 230 * millimeter  // Its chords are as long and as sharp as any.
  shape = Shape.curved_switch(CurvedSwitch {
    inner_radius: radius,
    inner_angle: 30 * degree,
    lead,
    outer_radius: radius,
    outer_angle: 89_600,
    hand: :left,
  })

  points = shape.routes()[1].points(shape.ends(no_step))
  for at in 1..points.size {
    expect points[at].distance_to(points[at - 1]) >= millimeter
    sum = points[at - 1].plus(points[at])
    middle = Point { x: sum.x / 2, y: sum.y / 2 }
    error = if middle.x < lead {
      middle.y
    } else {
      middle.distance_to(Point { x: lead, y: radius }) - radius
    }

    expect error.abs() < millimeter / 4
  }
}

test "a label gives every measurement" {
  expect [straight, curve, switch, ramp].map(shape => shape.label())
    == ["Straight 200", "Curve R400 45°", "Switch R 200 R400 30°", "Ramp 200 +30"]
  expect crossing.label() == "Crossing L 168 × 181 22.5°"
  expect slip.label() == "Double slip 188.3 24.3°"
  expect curved_switch.label() == "Curved switch L R360 30° / 77.5 + R360 30°"
}
