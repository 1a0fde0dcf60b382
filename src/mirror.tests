import ./geometry { Heading, Point }
import ./samples {
  crossing, curve, curved_switch, curved_switch_with, ramp, slip, square_crossing, straight, switch,
}
import ./units { degree, millimeter }

const helix = Shape.curved_ramp(400 * millimeter, 45 * degree, 20 * millimeter, :left)

// Takes millimeters and degrees.
fn crossing_of(first: Int, second: Int, degrees: Int, hand: Hand) -> Shape {
  :crossing(first * millimeter, second * millimeter, degrees * degree, hand)
}

test "some pieces are their own mirror images" {
  shape = each(
    straight,
    curve,
    ramp,
    slip,
    square_crossing,
    crossing_of(168, 168, 30, :right),
    crossing_of(100, 200, 90, :left),
  )

  expect renumbering_for(shape, shape) is not none
}

test "a piece that has a hand isn't its own mirror image" {
  shape = each(switch, helix, crossing, curved_switch)
  expect renumbering_for(shape, shape) is none
  expect renumbering_for(shape, with_other_hand(shape)) == :same
}

test "a twin has all of the same measurements" {
  expect renumbering_for(curved_switch, curved_switch_with(77_500_001, :right)) is none

  angled = crossing_of(100, 200, 30, :left)
  expect renumbering_for(angled, crossing_of(200, 100, 30, :left)) == :swapped
  expect renumbering_for(angled, crossing_of(200, 100, 30, :right)) is none
  expect renumbering_for(angled, crossing_of(100, 200, 31, :right)) is none
}

// Allows for rounding, in nanometers.
fn is_image(point: Point, image: Point) -> Bool {
  (image.x - point.x).abs() <= 10 and (image.y + point.y).abs() <= 10 and image.z == point.z
}

fn expect_true_image(shape: Shape, twin: Shape, renumbering: Renumbering, heading: Heading) {
  origin = Pose { point: Point { x: 123, y: -456, z: 789 }, heading }
  (ends, images) = (shape.ends(origin), twin.ends(twin_origin(shape, origin, renumbering)))
  expect images.size == ends.size and twin.routes().size == shape.routes().size
  for number, end in ends {
    image = images[renumbering.apply(number)]
    expect is_image(end.point, image.point) and (end.heading + image.heading) % (360 * degree) == 0
  }

  for route in shape.routes() {
    (from, to) = (renumbering.apply(route.from), renumbering.apply(route.to))
    routes = twin.routes()
    other = routes.first_where(it => it.has_end(from) and it.has_end(to)) else panic("no route")
    var corners = other.points(images)
    if other.from != from { corners.reverse() }
    expect corners.size == route.points(ends).size
    for at, point in route.points(ends) { expect is_image(point, corners[at]) }
  }
}

test "every end and route of a twin is the mirror image of the piece's" (
  drawn: Shape,
  heading: Heading,
) {
  (square, even) = (crossing_of(100, 200, 90, :right), crossing_of(168, 168, 30, :right))
  for shape in [drawn, curve, ramp, helix, switch, slip, curved_switch, crossing, square, even] {
    var twins: List<Shape> = [shape, with_other_hand(shape)]
    if shape is :crossing(first, second, angle, _) {
      for hand in Hand.all { twins.push(:crossing(second, first, angle, hand)) }
    }

    expect renumbering_for(shape, with_other_hand(shape)) is not none
    for twin in twins {
      expect_true_image(shape, twin, renumbering_for(shape, twin) else continue, heading)
    }
  }
}
