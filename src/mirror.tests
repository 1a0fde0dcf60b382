import ./geometry { Heading, Point }
import ./plan { Part }
import ./samples {
  crossing, curve, curved_switch, curved_switch_with, plan_with_parts, pose, ramp, slip,
  square_crossing, straight, switch,
}
import ./units { degree, millimeter }

const helix = Shape.curved_ramp(400 * millimeter, 45 * degree, 20 * millimeter, :left)

// Takes millimeters and degrees.
fn crossing_of(first: Int, second: Int, degrees: Int, hand: Hand) -> Shape {
  :crossing(first * millimeter, second * millimeter, degrees * degree, hand)
}

test "some pieces are their own mirror images" {
  shape = each(
    straight,
    curve,
    ramp,
    slip,
    square_crossing,
    crossing_of(168, 168, 30, :right),
    crossing_of(100, 200, 90, :left),
  )

  expect renumbering_for(shape, shape) is not none
}

test "a piece that has a hand isn't its own mirror image" {
  shape = each(switch, helix, crossing, curved_switch)
  expect renumbering_for(shape, shape) is none
  expect renumbering_for(shape, with_other_hand(shape)) == :same
}

test "a twin has all of the same measurements" {
  expect renumbering_for(curved_switch, curved_switch_with(77_500_001, :right)) is none

  angled = crossing_of(100, 200, 30, :left)
  expect renumbering_for(angled, crossing_of(200, 100, 30, :left)) == :swapped
  expect renumbering_for(angled, crossing_of(200, 100, 30, :right)) is none
  expect renumbering_for(angled, crossing_of(100, 200, 31, :right)) is none
}

// Allows for rounding, in nanometers.
fn is_image(point: Point, image: Point) -> Bool {
  (image.x - point.x).abs() <= 10 and (image.y + point.y).abs() <= 10 and image.z == point.z
}

fn expect_true_image(shape: Shape, twin: Shape, renumbering: Renumbering, heading: Heading) {
  origin = Pose { point: Point { x: 123, y: -456, z: 789 }, heading }
  (ends, images) = (shape.ends(origin), twin.ends(twin_origin(shape, origin, renumbering)))
  expect images.size == ends.size and twin.routes().size == shape.routes().size
  for number, end in ends {
    image = images[renumbering.apply(number)]
    expect is_image(end.point, image.point) and (end.heading + image.heading) % (360 * degree) == 0
  }

  for route in shape.routes() {
    (from, to) = (renumbering.apply(route.from), renumbering.apply(route.to))
    routes = twin.routes()
    other = routes.first_where(it => it.has_end(from) and it.has_end(to)) else panic("no route")
    var corners = other.points(images)
    if other.from != from { corners.reverse() }
    expect corners.size == route.points(ends).size
    for at, point in route.points(ends) { expect is_image(point, corners[at]) }
  }
}

test "every end and route of a twin is the mirror image of the piece's" (
  drawn: Shape,
  heading: Heading,
) {
  (square, even) = (crossing_of(100, 200, 90, :right), crossing_of(168, 168, 30, :right))
  for shape in [drawn, curve, ramp, helix, switch, slip, curved_switch, crossing, square, even] {
    var twins: List<Shape> = [shape, with_other_hand(shape)]
    if shape is :crossing(first, second, angle, _) {
      for hand in Hand.all { twins.push(:crossing(second, first, angle, hand)) }
    }

    expect renumbering_for(shape, with_other_hand(shape)) is not none
    for twin in twins {
      expect_true_image(shape, twin, renumbering_for(shape, twin) else continue, heading)
    }
  }
}

// There's a piece on the table for each of `laid`, each by itself.
fn plan_with_loose_pieces(parts: [(Shape, Int)], laid: [PartId]) -> Plan {
  var plan = plan_with_parts(parts)
  for at, part in laid { plan.lay([Piece.at(part, pose(500, 300 * at))]) }
  plan
}

fn parts_after(plan: Plan, run: [Size]) -> List<PartId> {
  Image.mirrored(plan, Set.of(run)).plan.pieces.map(piece => piece.part)
}

const left_switch = with_other_hand(switch)

test "a run is mirrored in the x axis, and other track stays" {
  plan = plan_with_loose_pieces([(curve, 2)], [1, 1])
  image = Image.mirrored(plan, Set.of([1]))
  expect image.plan.pieces[0] == plan.pieces[0]
  expect image.end_for(EndId { piece: 0, number: 0 }) == EndId { piece: 0, number: 0 }
  expect image.end_for(EndId { piece: 1, number: 0 }) == EndId { piece: 1, number: 1 }

  end = curve.ends(image.plan.pieces[1].origin)[1]
  expect is_image(pose(500, 300).point, end.point) and end.heading == 180 * degree
}

test "a piece that's its own mirror image keeps its part" {
  shape = each(straight, curve, slip, square_crossing, crossing_of(168, 168, 30, :left))
  expect parts_after(plan_with_loose_pieces([(with_other_hand(shape), 5), (shape, 1)], [2]), [0])
    == [2]
}

test "a left and a right switch change places, with none to spare" {
  expect parts_after(plan_with_loose_pieces([(switch, 1), (left_switch, 1)], [1, 2]), [0, 1])
    == [2, 1]
}

test "twins come from the first part that has any left" {
  plan = plan_with_loose_pieces(
    [(switch, 3), (left_switch, 0), (left_switch, 2), (left_switch, 9)],
    [1, 3, 1],
  )
  expect parts_after(plan, [0, 2]) == [3, 3, 4]
}

test "other track keeps its pieces, so a twin may be short" {
  plan = plan_with_loose_pieces([(switch, 1), (left_switch, 1)], [1, 2])
  expect parts_after(plan, [0]) fails Shortage { shape: :switch(_, _, _, :left) }
}

// A crossing and its two twins, and one that's really the same as the first.
table Variety | part: Shape                       | is_left: Bool {
  plain       | crossing_of(100, 200, 30, :left)  | true
  other_hand  | crossing_of(100, 200, 30, :right) | false
  turned      | crossing_of(200, 100, 30, :left)  | false
  both        | crossing_of(200, 100, 30, :right) | true
}

type Few = Int where 0 <= it <= 2
data Stock { variety: Variety, in_run: Few, elsewhere: Few, spare: Few }

test "a run is refused just when the box is short of one hand" (box: List<Stock>) {
  var plan = Plan.new(), run = Set<Size>()
  for stock in box {
    laid = stock.in_run + stock.elsewhere
    id = plan.add_part(Part { shape: stock.variety.part, owned: laid + stock.spare })
    for at in 0..laid {
      if at < stock.in_run { run.add(plan.pieces.size) }
      plan.lay([Piece.at(id, pose(0, 0))])
    }
  }

  has_enough = [true, false].all(is_left => {
    wanted = box.sum(it => if it.variety.is_left == is_left { 0 } else { it.in_run })
    wanted <= box.sum(it => if it.variety.is_left == is_left { it.in_run + it.spare } else { 0 })
  })

  if not has_enough {
    expect Image.mirrored(plan, run) fails Shortage { .. }
    return
  }

  for at, piece in Image.mirrored(plan, run).plan.pieces {
    (was, now) = (box[plan.pieces[at].part - 1].variety, box[piece.part - 1].variety)
    expect if run.has(at) { now.is_left != was.is_left } else { piece == plan.pieces[at] }
  }
}
