import ./geometry { Heading, no_step }
import ./plan { Settings }
import ./samples { curve, pose, ramp, straight, survey_of, switch }
import ./shapes { Hand }
import ./units { degree, millimeter }

const width = 16 * millimeter
const headroom = 60 * millimeter

// Returns the middles of the slabs that are marked.
fn marks_of(pieces: [(Shape, Pose)], slack: Slack = Slack {}) -> List<Point> {
  survey = survey_of(pieces, Settings { track_width: width, headroom, slack })
  survey.marked_slabs().map(slab => slab.middle())
}

test "a level crossing is marked where it is, and a bridge isn't" {
  expect marks_of([(straight, no_step), (straight, pose(50, -90, 0, 90))]) == [pose(50, 0).point]
  expect marks_of([(straight, no_step), (straight, pose(50, -90, 59, 90))]).size == 1
  expect marks_of([(straight, no_step), (straight, pose(50, -90, each(-60, 60), 90))]).is_empty()
}

test "a ramp's headroom is taken where it crosses" {
  steep = Shape.ramp(400 * millimeter, 100 * millimeter)
  expect not marks_of([(steep, no_step), (straight, pose(200, -90, 0, 90))]).is_empty()
  expect marks_of([(steep, no_step), (straight, pose(300, -90, 0, 90))]).is_empty()
}

test "a track that crosses just one of a switch's legs is marked" {
  over_one_leg = (straight, each(pose(190, -5, 0, 90), pose(190, -40, 0, 270)))
  expect not marks_of([(switch, no_step), over_one_leg]).is_empty()
  expect not marks_of([over_one_leg, (switch, no_step)]).is_empty()
}

test "pieces that are snapped together aren't marked, whatever the slack" (
  heading: Heading,
  slack: Slack,
) {
  slim = Shape.switch(200 * millimeter, 770 * millimeter, 15 * degree, :right)
  (first, second) =
    (each(straight, curve, switch, slim, ramp), each(straight, curve, switch, slim, ramp))
  origin = Pose { point: no_step.point, heading }
  for open_end in first.ends(origin) {
    for entry in 0..second.end_count() {
      expect marks_of([(first, origin), (second, second.origin_against(entry, open_end))], slack)
        == []
    }
  }
}

test "plain track on any end of a piece with several routes isn't marked, whatever the slack" (
  heading: Heading,
  slack: Slack,
) {
  (shape, plain) =
    (each(samples.crossing, samples.slip, samples.curved_switch), each(straight, curve))
  origin = Pose { point: no_step.point, heading }
  for end in shape.ends(origin) {
    pieces = [(shape, origin), (plain, end)]
    expect marks_of(pieces, slack) == [] and marks_of(pieces.reversed(), slack) == []
  }
}

test "track on a curved switch's points isn't marked, however short its lead" (heading: Heading) {
  shape = samples.curved_switch_with(each(1, 1000, millimeter / 10, millimeter), each(Hand.all))
  origin = Pose { point: no_step.point, heading }
  pieces = [(shape, origin), (curve, curve.origin_against(each(0, 1), origin.reversed()))]
  expect marks_of(pieces, Slack { position: 0 }) == []
}

test "ends may overlap by the slack, and no more" {
  expect marks_of([(straight, no_step), (straight, pose(198, 0, 0, 1))]).is_empty()
  expect not marks_of([(straight, no_step), (straight, pose(197, 0))]).is_empty()

  loose = Slack { position: 45 * millimeter }
  expect marks_of([(straight, no_step), (straight, pose(155, 0))], loose).is_empty()
}

// A tight curve on the short straight leg crosses the curved leg, 36 mm from the joint.
test "a piece on one leg of a switch is marked if it crosses the other, however loose the slack" {
  stub = Shape.switch(100 * millimeter, 400 * millimeter, 30 * degree, :left)
  pieces = [(stub, no_step), (Shape.curve(30 * millimeter, 90 * degree), pose(100, 0))]
  slack = Slack { position: each(2, 50) * millimeter }
  first = each(0, 1)
  marks = marks_of([pieces[first], pieces[1 - first]], slack)
  expect marks.any(mark => mark.distance_to(pose(129, 21).point) <= 11 * millimeter)
}

// The two routes' ends are 9 mm apart, so a piece on one overlaps the other.
test "a joint on one route of a crossing doesn't excuse the other, however loose the slack" {
  slim = Shape.crossing(100 * millimeter, 100 * millimeter, 10 * degree, each(Hand.all))
  pieces = [(slim, no_step), (straight, slim.ends(no_step)[each(0..4)])]
  slack = Slack { position: each(2, 50) * millimeter }
  expect marks_of(pieces, slack) != [] and marks_of(pieces.reversed(), slack) != []
}

test "a crossing is marked even if both tracks have a joint right there" {
  along = [(straight, pose(-200, 0)), (straight, no_step)]
  across = [(straight, pose(0, -200, 0, 90)), (straight, pose(0, 0, 0, 90))]
  expect marks_of(along[..] + across[..]).size == 2
}

test "a piece that's laid on top of another is marked all along" {
  expect marks_of([(straight, no_step), (straight, no_step)]).size == 10
}

test "both places are marked where two pieces cross twice" {
  half_circle = Shape.curve(100 * millimeter, 180 * degree)
  marks = marks_of([(half_circle, no_step), (straight, pose(60, 0, 0, 90))])
  expect marks.any(mark => mark.y < 40 * millimeter)
    and marks.any(mark => mark.y > 160 * millimeter)
  expect not marks.any(mark => 60 * millimeter < mark.y < 140 * millimeter)
}

type Percent = Int where 0 <= it <= 100
type Size400 = Int where 50 <= it <= 400
type Degrees = Int where 5 <= it <= 180
type Climb = Int where -59 <= it <= 59

// The place on a true circle, worked out without the program's chords. It's just inside the arc's
// ends, since two arcs that meet tip to tip don't cross.
fn on_arc(radius: Int, degrees: Int, percent: Percent) -> Point {
  turn = (F64(degrees) * F64(percent).clamp(0.01, 99.99) / 100.0).to_radians()
  length = F64(radius * millimeter)
  Point {
    x: (length * turn.sin()).to_int() else panic("it's small"),
    y: (length * (1.0 - turn.cos())).to_int() else panic("it's small"),
  }
}

test "true arcs that cross too low are marked near the crossing" (
  a: (Size400, Degrees, Percent),
  b: (Size400, Degrees, Percent),
  heading: Heading,
  climb: Climb,
) {
  crossing = on_arc(a.0, a.1, a.2)
  start = crossing.minus(on_arc(b.0, b.1, b.2).rotated(heading))
  origin = Pose { point: Point { ..start, z: climb * millimeter }, heading }
  first = Shape.curve(a.0 * millimeter, a.1 * degree)
  second = Shape.curve(b.0 * millimeter, b.1 * degree)

  is_joint = first.ends(no_step).any(
    end => end.point.distance_to(crossing) < 25 * millimeter
      and second.ends(origin).any(other => Slack {}.allows(end, other))
  )
  marks = marks_of([(first, no_step), (second, origin)])
  expect is_joint or marks.any(mark => mark.distance_to(crossing) <= 11 * millimeter)
}

test "arcs whose tips overlap by a hair are marked, if a step keeps them from joining" {
  crossing = on_arc(85, 129, 100)
  start = crossing.minus(on_arc(78, 129, 100).rotated(180 * degree))
  origin = Pose { point: Point { ..start, z: 2 * millimeter }, heading: 180 * degree }
  first = Shape.curve(85 * millimeter, 129 * degree)
  second = Shape.curve(78 * millimeter, 129 * degree)
  expect marks_of([(first, no_step), (second, origin)]).size == 1
}

type Radius = Int where 100 <= it <= 4000

test "a long curve's marks are those that comparing every pair of slabs gives" (
  radii: (Radius, Radius),
  offset: (i8, i8),
  heading: Heading,
) {
  first = Shape.curve(radii.0 * millimeter, 180 * degree)
  second = Shape.curve(radii.1 * millimeter, 90 * degree)
  origin = Pose { point: pose(5 * Int(offset.0), radii.0 + 20 * Int(offset.1)).point, heading }

  // They're too far apart in height to join.
  raised = Pose { ..origin, point: Point { ..origin.point, z: 10 * millimeter } }
  crossed = Bed.new(first, no_step, width).slabs
  colliding = Bed.new(second, raised, width).slabs
    .filter(slab => crossed.any(other => slab.collides(other, headroom)))
  expect marks_of([(first, no_step), (second, raised)]) == colliding.map(slab => slab.middle())
}
