import ./geometry { Heading, Point }
import ./samples { pose }

// Each pose is an end of a piece of its own.
fn joints_of(poses: [Pose], slack: Slack = Slack {}) -> Joints {
  var joints = Joints.new(slack)
  for piece, each in poses { joints.add_piece(piece, [each]) }

  joints
}

fn are_joined(a: Pose, b: Pose, slack: Slack = Slack {}) -> Bool {
  joints_of([a, b], slack).partners[0] == 1
}

test "ends join right up to the slack" {
  expect are_joined(pose(0, 0), pose(2, 0, 1, each(179, 180, 181)))
  expect are_joined(pose(0, 0, 0, 180), pose(0, -2, -1, each(359, 0, 1)))
}

test "position, heading or height alone keeps ends apart" {
  expect not are_joined(pose(0, 0), pose(2, 1, 0, 180))
  expect not are_joined(pose(0, 0), pose(0, 0, 0, each(0, 178, 182)))
  expect not are_joined(pose(0, 0), pose(0, 0, each(-2, 2), 180))
  expect not are_joined(pose(-900_000, 0), pose(900_000, 0, 0, 180))
}

test "with no slack, only rounding is forgiven" {
  none_at_all = Slack { position: 0, heading: 0, height: 0 }
  expect are_joined(pose(0, 0, 0, 180), Pose { point: Point { x: 3, y: -2 } }, none_at_all)
  expect not are_joined(pose(0, 0, 0, 180), Pose { point: Point { x: 1000, y: 0 } }, none_at_all)
}

test "an end joins the nearest open end, and a joint that's made stays made" {
  joints = joints_of([pose(0, 2), pose(0, 1), pose(0, 0, 0, 180), pose(0, 0)])
  expect joints.partners == [none, 2, 1, none]
}

test "of two ends that are equally near, the earlier one is joined" {
  expect joints_of([pose(0, 1), pose(0, -1), pose(0, 0, 0, 180)]).partners == [2, none, 0]
}

type Nudge = Int where -2 <= it <= 2

// Ends on a grid of millimeters are often equally near, and a turn rounds each of them differently.
test "turning all of the ends together changes no joint" (
  ends: [(Nudge, Nudge, Bool); 6],
  angle: Heading,
) {
  poses = ends.map(((x, y, is_back)) => pose(x, y, 0, if is_back { 180 } else { 0 }))
  pivot = pose(700, 300)
  turned = poses.map(end => end.moved(pivot, Pose { ..pivot, heading: angle }))
  expect joints_of(turned).partners == joints_of(poses).partners
}

test "the nearest of a piece's ends has first choice, and the others take what's left" {
  var joints = joints_of([pose(0, 0), pose(0, 3)])
  joints.add_piece(2, [pose(0, 1, 0, 180), pose(0, 0, 0, 180)])
  expect joints.partners == [3, 2, 1, 0]
}

test "a very short piece doesn't join itself" {
  var joints = Joints.new(Slack {})
  joints.add_piece(0, [pose(0, 0, 0, 180), pose(1, 0)])
  expect joints.partners == [none, none]
}
