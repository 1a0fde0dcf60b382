import ./units { degree }

fn pose(x: i32, y: i32, z: i32, heading: Heading) -> Pose {
  Pose { point: Point { x, y, z }, heading }
}

test "a step is taken in the direction that the pose faces" {
  start = pose(100, 200, 5, 90 * degree)
  expect start.then(pose(30, 10, 2, 300 * degree)) == pose(90, 230, 7, 30 * degree)
}

test "headings are compared the short way around" {
  expect angle_between(359 * degree, 1 * degree) == 2 * degree
  expect angle_between(0, half_turn) == half_turn
}

test "the step to a pose leads there" (a: (i32, i32, i32, Heading), b: (i32, i32, i32, Heading)) {
  (start, target) = (pose(a.0, a.1, a.2, a.3), pose(b.0, b.1, b.2, b.3))
  reached = start.then(start.step_to(target))
  expect reached.point.distance_to(target.point) <= 1
  expect reached.point.z == target.point.z and reached.heading == target.heading
}

test "rectangles that share only an edge touch" {
  square = Bounds { left: 0, right: 10, near: 0, far: 10 }
  expect square.touches(Bounds.around(Point { x: 10, y: 4 }))
  expect not square.touches(Bounds.around(Point { x: 11, y: 4 }))
  expect square.grown(1).contains(square) and not square.contains(square.grown(1))
}
