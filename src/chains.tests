import ./samples { crossing, curve, curved_switch, plan_with_box, plan_with_open_end, pose, slip }
import ./units { millimeter }

fn grown(plan: Plan, length: Int) -> Chains {
  var chains = Chains.new(plan)
  for _ in 0..length { expect chains.grow(1000) }
  chains
}

test "a straight goes one way, a curve or a ramp two, and a switch four" {
  expect grown(plan_with_box(1, 0), 1).count(1) == 1
  expect grown(plan_with_box(0, 1, 0, 1), 1).count(1) == 4
  expect grown(plan_with_box(0, 0, 1), 1).count(1) == 4
}

test "a crossing goes two ways, and a slip or a curved switch four" {
  expect [crossing, slip, curved_switch].map(
    shape => grown(plan_with_open_end([shape]), 1).count(1)
  ) == [2, 4, 4]
}

test "chains stop where the box runs out" {
  chains = grown(plan_with_box(1, 1), 3)
  expect [chains.count(1), chains.count(2), chains.count(3)] == [3, 4, 0]
}

test "too many chains aren't kept" {
  var chains = grown(plan_with_box(9, 9), 2)
  expect not chains.grow(26) and chains.longest() == 2
  expect chains.grow(27)
}

test "a chain is found by where it ends" {
  chains = grown(plan_with_box(2, 2), 2)

  // Rounding leaves the end a nanometer or so from (400, 400), which is on the corner of four
  // cells.
  end = curve.ends(curve.ends(no_step)[1])[1].point
  expect 0 < end.distance_to(pose(400, 400).point) <= 2
  near = end.plus(pose(each(-2, 2), each(-2, 2)).point)
  found = chains.index_ends(2, 2 * millimeter).near(near)
  [at] = found else panic("two left curves end there")
  expect chains.links_of(2, at).map(link => (link.part, link.entry)) == [(2, 0), (2, 0)]
}
