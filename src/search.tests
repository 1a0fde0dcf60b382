import ./geometry { Heading, Point, heading_of, no_step }
import ./plan { Part, Plan }
import ./samples {
  curves, figure_eight_plan, lay_only, lay_run, plan_with_box, plan_with_open_end,
  plan_with_slim_switch, pose, ramps, slip, straight, straights, switches,
}
import ./shapes { Hand, Shape }
import ./units { degree, millimeter }

// Lays these pieces, and leaves that many spare straights, curves, switches and ramps in the box.
fn plan_with_spares(letters: Str, spares: [Int; 4]) -> Plan {
  var plan = plan_with_box(99, 99, 99, 99)
  _ = lay_run(edit plan, pose(1000, 200), letters)
  leave_spare(edit plan, spares)
  plan
}

fn leave_spare(edit plan: Plan, spares: [Int]) {
  for at, spare in spares {
    id = at + 1
    plan.change_part(id, Part { ..plan.part(id), owned: plan.laid(id) + spare })
  }
}

const start = EndId { piece: 0, number: 0 }

// Searches from the last open end to the first piece's start.
fn close_loop(plan: Plan, effort: Effort = Effort {}) -> Outcome {
  survey = Survey.of(plan)
  close_gap(Layout.of(plan), survey.open_ends().last() else panic("it's open"), start, effort)
}

fn parts_of(run: Suggestion) -> List<PartId> { run.pieces.map(piece => piece.part) }

test "the missing pieces of an oval are found, and close it" {
  var plan = plan_with_spares("SLLLL", [5, 5, 0, 0])
  best = close_loop(plan).suggestions[0]
  expect parts_of(best) == [straights, curves, curves, curves, curves]
  expect best.troubled == 0 and best.miss < 10

  plan.lay(best.pieces)
  expect Survey.of(plan).open_ends().is_empty()
}

test "nothing is suggested if the box is one piece short" {
  outcome = close_loop(plan_with_spares("SLLLL", each([0, 9, 0, 0], [9, 3, 0, 0], [0, 0, 0, 0])))
  expect outcome.suggestions.is_empty() and outcome.tried_length == max_run_length
}

test "a run comes down by a ramp to meet its end" {
  expect parts_of(close_loop(plan_with_spares("ULLLL", [4, 4, 0, 1])).suggestions[0])[0] == ramps
  expect close_loop(plan_with_spares("ULLLL", [4, 4, 0, 0])).suggestions.is_empty()
}

test "a straight is preferred to a switch that would do its job" {
  runs = close_loop(plan_with_spares("SLLLLSSLLLL", [1, 0, 1, 0])).suggestions
  expect runs.map(run => run.switches) == [0, 1]
}

test "a run of twelve pieces is found" {
  runs = close_loop(plan_with_spares("SSSS", [4, 8, 0, 0])).suggestions
  expect runs[0].pieces.size == 12 and runs[0].troubled == 0
}

test "a run that's clear comes before one that lacks headroom" {
  var plan = plan_with_box(9, 9, 0, 9)
  plan.settings.headroom = 30 * millimeter
  plan.settings.table_width = 4000 * millimeter
  _ = lay_run(edit plan, pose(1600, 600), "S")
  _ = lay_run(edit plan, pose(1300, 500, 0, 90), "S")
  _ = lay_run(edit plan, pose(800, 600), "S")

  // The gap is three pieces long, with a track across its middle.
  runs = close_loop(plan).suggestions
  expect parts_of(runs[0]) == [ramps, straights, ramps] and runs[0].troubled == 0
  expect runs.any(run => parts_of(run) == [straights, straights, straights] and run.troubled == 1)
}

test "the slack decides whether a run is close enough" {
  var plan = plan_with_box(3, 0)
  _ = lay_run(edit plan, pose(403, 100), "S")
  _ = lay_run(edit plan, pose(0, 100), "S")
  expect close_loop(plan).suggestions.is_empty()

  plan.settings.slack.position = 3 * millimeter
  expect close_loop(plan).suggestions.map(run => run.miss) == [3 * millimeter]
}

// One straight would fit between the last piece's end 1 and the first piece's start.
fn plan_with_rival(rival: Pose) -> Plan {
  var plan = plan_with_box(4, 0)
  _ = lay_run(edit plan, pose(401, 100), "S")
  _ = lay_run(edit plan, rival, "S")
  _ = lay_run(edit plan, pose(0, 100), "S")
  plan
}

test "a run isn't suggested if another open end would take its first or its last joint" {
  expect close_loop(plan_with_rival(pose(402, 100))).suggestions.size == 1
  expect close_loop(plan_with_rival(pose(200, 100, 0, 180))).suggestions.is_empty()

  // This rival is only the nearer one to a straight that's snapped onto the first end.
  runs = close_loop(plan_with_rival(pose(400, 100))).suggestions
  expect runs.map(run => run.pieces.map(piece => piece.origin)) == [[pose(401, 100, 0, 180)]]
}

test "a run may enter a switch by its curved leg, however loose the slack" {
  var plan = plan_with_slim_switch("")
  shape = plan.part(switches).shape
  points = shape.ends(shape.origin_against(2, no_step))[0]
  _ = lay_run(edit plan, points.then(pose(400, 0)), "S")
  _ = lay_run(edit plan, no_step.reversed(), "S")
  leave_spare(edit plan, [2, 0, 1, 0])
  expect runs_for(plan).map(run => parts_of(run)) == [[switches, straights, straights]]
}

test "with an ordinary box, every length is tried before the search gives up" {
  var plan = plan_with_box(12, 12, 1, 2)
  _ = lay_run(edit plan, pose(600, 100, 15), "S")
  _ = lay_run(edit plan, pose(0, 100), "S")
  expect close_loop(plan) == Outcome { suggestions: [], tried_length: 12 }
}

test "a search that's cut short says how far it got" {
  plan = plan_with_spares("SLLLL", [5, 5, 0, 0])
  expect close_loop(plan, Effort { max_chains: 9 }) == Outcome { suggestions: [], tried_length: 4 }
  expect close_loop(plan, Effort { max_work: 9 }) == Outcome { suggestions: [], tried_length: 4 }
}

// Each run fails at its first joint from one end, and only at its last from the other.
test "the search from the second end gets as far as the first did, though it takes more work" {
  plan = plan_with_rival(pose(200, 100, 0, 180))
  from = EndId { piece: 2, number: 1 }
  effort = Effort { max_work: each(0..40) * 25 }
  var chains = Chains.new(plan)
  expect close_loop(plan, effort) == search_from(Layout.of(plan), from, start, edit chains, effort)
}

test "a search stops when its time is up, or its task is canceled" {
  plan = plan_with_spares("SLLLL", [5, 5, 0, 0])
  stopped = Outcome { suggestions: [], tried_length: 0 }
  expect close_loop(plan, Effort { max_time: 0s }) == stopped
  expect tasks.cancel_when(() => close_loop(plan), () => {}) == stopped
}

test "a figure eight's crossing is found between ends that face each other, and no others" {
  var plan = figure_eight_plan()
  part = plan.pieces[0].part
  plan.take_up(0)
  survey = Survey.of(plan)
  ends = survey.open_ends()
  expect ends.size == 4

  from = ends[each(0..4)]
  for to in ends.filter(end => end != from) {
    runs = close_gap(Layout.of(plan), from, to).suggestions
    if survey.pose(from).heading != survey.pose(to).reversed().heading {
      expect runs.is_empty()
      continue
    }

    expect runs.map(run => parts_of(run)) == [[part]] and runs[0].troubled == 0
    var closed = copy plan
    closed.lay(runs[0].pieces)
    expect Survey.of(closed).open_ends().is_empty()
  }
}

test "a crossing or a slip is suggested the way round that joins the tracks on its other ends" {
  (shape, origin) = (each(plain_crossing, slip), pose(1000, 600))
  var plan = Plan.new()
  _ = plan.add_part(Part { shape, owned: 1 })
  for end in shape.ends(origin) { lay_only(edit plan, straight, end) }

  piece = each(0..4)
  (from, to) = (EndId { piece, number: 0 }, EndId { piece: (piece + 2) % 4, number: 0 })
  [run] = close_gap(Layout.of(plan), from, to).suggestions else panic("one part is spare")
  plan.lay(run.pieces)
  expect Survey.of(plan).run_of(0).size == 5
}

// Searches from (500, 500), facing 0°, to an open end whose place is given in micrometers.
fn runs_to(x: Int, y: Int, heading: Heading, spares: [Shape]) -> List<List<PartId>> {
  var plan = plan_with_open_end(spares)
  lay_only(
    edit plan,
    straight,
    Pose { point: Point { x: 1000 * x, y: 1000 * y }, heading }.reversed(),
  )
  outcome = close_gap(Layout.of(plan), EndId { piece: 0, number: 1 }, EndId { piece: 1, number: 0 })
  outcome.suggestions.map(run => parts_of(run))
}

const plain_crossing = Shape.crossing(188_300_000, 188_300_000, 24_300, :left)

test "a run turns either way at a slip, and never at a plain crossing" {
  (y, heading) = each((538_740, 204_300), (461_260, 155_700))
  expect runs_to(679_960, y, heading, [plain_crossing]) == []
  expect runs_to(679_960, y, heading, [slip]) == [[1]]
}

test "a run doesn't double back within a slip or a curved switch" {
  shape = each(slip, samples.curved_switch)
  entry = if shape == slip { each(0..4) } else { each(1, 2) }
  beside = if shape == slip { [1, 0, 3, 2][entry] } else { 3 - entry }
  goal = shape.ends(shape.origin_against(entry, pose(500, 500)))[beside].reversed()
  expect runs_to(goal.point.x / 1000, goal.point.y / 1000, goal.heading, [shape]) == []
}

test "a straight is preferred to a crossing or a slip that would do its job" {
  runs =
    runs_to(688_300, 500_000, 180 * degree, [plain_crossing, slip, Shape.straight(188_300_000)])
  expect runs[0] == [3] and runs.sorted() == [[1], [2], [3]]
}

test "a curve is preferred to a curved switch that would do its job" {
  spares = [samples.curved_switch, Shape.curve(360 * millimeter, 30 * degree)]
  expect runs_to(680_000, 548_231, 210 * degree, spares) == [[2], [1]]
}

// The ends that a train can enter and leave by. This doesn't ask the shape for its routes.
fn ways_through(shape: Shape) -> List<(Size, Size)> {
  match shape {
    :switch(_, _, _, _) | :curved_switch(_) => [(0, 1), (1, 0), (0, 2), (2, 0)]
    :crossing(_, _, _, _) => [(0, 2), (2, 0), (1, 3), (3, 1)]
    :double_slip(_) => [(0, 2), (2, 0), (1, 3), (3, 1), (0, 3), (3, 0), (1, 2), (2, 1)]
    else => [(0, 1), (1, 0)]
  }
}

// Tries every run of exactly this many pieces, one after another.
fn can_reach(end: Pose, goal: Pose, length: Int, plan: Plan, edit spares: [Int]) -> Bool {
  if length == 0 { return plan.settings.slack.allows(end, goal) }
  for at in 0..spares.size {
    if spares[at] == 0 { continue }
    shape = plan.part(at + 1).shape
    for (entry, exit) in ways_through(shape) {
      spares[at] -= 1
      next = shape.ends(shape.origin_against(entry, end))[exit]
      is_found = can_reach(next, goal, length - 1, plan, edit spares)
      spares[at] += 1
      if is_found { return true }
    }
  }

  false
}

// The runs include the shortest of up to four pieces that fits from `gap_start`. The search goes on
// to the other end unless it has found a longer run from there.
fn expect_shortest(runs: [Suggestion], plan: Plan, spares: [Int]) -> Int? {
  survey = Survey.of(plan)
  (from, to) = (survey.pose(gap_start), survey.pose(start))
  has_longer = runs.any(run => run.pieces.size > 4 and lies_on(plan, run.pieces[0], from))
  var left = copy spares
  var shortest = [1, 2, 3, 4].first_where(length => can_reach(from, to, length, plan, edit left))
  if shortest is none and not has_longer {
    shortest = [1, 2, 3, 4].first_where(length => can_reach(to, from, length, plan, edit left))
  }

  expect runs.map(run => run.pieces.size).filter(size => size <= 4).min() == shortest
  shortest
}

fn lies_on(plan: Plan, piece: Piece, end: Pose) -> Bool {
  plan.part(piece.part).shape.ends(piece.origin).any(own => own.point.distance_to(end.point) < 10)
}

type Few = Int where 0 <= it <= 2
type Nudge = Int where -2 <= it <= 2
type Pick = Int where 0 <= it < 6

// The gap is where four pieces would be, give or take about the slack.
test "the search agrees with trying every run" (
  missing: [Pick; 4],
  spares: [Few; 4],
  nudge: (Nudge, Nudge, Nudge),
  degrees: u8,
) {
  var scratch = plan_with_box(9, 9, 9, 9), plan = plan_with_box(9, 9, 9, 9)
  from = pose(0, 0, 0, degrees)
  far = lay_run(edit scratch, from, missing.map(at => "SLRWUD"[at..at + 1]).join(""))
  nudged = far.then(pose(nudge.0, nudge.1, 0, nudge.2))
  _ = lay_run(edit plan, nudged, "S")
  _ = lay_run(edit plan, from.reversed(), "S")
  left: [Int; 4] = [spares[0], spares[1], spares[2], spares[3]]
  leave_spare(edit plan, left)

  outcome =
    close_gap(Layout.of(plan), EndId { piece: 1, number: 0 }, start, Effort { max_chains: 100 })

  expect outcome.tried_length >= 4 or outcome.suggestions.any(run => run.pieces.size < 4)
  _ = expect_shortest(outcome.suggestions, plan, left)

  for run in outcome.suggestions {
    var closed = copy plan
    closed.lay(run.pieces)
    survey = Survey.of(closed)
    expect survey.run_of(0).size == closed.pieces.size
    expect not survey.is_open(start) and not survey.is_open(EndId { piece: 1, number: 0 })
  }
}

const curved_ramps = 5
const crossings = 6
const slips = 7
const curved_switches = 8

// Every way to pass through every kind of piece.
table Way         | part: PartId    | entry: Size | exit: Size {
  ahead           | straights       | 0           | 1
  left            | curves          | 0           | 1
  right           | curves          | 1           | 0
  main_line       | switches        | 0           | 1
  branch          | switches        | 0           | 2
  from_main_line  | switches        | 1           | 0
  from_branch     | switches        | 2           | 0
  up              | ramps           | 0           | 1
  down            | ramps           | 1           | 0
  up_and_around   | curved_ramps    | 0           | 1
  down_and_around | curved_ramps    | 1           | 0
  first_across    | crossings       | 0           | 2
  first_back      | crossings       | 2           | 0
  second_across   | crossings       | 1           | 3
  second_back     | crossings       | 3           | 1
  slip_across     | slips           | 0           | 2
  slip_back       | slips           | 2           | 0
  other_across    | slips           | 1           | 3
  other_back      | slips           | 3           | 1
  slip_left       | slips           | 0           | 3
  slip_left_back  | slips           | 3           | 0
  slip_right      | slips           | 1           | 2
  slip_right_back | slips           | 2           | 1
  inner           | curved_switches | 0           | 1
  from_inner      | curved_switches | 1           | 0
  outer           | curved_switches | 0           | 2
  from_outer      | curved_switches | 2           | 0
}

type Ways = List<Way> where 1 <= it.size <= 4

const gap_start = EndId { piece: 1, number: 0 }

// The gap from `gap_start` to `start` is where these pieces would be, and then one more step. The
// box has just those pieces to spare.
fn plan_with_gap(missing: [Way], error: Pose, hand: Hand = :left, heading: Heading = 0) -> Plan {
  var plan = plan_with_box(2, 0)
  shape = Shape.curved_ramp(400 * millimeter, 45 * degree, 20 * millimeter, hand)
  crossing = Shape.crossing(168 * millimeter, 181 * millimeter, 22_500, hand)
  for each in [shape, crossing, slip, samples.curved_switch_with(77_500_000, hand)] {
    _ = plan.add_part(Part { shape: each, owned: 0 })
  }

  from = Pose { point: no_step.point, heading }
  var end = from
  for way in missing {
    part = plan.part(way.part)
    end = part.shape.ends(part.shape.origin_against(way.entry, end))[way.exit]
    plan.change_part(way.part, Part { ..part, owned: part.owned + 1 })
  }

  _ = lay_run(edit plan, end.then(error), "S")
  _ = lay_run(edit plan, from.reversed(), "S")
  plan
}

fn runs_for(plan: Plan) -> List<Suggestion> {
  close_gap(Layout.of(plan), gap_start, start).suggestions
}

test "any two pieces are found, whichever way they're passed through" {
  missing = [each(Way.all), each(Way.all)]
  runs = runs_for(plan_with_gap(missing, no_step, each(Hand.all)))
  expect runs.map(run => parts_of(run).sorted()) == [missing.map(way => way.part).sorted()]
}

test "a run may be off in height by the slack, and not by a nanometer more" {
  (slack, excess) = (each(0, millimeter, 5 * millimeter), each(-1, 0, 1))
  climb = each(-1, 1) * (slack + excess)
  error = Pose { point: Point { x: 0, y: 0, z: climb } }
  var plan = plan_with_gap([:ahead, each(Way.left, :down, :up_and_around, :down_and_around)], error)
  plan.settings.slack.height = slack
  expect runs_for(plan).size == if climb.abs() <= slack { 1 } else { 0 }
}

// How far off a gap is, in one respect. Most are within the slack, so that most gaps can be closed.
table Miss  | percent: Int {
  exact     | 0
  short     | -70
  long      | 70
  shortest  | -100
  longest   | 100
  too_short | -101
  too_long  | 101
}

fn Miss.of(self, slack: Int) -> Int { slack * @percent / 100 }

type Loose = Int where 1 <= it <= 8

test "the search agrees with trying every run, for every kind of piece and at the edge of the slack" (
  missing: Ways,
  hand: Hand,
  heading: Heading,
  looseness: (Loose, Loose, Loose),
  miss: (Miss, Miss, Miss),
  direction: Heading,
  extra: [Bool; 8],
) {
  slack = Slack {
    position: looseness.0 * millimeter,
    heading: looseness.1 * degree,
    height: looseness.2 * millimeter,
  }

  offset = Point { x: miss.0.of(slack.position), y: 0, z: miss.2.of(slack.height) }
  error = Pose { point: offset.rotated(direction), heading: heading_of(miss.1.of(slack.heading)) }
  var plan = plan_with_gap(missing, error, hand, heading)
  plan.settings.slack = slack
  spares = List.filled_by(8, at => plan.spare(at + 1) + if extra[at] { 1 } else { 0 })
  leave_spare(edit plan, spares)

  // The search tries 21 ways through a piece, so this is enough for heads and tails of two.
  outcome = close_gap(Layout.of(plan), gap_start, start, Effort { max_chains: 21 * 21 })
  shortest = expect_shortest(outcome.suggestions, plan, spares)
  expect shortest is not none or [miss.0, miss.1, miss.2].any(each => each.percent.abs() > 100)
}

// A kink at one end throws the far end of a run that's snapped on there out of the slack.
test "a gap with a kink at one end is closed whichever end is picked first" (
  missing: Ways,
  hand: Hand,
  heading: Heading,
  kink: (Hand, Loose),
) {
  error = Pose { ..no_step, heading: heading_of(kink.0.sign * kink.1 * degree) }
  var plan = plan_with_gap(missing, error, hand, heading)
  plan.settings.slack.heading = kink.1 * degree
  (from, to) = each((gap_start, start), (start, gap_start))
  runs = close_gap(Layout.of(plan), from, to, Effort { max_chains: 21 * 21 }).suggestions
  expect not runs.is_empty()

  for run in runs {
    var closed = copy plan
    closed.lay(run.pieces)
    expect Survey.of(closed).run_of(0).size == closed.pieces.size
  }
}

type Passes = List<(Shape, u8)> where 1 <= it.size <= max_run_length

// The claim that the search misses no run takes this for granted, in `adds_up`.
test "a run that joins when it's snapped together also adds up as a head and a tail" (
  passes: Passes,
  slack: Slack,
  place: (i32, i32, Heading),
  miss: (Miss, Miss, Miss),
  direction: Heading,
) {
  from = Pose { point: Point { x: 400 * Int(place.0), y: 400 * Int(place.1) }, heading: place.2 }
  var snapped = from, head = no_step, tail = no_step
  for at, (shape, choice) in passes {
    ways = ways_through(shape)
    (entry, exit) = ways[choice % ways.size]
    snapped = shape.ends(shape.origin_against(entry, snapped))[exit]
    step = shape.ends(shape.origin_against(entry, no_step))[exit]
    if at < passes.size.ceil_div(2) { head = head.then(step) } else { tail = tail.then(step) }
  }

  // The gap takes the allowance for rounding too, less what this test's own rounding needs.
  reach = slack.position + joints.rounding_allowance - 2
  offset = Point { x: miss.0.of(reach), y: 0, z: miss.2.of(slack.height) }
  error = Pose { point: offset.rotated(direction), heading: heading_of(miss.1.of(slack.heading)) }
  goal = snapped.then(error)
  if slack.allows(snapped, goal.reversed()) {
    expect may_reach(tail, head.step_to(from.step_to(goal)), slack)
  } else {
    expect [miss.0, miss.1, miss.2].any(each => each.percent.abs() > 100)
  }
}
