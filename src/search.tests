import ./every_run { expect_shortest, ways_through }
import ./geometry { Heading, Point, heading_of, no_step }
import ./puzzles { Puzzle, Way, start_of }
import ./samples {
  curves, figure_eight_plan, lay_only, lay_run, plan_with_box, plan_with_parts,
  plan_with_slim_switch, pose, ramps, slip, straight, straights, switches,
}
import ./shapes { Hand, Shape }
import ./units { degree, millimeter }

const plain_crossing = Shape.crossing(188_300_000, 188_300_000, 24_300, :left)

fn parts_of(run: Suggestion) -> List<PartId> { run.pieces.map(piece => piece.part) }

// Returns the parts of each suggestion.
fn Outcome.parts(self) -> List<List<PartId>> { @suggestions.map(run => parts_of(run)) }

type Few = Int where 0 <= it <= 2
type Nudge = Int where -2 <= it <= 2
type Pick = Int where 0 <= it < 6
type Ways = List<Way> where 1 <= it.size <= 4
type Loose = Int where 1 <= it <= 8
type Passes = List<(Shape, u8)> where 1 <= it.size <= max_run_length

// How far off a gap is, in one respect. Most are within the slack, so that most gaps can be closed.
table Miss  | percent: Int {
  exact     | 0
  short     | -70
  long      | 70
  shortest  | -100
  longest   | 100
  too_short | -101
  too_long  | 101
}

fn Miss.of(self, slack: Int) -> Int { slack * @percent / 100 }

test "the missing pieces of an oval are found, and close it" {
  puzzle = Puzzle.of_loop("SLLLL", [5, 5, 0, 0])
  best = puzzle.search().suggestions[0]
  expect parts_of(best) == [straights, curves, curves, curves, curves]
  expect best.troubled == 0 and best.miss < 10
  expect puzzle.survey_with(best).open_ends().is_empty()
}

test "nothing is suggested if the box is one piece short" {
  outcome = Puzzle.of_loop("SLLLL", each([0, 9, 0, 0], [9, 3, 0, 0], [0, 0, 0, 0])).search()
  expect outcome.suggestions.is_empty() and outcome.tried_length == max_run_length
}

test "a run comes down by a ramp to meet its end" {
  expect Puzzle.of_loop("ULLLL", [4, 4, 0, 1]).search().parts()[0][0] == ramps
  expect Puzzle.of_loop("ULLLL", [4, 4, 0, 0]).search().suggestions.is_empty()
}

test "a straight is preferred to a switch that would do its job" {
  runs = Puzzle.of_loop("SLLLLSSLLLL", [1, 0, 1, 0]).search().suggestions
  expect runs.map(run => run.switches) == [0, 1]
}

test "a run of twelve pieces is found" {
  runs = Puzzle.of_loop("SSSS", [4, 8, 0, 0]).search().suggestions
  expect runs[0].pieces.size == 12 and runs[0].troubled == 0
}

test "a run that's clear comes before one that lacks headroom" {
  var plan = plan_with_box(9, 9, 0, 9)
  plan.settings.headroom = 30 * millimeter
  plan.settings.table_width = 4000 * millimeter
  _ = lay_run(edit plan, pose(1600, 600), "S")
  _ = lay_run(edit plan, pose(1300, 500, 0, 90), "S")
  _ = lay_run(edit plan, pose(800, 600), "S")

  // The gap is three pieces long, with a track across its middle.
  runs = Puzzle.last_to_first(plan).search().suggestions
  expect parts_of(runs[0]) == [ramps, straights, ramps] and runs[0].troubled == 0
  expect runs.any(run => parts_of(run) == [straights, straights, straights] and run.troubled == 1)
}

test "the slack decides whether a run is close enough" {
  var plan = plan_with_box(3, 0)
  _ = lay_run(edit plan, pose(403, 100), "S")
  _ = lay_run(edit plan, pose(0, 100), "S")
  expect Puzzle.last_to_first(plan).search().suggestions.is_empty()

  plan.settings.slack.position = 3 * millimeter
  expect Puzzle.last_to_first(plan).search().suggestions.map(run => run.miss) == [3 * millimeter]
}

test "a run isn't suggested if another open end would take its first or its last joint" {
  expect Puzzle.with_rival(pose(402, 100)).search().suggestions.size == 1
  expect Puzzle.with_rival(pose(200, 100, 0, 180)).search().suggestions.is_empty()

  // This rival is only the nearer one to a straight that's snapped onto the first end.
  runs = Puzzle.with_rival(pose(400, 100)).search().suggestions
  expect runs.map(run => run.pieces.map(piece => piece.origin)) == [[pose(401, 100, 0, 180)]]
}

test "a run may enter a switch by its curved leg, however loose the slack" {
  plan = plan_with_slim_switch("")
  shape = plan.part(switches).shape
  points = shape.ends(shape.origin_against(2, no_step))[0]
  var puzzle = Puzzle.between(plan, no_step, points.then(pose(400, 0)))
  puzzle.leave_spare([2, 0, 1, 0])
  expect puzzle.search().parts() == [[switches, straights, straights]]
}

test "with an ordinary box, every length is tried before the search gives up" {
  var plan = plan_with_box(12, 12, 1, 2)
  _ = lay_run(edit plan, pose(600, 100, 15), "S")
  _ = lay_run(edit plan, pose(0, 100), "S")
  expect Puzzle.last_to_first(plan).search() == Outcome { suggestions: [], tried_length: 12 }
}

test "a search that's cut short says how far it got" {
  puzzle = Puzzle.of_loop("SLLLL", [5, 5, 0, 0])
  expect puzzle.search(Effort { max_chains: 9 }) == Outcome { suggestions: [], tried_length: 4 }
  expect puzzle.search(Effort { max_work: 9 }) == Outcome { suggestions: [], tried_length: 4 }
}

// Each run fails at its first joint from one end, and only at its last from the other.
test "the search from the second end gets as far as the first did, though it takes more work" {
  puzzle = Puzzle.with_rival(pose(200, 100, 0, 180))
  effort = Effort { max_work: each(0..40) * 25 }
  var chains = Chains.new(puzzle.plan)
  first = search_from(Layout.of(puzzle.plan), puzzle.from, puzzle.to, edit chains, effort)
  expect puzzle.search(effort) == first
}

test "a search stops when its time is up, or its task is canceled" {
  puzzle = Puzzle.of_loop("SLLLL", [5, 5, 0, 0])
  stopped = Outcome { suggestions: [], tried_length: 0 }
  expect puzzle.search(Effort { max_time: 0s }) == stopped
  expect tasks.cancel_when(() => puzzle.search(), () => {}) == stopped
}

test "a figure eight's crossing is found between ends that face each other, and no others" {
  var plan = figure_eight_plan()
  part = plan.pieces[0].part
  plan.take_up(0)
  survey = Survey.of(plan)
  ends = survey.open_ends()
  expect ends.size == 4

  from = ends[each(0..4)]
  for to in ends.filter(end => end != from) {
    puzzle = Puzzle { plan, from, to }
    runs = puzzle.search().suggestions
    if survey.pose(from).heading != survey.pose(to).reversed().heading {
      expect runs.is_empty()
      continue
    }

    expect runs.map(run => parts_of(run)) == [[part]] and runs[0].troubled == 0
    expect puzzle.survey_with(runs[0]).open_ends().is_empty()
  }
}

test "a crossing or a slip is suggested the way round that joins the tracks on its other ends" {
  (shape, origin) = (each(plain_crossing, slip), pose(1000, 600))
  var plan = plan_with_parts([(shape, 1)])
  for end in shape.ends(origin) { lay_only(edit plan, straight, end) }

  piece = each(0..4)
  puzzle = Puzzle { plan, from: start_of(piece), to: start_of((piece + 2) % 4) }
  [run] = puzzle.search().suggestions else panic("one part is spare")
  expect puzzle.survey_with(run).run_of(0).size == 5
}

test "a run turns either way at a slip, and never at a plain crossing" {
  (y, heading) = each((538_740, 204_300), (461_260, 155_700))
  expect Puzzle.to_end(679_960, y, heading, [plain_crossing]).search().parts() == []
  expect Puzzle.to_end(679_960, y, heading, [slip]).search().parts() == [[1]]
}

test "a run doesn't double back within a slip or a curved switch" {
  shape = each(slip, samples.curved_switch)
  entry = if shape == slip { each(0..4) } else { each(1, 2) }
  beside = if shape == slip { [1, 0, 3, 2][entry] } else { 3 - entry }
  goal = shape.ends(shape.origin_against(entry, pose(500, 500)))[beside].reversed()
  puzzle = Puzzle.to_end(goal.point.x / 1000, goal.point.y / 1000, goal.heading, [shape])
  expect puzzle.search().parts() == []
}

test "a straight is preferred to a crossing or a slip that would do its job" {
  spares = [plain_crossing, slip, Shape.straight(188_300_000)]
  runs = Puzzle.to_end(688_300, 500_000, 180 * degree, spares).search().parts()
  expect runs[0] == [3] and runs.sorted() == [[1], [2], [3]]
}

test "a curve is preferred to a curved switch that would do its job" {
  spares = [samples.curved_switch, Shape.curve(360 * millimeter, 30 * degree)]
  expect Puzzle.to_end(680_000, 548_231, 210 * degree, spares).search().parts() == [[2], [1]]
}

// The gap is where four pieces would be, give or take about the slack.
test "the search agrees with trying every run" (
  missing: [Pick; 4],
  spares: [Few; 4],
  nudge: (Nudge, Nudge, Nudge),
  degrees: u8,
) {
  var scratch = plan_with_box(9, 9, 9, 9)
  departure = pose(0, 0, 0, degrees)
  far = lay_run(edit scratch, departure, missing.map(at => "SLRWUD"[at..at + 1]).join(""))
  nudged = far.then(pose(nudge.0, nudge.1, 0, nudge.2))
  var puzzle = Puzzle.between(plan_with_box(9, 9, 9, 9), departure, nudged)
  left: [Int; 4] = [spares[0], spares[1], spares[2], spares[3]]
  puzzle.leave_spare(left)

  outcome = puzzle.search(Effort { max_chains: 100 })
  expect outcome.tried_length >= 4 or outcome.suggestions.any(run => run.pieces.size < 4)
  _ = expect_shortest(outcome.suggestions, puzzle, left)

  for run in outcome.suggestions {
    survey = puzzle.survey_with(run)
    expect survey.run_of(0).size == survey.piece_count()
    expect not survey.is_open(puzzle.from) and not survey.is_open(puzzle.to)
  }
}

test "any two pieces are found, whichever way they're passed through" {
  missing = [each(Way.all), each(Way.all)]
  runs = Puzzle.lacking(missing, no_step, each(Hand.all)).search().suggestions
  expect runs.map(run => parts_of(run).sorted()) == [missing.map(way => way.part).sorted()]
}

test "a run may be off in height by the slack, and not by a nanometer more" {
  (slack, excess) = (each(0, millimeter, 5 * millimeter), each(-1, 0, 1))
  climb = each(-1, 1) * (slack + excess)
  error = Pose { point: Point { x: 0, y: 0, z: climb } }
  second = each(Way.left, :down, :up_and_around, :down_and_around)
  var puzzle = Puzzle.lacking([:ahead, second], error)
  puzzle.plan.settings.slack.height = slack
  expect puzzle.search().suggestions.size == if climb.abs() <= slack { 1 } else { 0 }
}

test "the search agrees with trying every run, for every kind of piece and at the edge of the slack" (
  missing: Ways,
  hand: Hand,
  heading: Heading,
  looseness: (Loose, Loose, Loose),
  miss: (Miss, Miss, Miss),
  direction: Heading,
  extra: [Bool; 8],
) {
  slack = Slack {
    position: looseness.0 * millimeter,
    heading: looseness.1 * degree,
    height: looseness.2 * millimeter,
  }

  offset = Point { x: miss.0.of(slack.position), y: 0, z: miss.2.of(slack.height) }
  error = Pose { point: offset.rotated(direction), heading: heading_of(miss.1.of(slack.heading)) }
  var puzzle = Puzzle.lacking(missing, error, hand, heading)
  puzzle.plan.settings.slack = slack
  spares = List.filled_by(8, at => puzzle.plan.spare(at + 1) + if extra[at] { 1 } else { 0 })
  puzzle.leave_spare(spares)

  // The search tries 21 ways through a piece, so this is enough for heads and tails of two.
  outcome = puzzle.search(Effort { max_chains: 21 * 21 })
  shortest = expect_shortest(outcome.suggestions, puzzle, spares)
  expect shortest is not none or [miss.0, miss.1, miss.2].any(each => each.percent.abs() > 100)
}

// A kink at one end throws the far end of a run that's snapped on there out of the slack.
test "a gap with a kink at one end is closed whichever end is picked first" (
  missing: Ways,
  hand: Hand,
  heading: Heading,
  kink: (Hand, Loose),
) {
  error = Pose { ..no_step, heading: heading_of(kink.0.sign * kink.1 * degree) }
  var puzzle = Puzzle.lacking(missing, error, hand, heading)
  puzzle.plan.settings.slack.heading = kink.1 * degree
  if each(false, true) { puzzle = puzzle.reversed() }
  runs = puzzle.search(Effort { max_chains: 21 * 21 }).suggestions
  expect not runs.is_empty()

  for run in runs {
    survey = puzzle.survey_with(run)
    expect survey.run_of(0).size == survey.piece_count()
  }
}

// The claim that the search misses no run takes this for granted, in `adds_up`.
test "a run that joins when it's snapped together also adds up as a head and a tail" (
  passes: Passes,
  slack: Slack,
  place: (i32, i32, Heading),
  miss: (Miss, Miss, Miss),
  direction: Heading,
) {
  from = Pose { point: Point { x: 400 * Int(place.0), y: 400 * Int(place.1) }, heading: place.2 }
  var snapped = from, head = no_step, tail = no_step
  for at, (shape, choice) in passes {
    ways = ways_through(shape)
    (entry, exit) = ways[choice % ways.size]
    snapped = shape.ends(shape.origin_against(entry, snapped))[exit]
    step = shape.ends(shape.origin_against(entry, no_step))[exit]
    if at < passes.size.ceil_div(2) { head = head.then(step) } else { tail = tail.then(step) }
  }

  // The gap takes the allowance for rounding too, less what this test's own rounding needs.
  reach = slack.position + joints.rounding_allowance - 2
  offset = Point { x: miss.0.of(reach), y: 0, z: miss.2.of(slack.height) }
  error = Pose { point: offset.rotated(direction), heading: heading_of(miss.1.of(slack.heading)) }
  goal = snapped.then(error)
  if slack.allows(snapped, goal.reversed()) {
    expect may_reach(tail, head.step_to(from.step_to(goal)), slack)
  } else {
    expect [miss.0, miss.1, miss.2].any(each => each.percent.abs() > 100)
  }
}
