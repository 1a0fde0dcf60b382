// Gaps for the search's tests to close.
import ./effort { Effort }
import ./geometry { Heading, Point, Pose, no_step }
import ./joints { EndId }
import ./layout { Layout }
import ./plan { Part, PartId, Plan }
import ./samples {
  curved_switch_with, curves, lay_only, lay_run, plan_with_box, plan_with_open_end, pose, ramps,
  slip, straight, straights, switches,
}
import ./search { Outcome, Suggestion, close_gap }
import ./shapes { Hand, Shape }
import ./survey { Survey }
import ./units { degree, millimeter }

// A plan, and the two of its open ends that are picked.
pub data Puzzle { plan: Plan, from: EndId, to: EndId }

pub fn Puzzle.search(self, effort: Effort = Effort {}) -> Outcome {
  close_gap(Layout.of(@plan), @from, @to, effort)
}

// Picks the same ends in the other order.
pub fn Puzzle.reversed(self) -> Puzzle { Puzzle { plan: @plan, from: @to, to: @from } }

pub fn Puzzle.survey_with(self, run: Suggestion) -> Survey {
  var closed = copy @plan
  closed.lay(run.pieces)
  Survey.of(closed)
}

// Sets how many of each part are spare, from the first in the box on.
pub fn Puzzle.leave_spare(edit self, spares: [Int]) {
  for at, spare in spares {
    id = at + 1
    @plan.change_part(id, Part { ..@plan.part(id), owned: @plan.laid(id) + spare })
  }
}

pub fn start_of(piece: Size) -> EndId { EndId { piece, number: 0 } }

// The gap leads from the last open end to the first piece's start.
pub fn Puzzle.last_to_first(plan: Plan) -> Puzzle {
  from = Survey.of(plan).open_ends().last() else panic("it's open")
  Puzzle { plan, from, to: start_of(0) }
}

// A loop has these pieces so far, and that many straights, curves, switches and ramps are spare.
pub fn Puzzle.of_loop(letters: Str, spares: [Int; 4]) -> Puzzle {
  var plan = plan_with_box(99, 99, 99, 99)
  _ = lay_run(edit plan, pose(1000, 200), letters)
  var puzzle = Puzzle.last_to_first(plan)
  puzzle.leave_spare(spares)
  puzzle
}

// One straight would fit, and another that's laid starts at `rival`.
pub fn Puzzle.with_rival(rival: Pose) -> Puzzle {
  var plan = plan_with_box(4, 0)
  for start in [pose(401, 100), rival, pose(0, 100)] { _ = lay_run(edit plan, start, "S") }
  Puzzle.last_to_first(plan)
}

// The gap leads from (500, 500), facing 0°, to an open end whose place is given in micrometers.
pub fn Puzzle.to_end(x: Int, y: Int, heading: Heading, spares: [Shape]) -> Puzzle {
  var plan = plan_with_open_end(spares)
  end = Pose { point: Point { x: 1000 * x, y: 1000 * y }, heading }
  lay_only(edit plan, straight, end.reversed())
  Puzzle { plan, from: EndId { piece: 0, number: 1 }, to: start_of(1) }
}

// Lays two straights on an empty table. A train goes into the gap between them at `departure`, and
// comes out of it at `arrival`.
pub fn Puzzle.between(take plan: Plan, departure: Pose, arrival: Pose) -> Puzzle {
  _ = lay_run(edit plan, arrival, "S")
  _ = lay_run(edit plan, departure.reversed(), "S")
  Puzzle { plan, from: start_of(1), to: start_of(0) }
}

const curved_ramps = 5
const crossings = 6
const slips = 7
const curved_switches = 8

// Every way to pass through every kind of piece.
pub table Way     | part: PartId    | entry: Size | exit: Size {
  ahead           | straights       | 0           | 1
  left            | curves          | 0           | 1
  right           | curves          | 1           | 0
  main_line       | switches        | 0           | 1
  branch          | switches        | 0           | 2
  from_main_line  | switches        | 1           | 0
  from_branch     | switches        | 2           | 0
  up              | ramps           | 0           | 1
  down            | ramps           | 1           | 0
  up_and_around   | curved_ramps    | 0           | 1
  down_and_around | curved_ramps    | 1           | 0
  first_across    | crossings       | 0           | 2
  first_back      | crossings       | 2           | 0
  second_across   | crossings       | 1           | 3
  second_back     | crossings       | 3           | 1
  slip_across     | slips           | 0           | 2
  slip_back       | slips           | 2           | 0
  other_across    | slips           | 1           | 3
  other_back      | slips           | 3           | 1
  slip_left       | slips           | 0           | 3
  slip_left_back  | slips           | 3           | 0
  slip_right      | slips           | 1           | 2
  slip_right_back | slips           | 2           | 1
  inner           | curved_switches | 0           | 1
  from_inner      | curved_switches | 1           | 0
  outer           | curved_switches | 0           | 2
  from_outer      | curved_switches | 2           | 0
}

// The gap is where these pieces would be, and then one more step. The box has just those pieces to
// spare.
pub fn Puzzle.lacking(
  missing: [Way],
  error: Pose,
  hand: Hand = :left,
  heading: Heading = 0,
) -> Puzzle {
  var plan = plan_with_box(2, 0)
  shape = Shape.curved_ramp(400 * millimeter, 45 * degree, 20 * millimeter, hand)
  crossing = Shape.crossing(168 * millimeter, 181 * millimeter, 22_500, hand)
  for each in [shape, crossing, slip, curved_switch_with(77_500_000, hand)] {
    _ = plan.add_part(Part { shape: each, owned: 0 })
  }

  departure = Pose { point: no_step.point, heading }
  var end = departure
  for way in missing {
    part = plan.part(way.part)
    end = part.shape.ends(part.shape.origin_against(way.entry, end))[way.exit]
    plan.change_part(way.part, Part { ..part, owned: part.owned + 1 })
  }

  Puzzle.between(plan, departure, end.then(error))
}
