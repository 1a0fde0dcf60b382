// A slow model of the search, which tries every run.
import ./geometry { Pose }
import ./plan { Piece, Plan }
import ./puzzles { Puzzle }
import ./search { Suggestion }
import ./shapes { Shape }
import ./survey { Survey }

// The ends that a train can enter and leave by. This doesn't ask the shape for its routes.
pub fn ways_through(shape: Shape) -> List<(Size, Size)> {
  match shape {
    :switch(_, _, _, _) | :curved_switch(_) => [(0, 1), (1, 0), (0, 2), (2, 0)]
    :crossing(_, _, _, _) => [(0, 2), (2, 0), (1, 3), (3, 1)]
    :double_slip(_) => [(0, 2), (2, 0), (1, 3), (3, 1), (0, 3), (3, 0), (1, 2), (2, 1)]
    else => [(0, 1), (1, 0)]
  }
}

// Tries every run of exactly this many pieces, one after another.
fn can_reach(end: Pose, goal: Pose, length: Int, plan: Plan, edit spares: [Int]) -> Bool {
  if length == 0 { return plan.settings.slack.allows(end, goal) }
  for at in 0..spares.size {
    if spares[at] == 0 { continue }
    shape = plan.part(at + 1).shape
    for (entry, exit) in ways_through(shape) {
      spares[at] -= 1
      next = shape.ends(shape.origin_against(entry, end))[exit]
      is_found = can_reach(next, goal, length - 1, plan, edit spares)
      spares[at] += 1
      if is_found { return true }
    }
  }

  false
}

// The runs include the shortest of up to four pieces that fits from the first end. The search goes
// on to the other end unless it has found a longer run from there.
pub fn expect_shortest(runs: [Suggestion], puzzle: Puzzle, spares: [Int]) -> Int? {
  plan = puzzle.plan
  survey = Survey.of(plan)
  (from, to) = (survey.pose(puzzle.from), survey.pose(puzzle.to))
  has_longer = runs.any(run => run.pieces.size > 4 and lies_on(plan, run.pieces[0], from))
  var left = copy spares
  var shortest = [1, 2, 3, 4].first_where(length => can_reach(from, to, length, plan, edit left))
  if shortest is none and not has_longer {
    shortest = [1, 2, 3, 4].first_where(length => can_reach(to, from, length, plan, edit left))
  }

  expect runs.map(run => run.pieces.size).filter(size => size <= 4).min() == shortest
  shortest
}

fn lies_on(plan: Plan, piece: Piece, end: Pose) -> Bool {
  plan.part(piece.part).shape.ends(piece.origin).any(own => own.point.distance_to(end.point) < 10)
}
