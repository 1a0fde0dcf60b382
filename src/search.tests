import ./plan { Part }
import ./samples { curves, lay_run, plan_with_box, pose, ramps, straights }
import ./units { degree, millimeter }

// Lays these pieces, and leaves that many spare straights, curves, switches and ramps in the box.
fn plan_with_spares(letters: Str, spares: [Int; 4]) -> Plan {
  var plan = plan_with_box(99, 99, 99, 99)
  _ = lay_run(edit plan, pose(1000, 200), letters)
  leave_spare(edit plan, spares)
  plan
}

fn leave_spare(edit plan: Plan, spares: [Int; 4]) {
  for at, spare in spares {
    id = at + 1
    plan.change_part(id, Part { ..plan.part(id), owned: plan.laid(id) + spare })
  }
}

const start = EndId { piece: 0, number: 0 }

// Searches from the last open end to the first piece's start.
fn close_loop(plan: Plan, effort: Effort = Effort {}) -> Outcome {
  survey = Survey.of(plan)
  close_gap(plan, survey, survey.open_ends().last() else panic("it's open"), start, effort)
}

fn parts_of(run: Suggestion) -> List<PartId> { run.pieces.map(piece => piece.part) }

test "the missing pieces of an oval are found, and close it" {
  var plan = plan_with_spares("SLLLL", [5, 5, 0, 0])
  best = close_loop(plan).suggestions[0]
  expect parts_of(best) == [straights, curves, curves, curves, curves]
  expect best.troubled == 0 and best.miss < 10

  plan.lay(best.pieces)
  expect Survey.of(plan).open_ends().is_empty()
}

test "nothing is suggested if the box is one piece short" {
  outcome = close_loop(plan_with_spares("SLLLL", each([0, 9, 0, 0], [9, 3, 0, 0], [0, 0, 0, 0])))
  expect outcome.suggestions.is_empty() and outcome.tried_length == max_run_length
}

test "a run comes down by a ramp to meet its end" {
  expect parts_of(close_loop(plan_with_spares("ULLLL", [4, 4, 0, 1])).suggestions[0])[0] == ramps
  expect close_loop(plan_with_spares("ULLLL", [4, 4, 0, 0])).suggestions.is_empty()
}

test "a straight is preferred to a switch that would do its job" {
  runs = close_loop(plan_with_spares("SLLLLSSLLLL", [1, 0, 1, 0])).suggestions
  expect runs.map(run => run.switches) == [0, 1]
}

test "a run of twelve pieces is found" {
  runs = close_loop(plan_with_spares("SSSS", [4, 8, 0, 0])).suggestions
  expect runs[0].pieces.size == 12 and runs[0].troubled == 0
}

test "a run that's clear comes before one that lacks headroom" {
  var plan = plan_with_box(9, 9, 0, 9)
  plan.settings.headroom = 30 * millimeter
  plan.settings.table_width = 4000 * millimeter
  _ = lay_run(edit plan, pose(1600, 600), "S")
  _ = lay_run(edit plan, pose(1300, 500, 0, 90), "S")
  _ = lay_run(edit plan, pose(800, 600), "S")

  // The gap is three pieces long, with a track across its middle.
  runs = close_loop(plan).suggestions
  expect parts_of(runs[0]) == [ramps, straights, ramps] and runs[0].troubled == 0
  expect runs.any(run => parts_of(run) == [straights, straights, straights] and run.troubled == 1)
}

test "the slack decides whether a run is close enough" {
  var plan = plan_with_box(3, 0)
  _ = lay_run(edit plan, pose(403, 100), "S")
  _ = lay_run(edit plan, pose(0, 100), "S")
  expect close_loop(plan).suggestions.is_empty()

  plan.settings.slack.position = 3 * millimeter
  expect close_loop(plan).suggestions.map(run => run.miss) == [3 * millimeter]
}

// One straight would fit between the last piece's end 1 and the first piece's start.
fn plan_with_rival(rival: Pose) -> Plan {
  var plan = plan_with_box(4, 0)
  _ = lay_run(edit plan, pose(401, 100), "S")
  _ = lay_run(edit plan, rival, "S")
  _ = lay_run(edit plan, pose(0, 100), "S")
  plan
}

test "a run isn't suggested if another open end would take its first or its last joint" {
  expect close_loop(plan_with_rival(pose(402, 100))).suggestions.size == 1
  expect close_loop(plan_with_rival(pose(400, 100))).suggestions.is_empty()
  expect close_loop(plan_with_rival(pose(200, 100, 0, 180))).suggestions.is_empty()
}

test "a search that's cut short says how far it got" {
  plan = plan_with_spares("SLLLL", [5, 5, 0, 0])
  expect close_loop(plan, Effort { max_chains: 9 }) == Outcome { suggestions: [], tried_length: 4 }
  expect close_loop(plan, Effort { max_work: 9 }) == Outcome { suggestions: [], tried_length: 4 }
}

// Tries every run of exactly this many pieces, one after another.
fn can_reach(end: Pose, goal: Pose, length: Int, plan: Plan, edit spares: [Int; 4]) -> Bool {
  if length == 0 { return plan.settings.slack.allows(end, goal) }
  for at in 0..4 {
    if spares[at] == 0 { continue }
    shape = plan.part(at + 1).shape
    for (entry, exit) in [(0, 1), (1, 0), (0, 2), (2, 0)] {
      if max(entry, exit) >= shape.end_count() { continue }
      spares[at] -= 1
      next = shape.ends(shape.origin_against(entry, end))[exit]
      is_found = can_reach(next, goal, length - 1, plan, edit spares)
      spares[at] += 1
      if is_found { return true }
    }
  }

  false
}

type Few = Int where 0 <= it <= 2
type Nudge = Int where -2 <= it <= 2
type Pick = Int where 0 <= it < 6

// The gap is where four pieces would be, give or take about the slack.
test "the search agrees with trying every run" (
  missing: [Pick; 4],
  spares: [Few; 4],
  nudge: (Nudge, Nudge, Nudge),
  degrees: u8,
) {
  var scratch = plan_with_box(9, 9, 9, 9), plan = plan_with_box(9, 9, 9, 9)
  from = pose(0, 0, 0, degrees)
  far = lay_run(edit scratch, from, missing.map(at => "SLRWUD"[at..at + 1]).join(""))
  nudged = far.then(pose(nudge.0, nudge.1, 0, nudge.2))
  _ = lay_run(edit plan, nudged, "S")
  _ = lay_run(edit plan, from.reversed(), "S")
  var left: [Int; 4] = [spares[0], spares[1], spares[2], spares[3]]
  leave_spare(edit plan, left)

  outcome = close_gap(plan, Survey.of(plan), EndId { piece: 1, number: 0 }, start, Effort {
    max_chains: 100,
  })

  expect outcome.tried_length >= 4 or outcome.suggestions.any(run => run.pieces.size < 4)
  shortest =
    [1, 2, 3, 4].first_where(length => can_reach(from, nudged.reversed(), length, plan, edit left))
  expect outcome.suggestions.map(run => run.pieces.size).filter(size => size <= 4).min() == shortest

  for run in outcome.suggestions {
    var closed = copy plan
    closed.lay(run.pieces)
    survey = Survey.of(closed)
    expect survey.run_of(0).size == closed.pieces.size
    expect not survey.is_open(start) and not survey.is_open(EndId { piece: 1, number: 0 })
  }
}
