import ./plan { Part, Piece }
import ./samples { lay_run, plan_of, plan_with_box, pose }
import ./shapes { Shape, max_length }
import ./units { millimeter }

fn marked(survey: Survey) -> Int { survey.count_pieces(piece => survey.lacks_headroom(piece)) }

fn off_table(survey: Survey) -> Int { survey.count_pieces(piece => survey.is_off_table(piece)) }

test "an oval closes by itself, even with no slack" {
  var plan = plan_of("SLLLLSLLLL")
  plan.settings.slack = joints.Slack { position: 0, heading: 0, height: 0 }
  survey = Survey.of(plan)
  expect survey.open_ends().is_empty() and marked(survey) == 0 and off_table(survey) == 0
  expect survey.partner(EndId { piece: 0, number: 0 }) == EndId { piece: 9, number: 1 }
}

test "an oval that comes back at another height stays open" {
  expect Survey.of(plan_of("ULLLLSLLLL")).open_ends().size == 2
  expect Survey.of(plan_of("ULLLLDLLLL")).open_ends().is_empty()
}

test "the slack decides whether a near miss is joined" {
  var plan = plan_of("S")
  _ = lay_run(edit plan, pose(1203, 200), "S")
  expect Survey.of(plan).open_ends().size == 4

  plan.settings.slack.position = 3 * millimeter
  expect Survey.of(plan).open_ends().size == 2
}

test "each end of a switch is open until a piece is laid on it" {
  var plan = plan_of("W")
  ends = Survey.of(plan).open_ends()
  expect ends == List.filled_by(3, number => EndId { piece: 0, number })

  taken = ends[each(0..3)]
  _ = lay_run(edit plan, Survey.of(plan).pose(taken), "S")
  survey = Survey.of(plan)
  expect survey.partner(taken) == EndId { piece: 1, number: 0 }
  expect survey.open_ends() == ends.filter(end => end != taken) + [EndId { piece: 1, number: 1 }]
}

test "a run takes in a switch's branches, but not track that only crosses it" {
  var plan = plan_of("SWS")
  _ = lay_run(edit plan, pose(1100, 100, 0, 90), "S")
  _ = lay_run(edit plan, Survey.of(plan).pose(EndId { piece: 1, number: 2 }), "L")
  survey = Survey.of(plan)
  expect survey.run_of(each(0, 1, 2, 4)) == Set.of([0, 1, 2, 4])
  expect survey.run_of(3) == Set.of([3])
  expect marked(survey) == 1 and survey.lacks_headroom(3)
}

test "a loop that loses one piece is still one run, and with two gone it's two" {
  var plan = plan_of("LLLLLLLL")
  plan.take_up(5)
  expect Survey.of(plan).run_of(each(0, 4, 5)).size == 7

  plan.take_up(2)
  survey = Survey.of(plan)
  expect survey.run_of(1) == Set.of([0, 1, 4, 5]) and survey.run_of(2) == Set.of([2, 3])
}

test "two ramps let a loop cross itself, and one doesn't" {
  expect marked(Survey.of(plan_of("SSSSSSLLLLSSLLSSS"))) > 0
  expect marked(Survey.of(plan_of("SSSSSSLLLLUSLLSSS"))) > 0
  expect marked(Survey.of(plan_of("SSSSSSLLLLUULLSSS"))) == 0

  // Here the lower track has begun to climb by the time that it passes under.
  expect marked(Survey.of(plan_of("SSSUULLLLLLSSS"))) > 0
}

test "the headroom that's chosen decides what's marked" {
  var plan = plan_of("SSSSSSLLLLUULLSSS")
  plan.settings.headroom = 61 * millimeter
  expect marked(Survey.of(plan)) > 0
}

test "the track's width decides whether tracks side by side are marked" {
  var plan = plan_of("S")
  _ = lay_run(edit plan, pose(1000, 230), "S")
  plan.settings.track_width = 29 * millimeter
  expect Survey.of(plan).marked_slabs().is_empty()

  plan.settings.track_width = 31 * millimeter
  survey = Survey.of(plan)
  expect survey.marked_slabs() == survey.bed(1).slabs
}

test "a piece is off the table if it's over the edge or under the top" {
  expect off_table(Survey.of(plan_of("SSSSSSSS"))) == 1
  expect off_table(Survey.of(plan_of("SDS"))) == 2
}

type Move = left | right | ahead | up | down

// Where the middle lines of two chords cross, by the textbook formula. Returns the height between
// them.
fn gap_at_crossing(a: Slab, b: Slab) -> F64? {
  (r, s, d) = (a.to.minus(a.from), b.to.minus(b.from), b.from.minus(a.from))
  divisor = F64(r.x) * F64(s.y) - F64(r.y) * F64(s.x)
  along_a = (F64(d.x) * F64(s.y) - F64(d.y) * F64(s.x)) / divisor
  along_b = (F64(d.x) * F64(r.y) - F64(d.y) * F64(r.x)) / divisor
  if not (0.001 < along_a < 0.999 and 0.001 < along_b < 0.999) { return none }
  (F64(d.z) + along_b * F64(s.z) - along_a * F64(r.z)).abs()
}

test "every low crossing of a winding run is marked" (moves: [Move; 8]) {
  var plan = plan_with_box(30, 30, 0, 30), end = pose(0, 0)
  for move in moves {
    end = lay_run(edit plan, end, match move {
      :left => "LLL"
      :right => "R"
      :ahead => "S"
      :up => "U"
      :down => "LD"
    })
  }

  survey = Survey.of(plan)
  for later in 0..survey.piece_count() {
    for earlier in 0..later {
      if not survey.bed(later).bounds.touches(survey.bed(earlier).bounds) { continue }
      for slab in survey.bed(later).slabs {
        is_low = survey.bed(earlier).slabs.any(
          other => gap_at_crossing(slab, other) is some(gap)
            and gap < F64(plan.settings.headroom - 1)
        )
        expect not is_low or survey.clearance.marks[later].has(slab)
      }
    }
  }
}

test "the widest track can cross itself" {
  var plan = plan_of("SSSLLLLLLSSS")
  plan.settings.track_width = max_length
  expect marked(Survey.of(plan)) > 0
}

test "any piece that's laid twice in one place is marked, whatever the settings" (
  shape: Shape,
  settings: Settings,
  corner: (Bool, Bool),
) {
  var plan = Plan.new()
  plan.settings = settings
  part = plan.add_part(Part { shape, owned: 2 })
  origin =
    pose(if corner.0 { 1_000_000 } else { -1_000_000 }, if corner.1 { 1_000_000 } else { 0 }, 0, 37)
  plan.lay([Piece.at(part, origin), Piece.at(part, origin)])

  // A piece that's no longer than the slack may count as joined to its twin.
  survey = Survey.of(plan)
  expect survey.lacks_headroom(1) or survey.run_of(0).size == 2
}

// The third piece crosses the second 30 mm from the joint, and stops just beyond it.
test "an open end that crosses a track beside its joint is marked, however loose the slack" {
  var plan = plan_of("SS")
  _ = lay_run(edit plan, pose(1087, 80, 0, 40), "S")
  plan.settings.slack = joints.Slack { position: 50 * millimeter, heading: 45 * units.degree }
  survey = Survey.of(plan)
  expect survey.run_of(2).size == 1
  expect survey.lacks_headroom(2)
}
