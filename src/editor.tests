import ./samples {
  curves, plan_of, plan_with_box, plan_with_slim_switch, pose, straights, switches,
}

fn end(piece: Size, number: Size) -> EndId { EndId { piece, number } }

test "eight curves snap into a circle, and then there's nowhere to build" {
  var editor = Editor.new(plan_with_box(1, 8))
  entry = each(0, 1)
  for _ in 0..8 { editor.snap(curves, entry) }
  expect editor.layout.survey.open_ends().is_empty()
  expect editor.snap(straights, 0) fails :end_is_joined
  expect editor.go_to_open_end(:forward) fails :no_open_end
}

test "a piece that's refused changes nothing" {
  var editor = Editor.new(plan_with_box(0, 0))
  expect editor.snap(straights, 0) fails :none_left
  expect editor.revision == 0 and editor.cursor is none
  expect editor.undo() fails :nothing_to_undo
}

test "the cursor goes around the open ends, either way" {
  var editor = Editor.new(plan_of("SW"))
  expect editor.cursor == end(1, 2)
  editor.go_to_open_end(:forward)
  expect editor.cursor == end(0, 0)
  editor.go_to_open_end(:backward)
  editor.go_to_open_end(:backward)
  expect editor.cursor == end(1, 1)
}

test "a switch can be laid by an exit" {
  var editor = Editor.new(plan_of("S"))
  editor.snap(switches, 2)
  expect editor.layout.survey.partner(end(0, 1)) == end(1, 2) and editor.cursor == end(1, 0)
}

test "a switch that's laid by an exit is joined by that exit, however loose the slack" {
  var editor = Editor.new(plan_with_slim_switch("S"))
  entry = each(1, 2)
  editor.snap(switches, entry)
  expect editor.layout.survey.partner(end(0, 1)) == end(1, entry)
}

test "taking up pieces backs along the run" {
  var editor = Editor.new(plan_of("SS"))
  editor.take_up()
  expect editor.building_end() == pose(1200, 200)
  editor.take_up()
  expect editor.cursor is none and editor.layout.plan.spare(straights) == 20
  expect editor.take_up() fails :no_track
}

test "any piece can be taken up alone, and the cursor goes to an end that it was joined to" {
  plan = plan_of("SWLUR")
  var editor = Editor.new(plan)
  at = each(0..5)
  for _ in 0..=at { editor.go_to_piece(:forward) }
  freed = copy editor.layout.survey.bed(at).ends

  editor.take_up()
  expect editor.layout.plan.pieces == plan.pieces[..at] + plan.pieces[at + 1..]
  expect editor.building_end() is some(open)
    and freed.any(own => plan.settings.slack.allows(own, open))
}

test "a piece from the middle of a loop leaves a gap that it fits again" {
  var editor = Editor.new(plan_of("SLLLLSLLLL"))
  editor.go_to_piece(:forward)
  editor.take_up()
  expect editor.layout.survey.open_ends() == [end(0, 0), end(8, 1)] and editor.cursor == end(8, 1)
  editor.snap(straights, 0)
  expect editor.layout.survey.open_ends().is_empty()
}

test "undo and redo bring back the plan, its survey and the cursor" {
  var editor = Editor.new(plan_of("S"))
  editor.snap(curves, 0)
  editor.undo()
  expect editor.layout.plan.value == plan_of("S") and editor.layout.survey.piece_count() == 1
  expect editor.cursor == end(0, 1)

  editor.redo()
  expect editor.layout.plan.value == plan_of("SL") and editor.cursor == end(1, 1)
  editor.undo()
  editor.snap(straights, 0)
  expect editor.redo() fails :nothing_to_redo
}

type Step = lay | take_up | widen | look | undo | redo
type Repeats = Int where 1 <= it <= 3
type Steps = List<(Step, Repeats)> where it.size <= 10

test "undo and redo go through the plans in order, however they're mixed" (steps: Steps) {
  var editor = Editor.new(plan_of("S"))
  var plans: List<Plan> = [editor.layout.plan.value], at = 0
  for step in steps.flat_map(((step, repeats)) => List.filled(repeats, step)) {
    match step {
      :lay => editor.snap(straights, 0)
      :take_up => editor.take_up()
      :widen => editor.change((edit plan) => plan.settings.track_width += 1)
      :look => editor.go_to_open_end(:forward)
      :undo => editor.undo()
      :redo => editor.redo()
    } catch _ {}  // A step may be refused, as an undo is at the oldest plan.

    if step is :undo {
      at = max(at - 1, 0)
    } else if step is :redo {
      at = min(at + 1, plans.size - 1)
    } else if editor.layout.plan.value != plans[at] {
      at += 1
      plans.truncate(at)
      plans.push(editor.layout.plan.value)
    }

    expect editor.layout.plan.value == plans[at]
  }

  for later in plans[at + 1..] {
    editor.redo()
    expect editor.layout.plan.value == later
  }

  expect editor.redo() fails :nothing_to_redo
  for earlier in reverse plans[..plans.size - 1] {
    editor.undo()
    expect editor.layout.plan.value == earlier
  }

  expect editor.undo() fails :nothing_to_undo
}
