import ./geometry { Heading }
import ./joints { Slack }
import ./samples {
  crossing, curved_switch, lay_only, lay_run, plan_of, plan_with_box, plan_with_open_end, pose,
  slip, straight, straights,
}
import ./units { degree, millimeter }

// The cursor is on the second run.
fn two_runs(first: Str, second: Str) -> Editor {
  var plan = plan_of(first)
  _ = lay_run(edit plan, pose(200, 600), second)
  Editor.new(plan)
}

test "the whole run moves, and nothing else" {
  var editor = two_runs("S", "SS"), carry = Carry.of_run(editor)
  carry.shift(pose(10, -20, 30).point)
  expect editor.revision == 0

  carry.put_down(edit editor)
  expect editor.plan.pieces.map(piece => piece.origin)
    == [pose(1000, 200), pose(210, 580, 30), pose(410, 580, 30)]
}

test "a run turns around its middle" {
  var carry = Carry.of_run(two_runs("S", "SS"))
  carry.turn(90 * degree)
  expect carry.now.plan.pieces[1].origin == pose(400, 400, 0, 90)
}

test "a run passes over an open end without picking it up" {
  var carry = Carry.of_run(two_runs("S", "S"))
  carry.shift(pose(1000, -400).point)
  expect carry.now.survey.open_ends().size == 2
  carry.shift(pose(100, 0).point)
  expect carry.now.plan.pieces.map(piece => piece.origin) == [pose(1000, 200), pose(1300, 200)]
}

test "a run docks by either end, at each open end of the other track" {
  var editor = two_runs("U", "SL"), carry = Carry.of_run(editor)
  carry.dock(:forward)
  expect carry.now.survey.partner(EndId { piece: 2, number: 1 }) == EndId { piece: 0, number: 0 }
  carry.dock(:forward)
  carry.change_handle()
  carry.put_down(edit editor)
  expect editor.plan.pieces[1].origin.point.distance_to(pose(1200, 200).point) <= 2
  expect editor.plan.pieces[1].origin.point.z == 30 * millimeter
  expect editor.survey.run_of(0).size == 3 and editor.cursor == EndId { piece: 2, number: 1 }
}

test "docking takes an open end on each side" {
  var alone = Carry.of_run(Editor.new(plan_of("S")))
  expect alone.dock(:forward) fails :no_other_end
  var circle = Carry.of_run(Editor.new(plan_of("LLLLLLLL")))
  expect circle.dock(:forward) fails :no_open_end
}

test "a run can't be put where it would break a joint" {
  var editor = two_runs("S", "SS"), carry = Carry.of_run(editor)
  carry.shift(pose(800, -400).point)
  expect carry.put_down(edit editor) fails :splits_joint
  expect editor.revision == 0
}

test "a run can't take an end away from a joint in track that was laid after it" {
  var editor = two_runs("S", "SS")
  editor.go_to_piece(:forward)
  var carry = Carry.of_run(editor)
  carry.shift(pose(-800, 400).point)
  expect carry.run == Set.of([0])
  expect carry.put_down(edit editor) fails :splits_joint
}

test "a new piece starts a run of its own, even if it appears on an open end" {
  var plan = plan_with_box(2, 0)
  _ = lay_run(edit plan, pose(1000, 600), "S")
  var editor = Editor.new(plan), carry = Carry.of_new_piece(editor, straights, 0)
  carry.shift(pose(0, 100).point)
  carry.put_down(edit editor)
  expect editor.survey.open_ends().size == 4 and editor.cursor == EndId { piece: 1, number: 1 }
  expect Carry.of_new_piece(editor, straights, 0) fails :none_left
}

test "a run can't be carried out of reach" {
  var carry = Carry.of_run(Editor.new(plan_of("S")))
  expect carry.shift(pose(1_000_000, 0).point) fails :too_far
  expect carry.now.plan.value == plan_of("S")
}

test "a loop stays closed however it's moved, even with no slack" (
  moves: List<(i32, i32, i32, Heading)>,
) {
  var plan = plan_of("WULLLLDSLLLL")
  plan.settings.slack = Slack { position: 0, heading: 0, height: 0 }
  var editor = Editor.new(plan)
  partners = copy editor.survey.joints.partners
  for (x, y, z, angle) in moves.first_items(20) {
    var carry = Carry.of_run(editor)
    carry.shift(Point { x, y, z })
    carry.turn(angle)
    carry.put_down(edit editor)
  }

  expect editor.survey.joints.partners == partners and editor.survey.open_ends().size == 1
}

test "a run whose joint takes all of the slack can still be turned any way" (angle: Heading) {
  var plan = plan_of("S")
  _ = lay_run(edit plan, pose(1202, 200, 1, 1), "L")
  var editor = Editor.new(plan), carry = Carry.of_run(editor)
  carry.turn(angle)
  carry.put_down(edit editor)
  expect editor.survey.run_of(0).size == 2
}

// The circle comes back to the switch's straight exit, so two ends are where the last piece starts.
test "a run that has two of its ends in one place can still be turned" {
  var plan = plan_of("WLLLLLLLL")
  plan.take_up(1)
  _ = lay_run(edit plan, pose(1200, 200), "L")
  var editor = Editor.new(plan), carry = Carry.of_run(editor)
  carry.turn(each(0..24) * 15 * degree)
  expect carry.put_down(edit editor) succeeds
}

test "a piece with several routes moves with the track on all of its ends" (angle: Heading) {
  (shape, origin) = (each(crossing, slip, curved_switch), pose(1000, 600))
  var plan = Plan.new()
  plan.settings.slack = Slack { position: 0, heading: 0, height: 0 }
  lay_only(edit plan, shape, origin)
  for end in shape.ends(origin) { lay_only(edit plan, straight, end) }

  var editor = Editor.new(plan), carry = Carry.of_run(editor)
  carry.turn(angle)
  carry.put_down(edit editor)
  expect carry.run.size == plan.pieces.size and editor.survey.run_of(0) == carry.run
  expect editor.survey.marked_slabs().is_empty()
}

test "a piece with several routes can be docked by each of its ends" {
  shape = each(crossing, slip, curved_switch)
  var carry = Carry.of_new_piece(Editor.new(plan_with_open_end([shape])), 1, 0)
  carry.dock(:forward)
  for number in 0..shape.end_count() {
    expect carry.now.survey.partner(EndId { piece: 0, number: 0 }) == EndId { piece: 1, number }
    carry.change_handle()
  }
}
