import ./geometry { Heading }
import ./joints { Slack }
import ./mirror { Shortage }
import ./plan { Part }
import ./samples {
  crossing, curved_switch, curved_switch_with, lay_only, square_crossing, switch, curve, ramp,
  lay_run, plan_of, plan_with_box, plan_with_open_end, plan_with_parts, pose, slip, straight,
  straights,
}
import ./shapes { Hand, Shape }
import ./units { degree, millimeter }

// The cursor is on the second run.
fn two_runs(first: Str, second: Str) -> Editor {
  var plan = plan_of(first)
  _ = lay_run(edit plan, pose(200, 600), second)
  Editor.new(plan)
}

test "the whole run moves, and nothing else" {
  var editor = two_runs("S", "SS"), carry = Carry.of_run(editor)
  carry.shift(pose(10, -20, 30).point)
  expect editor.revision == 0

  carry.put_down(edit editor)
  expect editor.layout.plan.pieces.map(piece => piece.origin)
    == [pose(1000, 200), pose(210, 580, 30), pose(410, 580, 30)]
}

test "a run turns around its middle" {
  var carry = Carry.of_run(two_runs("S", "SS"))
  carry.turn(90 * degree)
  expect carry.now.plan.pieces[1].origin == pose(400, 400, 0, 90)
}

test "a run passes over an open end without picking it up" {
  var carry = Carry.of_run(two_runs("S", "S"))
  carry.shift(pose(1000, -400).point)
  expect carry.now.survey.open_ends().size == 2
  carry.shift(pose(100, 0).point)
  expect carry.now.plan.pieces.map(piece => piece.origin) == [pose(1000, 200), pose(1300, 200)]
}

test "a run docks by either end, at each open end of the other track" {
  var editor = two_runs("U", "SL"), carry = Carry.of_run(editor)
  carry.dock(:forward)
  expect carry.now.survey.partner(EndId { piece: 2, number: 1 }) == EndId { piece: 0, number: 0 }
  carry.dock(:forward)
  carry.change_handle()
  carry.put_down(edit editor)
  expect editor.layout.plan.pieces[1].origin.point.distance_to(pose(1200, 200).point) <= 2
  expect editor.layout.plan.pieces[1].origin.point.z == 30 * millimeter
  expect editor.layout.survey.run_of(0).size == 3 and editor.cursor == EndId { piece: 2, number: 1 }
}

test "docking takes an open end on each side" {
  var alone = Carry.of_run(Editor.new(plan_of("S")))
  expect alone.dock(:forward) fails :no_other_end
  var circle = Carry.of_run(Editor.new(plan_of("LLLLLLLL")))
  expect circle.dock(:forward) fails :no_open_end
}

test "a run can't be put where it would break a joint" {
  var editor = two_runs("S", "SS"), carry = Carry.of_run(editor)
  carry.shift(pose(800, -400).point)
  expect carry.put_down(edit editor) fails :splits_joint
  expect editor.revision == 0
}

test "a run can't take an end away from a joint in track that was laid after it" {
  var editor = two_runs("S", "SS")
  editor.go_to_piece(:forward)
  var carry = Carry.of_run(editor)
  carry.shift(pose(-800, 400).point)
  expect carry.run == Set.of([0])
  expect carry.put_down(edit editor) fails :splits_joint
}

test "a new piece starts a run of its own, even if it appears on an open end" {
  var plan = plan_with_box(2, 0)
  _ = lay_run(edit plan, pose(1000, 600), "S")
  var editor = Editor.new(plan), carry = Carry.of_new_piece(editor, straights, 0)
  carry.shift(pose(0, 100).point)
  carry.put_down(edit editor)
  expect editor.layout.survey.open_ends().size == 4
    and editor.cursor == EndId { piece: 1, number: 1 }
  expect Carry.of_new_piece(editor, straights, 0) fails :none_left
}

test "a run can't be carried out of reach" {
  var carry = Carry.of_run(Editor.new(plan_of("S")))
  expect carry.shift(pose(1_000_000, 0).point) fails :too_far
  expect carry.now.plan.value == plan_of("S")
}

test "a docked run is still held by the same end if the next would take it out of reach" {
  var plan = plan_with_box(1, 1)
  _ = lay_run(edit plan, pose(999_700, 0), "S")
  _ = lay_run(edit plan, pose(1000, 200), "L")
  var editor = Editor.new(plan)
  editor.go_to_open_end(:backward)
  var carry = Carry.of_run(editor)
  for _ in 0..2 { carry.dock(:forward) }
  held = carry.held_pose()
  expect carry.change_handle() fails :too_far
  expect carry.held_pose() == held
}

test "a loop stays closed however it's moved, even with no slack" (
  moves: List<(i32, i32, i32, Heading)>,
) {
  var plan = plan_of("WULLLLDSLLLL")
  plan.settings.slack = Slack { position: 0, heading: 0, height: 0 }
  var editor = Editor.new(plan)
  partners = copy editor.layout.survey.joints.partners
  for (x, y, z, angle) in moves.first_items(20) {
    var carry = Carry.of_run(editor)
    carry.shift(Point { x, y, z })
    carry.turn(angle)
    carry.put_down(edit editor)
  }

  expect editor.layout.survey.joints.partners == partners
    and editor.layout.survey.open_ends().size == 1
}

test "a run whose joint takes all of the slack can still be turned any way" (angle: Heading) {
  var plan = plan_of("S")
  _ = lay_run(edit plan, pose(1202, 200, 1, 1), "L")
  var editor = Editor.new(plan), carry = Carry.of_run(editor)
  carry.turn(angle)
  carry.put_down(edit editor)
  expect editor.layout.survey.run_of(0).size == 2
}

// The circle comes back to the switch's straight exit, so two ends are where the last piece starts.
test "a run that has two of its ends in one place can still be turned" {
  var plan = plan_of("WLLLLLLLL")
  plan.take_up(1)
  _ = lay_run(edit plan, pose(1200, 200), "L")
  var editor = Editor.new(plan), carry = Carry.of_run(editor)
  carry.turn(each(0..24) * 15 * degree)
  expect carry.put_down(edit editor) succeeds
}

test "a piece with several routes moves with the track on all of its ends" (angle: Heading) {
  (shape, origin) = (each(crossing, slip, curved_switch), pose(1000, 600))
  var plan = Plan.new()
  plan.settings.slack = Slack { position: 0, heading: 0, height: 0 }
  lay_only(edit plan, shape, origin)
  for end in shape.ends(origin) { lay_only(edit plan, straight, end) }

  var editor = Editor.new(plan), carry = Carry.of_run(editor)
  carry.turn(angle)
  carry.put_down(edit editor)
  expect carry.run.size == plan.pieces.size and editor.layout.survey.run_of(0) == carry.run
  expect editor.layout.survey.marked_slabs().is_empty()
}

test "a piece with several routes can be docked by each of its ends" {
  shape = each(crossing, slip, curved_switch)
  var carry = Carry.of_new_piece(Editor.new(plan_with_open_end([shape])), 1, 0)
  carry.dock(:forward)
  for number in 0..shape.end_count() {
    expect carry.now.survey.partner(EndId { piece: 0, number: 0 }) == EndId { piece: 1, number }
    carry.change_handle()
  }
}

// Every kind of piece, in each hand that it has.
fn every_shape() -> List<Shape> {
  var shapes: List<Shape> = [straight, curve, ramp, slip, square_crossing]
  for hand in Hand.all {
    shapes.push(:switch(200 * millimeter, 400 * millimeter, 30 * degree, hand))
    shapes.push(:curved_ramp(400 * millimeter, 45 * degree, 20 * millimeter, hand))
    shapes.push(:crossing(168 * millimeter, 181 * millimeter, 22_500, hand))
    shapes.push(curved_switch_with(77_500_000, hand))
  }

  // This is its own twin, and the next two are each other's.
  for (first, second) in [(150, 150), (140, 160), (160, 140)] {
    shapes.push(:crossing(first * millimeter, second * millimeter, 30 * degree, :right))
  }

  shapes
}

// A straight lies far away. The cursor is on a run of up to six pieces, each of which is chosen by
// its part, the end that it's laid by and the open end that it's laid on. There's no slack.
fn editor_with_run(picks: [(u8, u8, u8)]) -> Editor {
  var plan = plan_with_parts(every_shape().map(shape => (shape, 9)))
  plan.settings.slack = Slack { position: 0, heading: 0, height: 0 }
  parts = plan.parts.keys()
  plan.lay([Piece.at(1, pose(-9000, 70, 5, 10)), Piece.at(2, pose(1000, 600, 0, 17))])
  for (part, entry, at) in picks.first_items(5) {
    survey = Survey.of(plan)
    open_ends = survey.open_ends().filter(end => end.piece > 0)
    id = parts[part % parts.size]
    shape = plan.part(id).shape
    open_end = survey.pose(open_ends[at % open_ends.size])
    plan.lay([Piece.at(id, shape.origin_against(entry % shape.end_count(), open_end))])
  }

  Editor.new(plan)
}

// Whether `image` is the point's mirror image in the line that the pose faces along, to 50 nm.
fn is_reflection(point: Point, image: Point, line: Pose) -> Bool {
  turn = (F64(line.heading) / 1000.0).to_radians()
  (dx, dy) = (F64(point.x - line.point.x), F64(point.y - line.point.y))
  aside = dy * turn.cos() - dx * turn.sin()
  (x, y) = (F64(point.x) + 2.0 * aside * turn.sin(), F64(point.y) - 2.0 * aside * turn.cos())
  (F64(image.x) - x).hypot(F64(image.y) - y) < 50.0 and image.z == point.z
}

// This goes by where the track is, and not by how its ends are numbered.
fn expect_reflection(was: Survey, now: Survey, piece: Size, line: Pose) {
  (bed, image) = (was.bed(piece), now.bed(piece))
  expect image.ends.size == bed.ends.size and image.slabs.size == bed.slabs.size
  for end in bed.ends {
    heading = heading_of(2 * line.heading - end.heading)
    expect image.ends.any(it => it.heading == heading and is_reflection(end.point, it.point, line))
  }

  for slab in bed.slabs {
    expect image.slabs.any(it => is_reflection(slab.middle(), it.middle(), line))
  }
}

type Step = slide(i16, i16, i16) | turn(Heading) | dock | change_handle | mirror

fn Carry.take_step(edit self, step: Step) {
  match step {
    :slide(x, y, z) => @shift(Point { x: 9973 * Int(x), y: 9973 * Int(y), z: 997 * Int(z) })
    :turn(angle) => @turn(angle)
    :dock => @dock(:forward)
    :change_handle => @change_handle()
    :mirror => @mirror()
  }
}

test "after any steps, mirroring gives the true image, and again gives the run back" (
  picks: List<(u8, u8, u8)>,
  steps: List<Step>,
) {
  var carry = Carry.of_run(editor_with_run(picks))
  for step in [Step.turn(0)] + steps.first_items(8) {
    carry.take_step(step)
    (was, held) = (carry.now, carry.held_pose())
    var mirrored = copy carry
    mirrored.mirror()
    expect mirrored.held_pose() == held and mirrored.now.plan.pieces[0] == was.plan.pieces[0]
    for piece in carry.run {
      expect_reflection(was.survey.value, mirrored.now.survey.value, piece, held)
    }

    mirrored.mirror()
    expect mirrored.now.plan.value == was.plan.value
    expect (mirrored.grip, mirrored.docked_at) == (carry.grip, carry.docked_at)
  }
}

test "a mirrored piece keeps the track on all of its ends, with no slack" (angle: Heading) {
  for shape in every_shape() {
    var plan = plan_with_parts(every_shape().map(spare => (spare, 1)))
    plan.settings.slack = Slack { position: 0, heading: 0, height: 0 }
    origin = Pose { ..pose(1000, 600), heading: angle }
    lay_only(edit plan, shape, origin)
    for end in shape.ends(origin) { lay_only(edit plan, curve, end) }

    var editor = Editor.new(plan), carry = Carry.of_run(editor)
    (was, held) = (editor.layout.survey, carry.held_pose())
    carry.mirror()
    carry.put_down(edit editor)
    expect editor.layout.survey.run_of(0).size == plan.pieces.size
    expect editor.layout.survey.pose(editor.cursor else panic("there's track")) == held
    for piece in carry.run {
      expect_reflection(was.value, editor.layout.survey.value, piece, held)
    }
  }
}

test "a mirrored piece can be docked by each of its ends" {
  shapes = every_shape()
  part = each(1..=shapes.size)
  var carry = Carry.of_new_piece(Editor.new(plan_with_open_end(shapes)), part, 0)
  carry.mirror()
  carry.dock(:forward)
  for _ in 0..shapes[part - 1].end_count() {
    expect carry.joins_other_track()
    expect carry.held_pose().point.distance_to(pose(300, 500).point) <= 3
    carry.change_handle()
  }
}

test "a mirrored run turns around its own middle" {
  var carry = Carry.of_run(Editor.new(plan_of("SLL")))
  carry.mirror()
  middle = Carry.of_run(Editor.new(carry.now.plan.value)).home.point
  expect carry.grip.point.distance_to(middle) <= 5
}

test "a mirrored run can't be put where it would break a joint" {
  var editor = two_runs("S", "LL"), carry = Carry.of_run(editor)
  carry.mirror()
  joint = carry.now.survey.pose(EndId { piece: 2, number: 1 })
  carry.turn(-joint.heading)
  carry.shift(pose(1000, 200).point.minus(carry.now.survey.bed(2).ends[1].point))
  expect carry.put_down(edit editor) fails :splits_joint
}

test "a run stays as it was if the box has no twin, or its image is out of reach" {
  var handed = Carry.of_run(Editor.new(plan_of("SW")))
  expect handed.mirror() fails Shortage { .. }
  expect handed.now.plan.value == plan_of("SW") and not handed.image.is_mirrored()

  var far = Carry.of_run(Editor.new(plan_of("SLL")))
  far.shift(pose(998_500, 0).point)
  (shifted, grip) = (far.now.plan, far.grip)
  expect far.mirror() fails :too_far
  expect far.now.plan.value == shifted.value and far.grip == grip and not far.image.is_mirrored()
}
