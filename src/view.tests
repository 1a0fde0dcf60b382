import ./joints { EndId }
import ./plan { Plan }
import ./samples { lay_run, plan_of, plan_with_box, pose }
import ./typing { Desk, after_typing, down, escape }

test "the screen shows the table, the box and the keys" {
  screen = Desk.new(plan_of("SL")).screen
  expect screen.contains("Table 2400 × 1200 mm") and screen.contains("quit")
  expect screen.lines().any(line => line.contains("Straight 200") and line.contains("19/20"))
}

test "a screen of any size can be drawn" (columns: u8, rows: u8) {
  expect Desk.new(plan_of("SL"), (Int(columns), Int(rows))).screen.lines().size <= rows
}

test "? lists the keys" {
  var desk = after_typing(plan_of("S"), "?")
  expect desk.screen.contains("close a gap from here") and desk.screen.contains("as you go")
  desk.press(escape)
  expect desk.app.mode is :laying
}

// A run that's carried or suggested is laid on the plan as it was, so that mustn't change
// meanwhile.
fn is_trying(desk: Desk) -> Bool {
  desk.app.mode is :carrying(_) | :picking(_, _) | :choosing(_)
}

test "no key changes the plan under a run that's being carried or chosen" {
  var desk = after_typing(plan_of("SLLLLSLL"), "{down} {each("m", "n", "g", "g\r")}")
  revision = desk.app.editor.revision
  for key in "xuUadetmn[]!\x7f".chars {
    desk.press("{key}")
    expect is_trying(desk) and desk.app.editor.revision == revision
  }
}

// The box is small, so that parts run out and searches are quick.
test "no keys leave the screen out of step with the plan, and all can be undone" (
  choices: List<u8>,
) {
  var plan = plan_with_box(3, 3, 1, 1)
  _ = lay_run(edit plan, pose(1000, 200), "SW")
  var desk = Desk.new(plan)
  for choice in choices.first_items(60) {
    (was_trying, revision) = (is_trying(desk), desk.app.editor.revision)
    events = desk.session.active_events()
    desk.session.send_event(events[choice % events.size])
    desk.render()
    if desk.session.has_quit() {
      // A session that has quit takes no more keys, so carry on in a new one.
      desk.session = ui.Session.new((80, 24))
      desk.render()
    }

    editor = desk.app.editor
    expect editor.layout.survey.joints == Survey.of(editor.layout.plan.value).joints
    expect (editor.cursor is none) == editor.layout.plan.pieces.is_empty()
    expect not (was_trying and is_trying(desk)) or editor.revision == revision
    is_marked = not desk.app.shown_survey().marked_slabs().is_empty()
    expect not is_marked or desk.screen.contains("without headroom")
  }

  desk.press(escape)
  desk.press("u".repeat(min(choices.size, 60)))
  expect desk.plan() == plan
}

// Each leads to other refusals: there's no track, no other track, no open end, or no room to move.
fn awkward_plans() -> List<Plan> {
  var far = plan_of("SSS")
  _ = lay_run(edit far, pose(999_800, 0), "S")
  _ = lay_run(edit far, pose(0, 900), "SW")
  [Plan.new(), plan_of("WSL"), plan_of("LLLLLLLL"), far]
}

const notices_of_success = ["Click! The far end joined too.", "The gap is closed."]

// All that a key might change, apart from the message.
fn state_of(take desk: Desk) -> (Text, Plan, Int, EndId?) {
  desk.app.notice.clear()
  desk.render()
  (desk.screen, desk.plan(), desk.app.editor.revision, desk.app.editor.cursor)
}

test "a key that's refused changes nothing but the message" (choices: List<u8>) {
  var desk = after_typing(each(awkward_plans()), each("", "m", "[m"))
  keys = "\t\t\tffv[]mn \rxuUd!<r".char_list()
  for choice in choices.first_items(20) {
    before = state_of(desk)
    desk.press("{keys[choice % keys.size]}")
    if not (desk.app.notice.is_empty() or notices_of_success.has(desk.app.notice)) {
      expect state_of(desk) == before
    }
  }
}
