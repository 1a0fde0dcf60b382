// The mode in which a run has been picked up.
import extra/term_ui as ui
import extra/tui { Key }
import ./app { App }
import ./carry { Carry }
import ./geometry { Point }
import ./map { Overlay, Pin }
import ./units { angle_text, length_text }
import ./wording

pub fn panel(app: App, carry: Carry) {
  stride = app.stride
  ui.panel("Moving {wording.piece_count(carry.run.size)}", height: :fill, () => ui.text("""
    arrows  slide {length_text(stride.distance)} mm
    r R     turn {angle_text(stride.angle)}° left, right
    v       mirror at the held end
    > <     raise, lower {length_text(stride.height)} mm
    s       smaller or larger steps

    tab     snap to an open end
    f       hold by another end
    """))
}

pub fn overlay(carry: Carry) -> Overlay {
  Overlay { selected: carry.run, pins: [Pin.arrow(carry.held_pose())] }
}

pub fn status(carry: Carry) -> Text {
  ending = if carry.joins_other_track() { ". It joins here." } else { "" }
  "Held at {wording.place(carry.held_pose())}{ending}"
}

pub fn keys(edit app: App) {
  stride = app.stride
  slide_key(edit app, :left, Point { x: -stride.distance, y: 0 })
  slide_key(edit app, :right, Point { x: stride.distance, y: 0 })
  slide_key(edit app, :up, Point { x: 0, y: stride.distance })
  slide_key(edit app, :down, Point { x: 0, y: -stride.distance })
  slide_key(edit app, :char('>'), Point { x: 0, y: 0, z: stride.height })
  slide_key(edit app, :char('<'), Point { x: 0, y: 0, z: -stride.height })
  if ui.is_pressed(:char('r')) { app.steer((edit carry) => carry.turn(stride.angle)) }
  if ui.is_pressed(:char('R')) { app.steer((edit carry) => carry.turn(-stride.angle)) }
  if ui.is_pressed(:char('v')) { app.steer((edit carry) => carry.mirror()) }
  if ui.is_pressed(:char('s')) { app.stride = stride.next() }

  if ui.is_pressed(:tab) { app.steer((edit carry) => carry.dock(:forward)) }
  if ui.is_pressed(:tab, mods: :shift) { app.steer((edit carry) => carry.dock(:backward)) }
  if ui.is_pressed(:char('f')) { app.steer((edit carry) => carry.change_handle()) }

  if ui.is_pressed(:enter, help: "put down") or ui.is_pressed(:char(' ')) {
    app.attempt((edit it) => it.put_down())
  }

  if ui.is_pressed(:escape, help: "put back") { app.mode = :laying }
}

fn slide_key(edit app: App, key: Key, offset: Point) {
  if ui.is_pressed(key) { app.steer((edit carry) => carry.shift(offset)) }
}
