// Runs the view with no terminal, for the tests of each part of the screen.
import extra/term_ui as ui
import ./app { App }
import ./plan { Plan }
import ./view

pub const up = "\x1b[A"
pub const down = "\x1b[B"
pub const right = "\x1b[C"
pub const left = "\x1b[D"
pub const shift_tab = "\x1b[Z"
pub const backspace = "\x7f"
pub const delete = "\x1b[3~"
pub const escape = "\x1b"
pub const clear = "\x15"

pub data Desk { app: App, session: ui.Session, screen: Text = "" }

pub fn Desk.new(plan: Plan, size: (Int, Int) = (80, 24)) -> Desk {
  var desk = Desk { app: App.new(plan), session: ui.Session.new(size) }
  desk.render()
  desk
}

pub fn Desk.render(edit self) {
  frame = @session.render((edit provider) => with ui.View = edit provider { view.show(edit @app) })
  @screen = frame.text()
}

pub fn Desk.press(edit self, keys: Str) {
  @session.send_keys(keys)
  @render()
}

pub fn Desk.plan(self) -> Plan { @app.editor.layout.plan.value }

pub fn after_typing(plan: Plan, keys: Str) -> Desk {
  var desk = Desk.new(plan)
  desk.press(keys)
  desk
}
