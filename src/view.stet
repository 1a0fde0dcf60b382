// The screen: a map of the table, a panel beside it, and a few lines below.
import tasks
import extra/term_ui as ui
import extra/tui { Run, Style }
import ./app { App }
import ./carrying_view
import ./dialogs
import ./gap_view
import ./laying_view
import ./map { Overlay, max_zoom }
import ./survey { Survey }
import ./wording

const panel_width: ui.Length = :fixed(34)
const notice_style = Style { color: :yellow, bold: true }

// This runs again after every key or timer, so change the state only inside a handler, such as
// `if ui.is_pressed(…)` or `if ui.every(…)`.
pub fn show(edit app: App) {
  ui.intercept_keys(_ => {
    app.notice.clear()

    // A key that was typed ahead mustn't lay a run from a search that a signal has cut short.
    tasks.is_canceled()
  })

  survey = app.shown_survey()
  ui.row(height: :fill, () => {
    table_panel(app, survey.value)
    ui.column(width: panel_width, () => side_panel(edit app))
  })

  summary_line(survey.value)
  status_line(app)
  mode_keys(edit app)
  common_keys(edit app)
  ui.key_help()

  match app.mode {
    :editing_part(form) =>
      dialogs.part_dialog(edit app, if form.id is none { "New part" } else { "Change part" })
    :editing_settings(_) => dialogs.settings_dialog(edit app)
    :showing_help => dialogs.help_dialog(edit app)
    else => {}
  }
}

// A dialog is drawn over the usual mode.
fn side_panel(edit app: App) {
  match app.mode {
    :carrying(carry) => carrying_view.panel(app, carry)
    :picking(from, to) => gap_view.picking_panel(app.editor.layout.survey.value, from, to)
    :choosing(gap) => gap_view.choosing_panel(edit app, gap)
    else => laying_view.panel(edit app)
  }
}

fn overlay(app: App) -> Overlay {
  match app.mode {
    :carrying(carry) => carrying_view.overlay(carry)
    :picking(from, to) => Overlay { pins: gap_view.pins(app.editor.layout.survey.value, from, to) }
    :choosing(gap) => gap_view.choosing_overlay(gap)
    else => laying_view.overlay(app)
  }
}

fn status(app: App) -> Text {
  match app.mode {
    :carrying(carry) => carrying_view.status(carry)
    :picking(_, to) => "B is at {wording.place(app.editor.layout.survey.pose(to))}"
    :choosing(gap) => gap_view.choosing_status(gap)
    else => laying_view.status(app)
  }
}

fn mode_keys(edit app: App) {
  match app.mode {
    :carrying(_) => carrying_view.keys(edit app)
    :picking(_, _) => gap_view.picking_keys(edit app)
    :choosing(gap) => gap_view.choosing_keys(edit app, gap)
    else => laying_view.keys(edit app)
  }
}

fn table_panel(app: App, survey: Survey) {
  zoom = if app.zoom > 0 { ", zoom ×{1 << app.zoom}" } else { "" }
  ui.panel(wording.table_size(survey.settings) + zoom, width: :fill, () => {
    ui.canvas((edit frame) => {
      map.draw(edit frame, survey, Overlay { ..overlay(app), zoom: app.zoom })
    })
  })
}

// The warnings come first, so that they're still there on a narrow screen.
fn summary_line(survey: Survey) {
  warning_style = Style { color: :red, bold: true }
  var runs = wording.warnings(survey).map(text => Run { text: "{text}  ", style: warning_style })
  runs.push(Run { text: wording.totals(survey) })
  ui.styled_text(runs, wraps: false)
}

// A form shows its own notices.
fn status_line(app: App) {
  is_form = app.mode is :editing_part(_) | :editing_settings(_)
  if app.notice.is_empty() or is_form {
    ui.label(status(app))
  } else {
    ui.label(app.notice, style: notice_style)
  }
}

fn common_keys(edit app: App) {
  if ui.is_pressed(:char('+')) or ui.is_pressed(:char('=')) {
    app.zoom = min(app.zoom + 1, max_zoom)
  }

  if ui.is_pressed(:char('-')) { app.zoom = max(app.zoom - 1, 0) }
  if ui.is_pressed(:char('q'), help: "quit") { ui.quit() }
}
