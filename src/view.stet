// The screen: a map of the table, a panel beside it, and a few lines below.
import extra/term_ui as ui
import extra/tui { Run, Style }
import ./app { App }
import ./dialogs
import ./laying_view
import ./map { Overlay, max_zoom }
import ./survey { Survey }
import ./units { length_text }
import ./wording

const panel_width: ui.Length = :fixed(34)
const notice_style = Style { color: :yellow, bold: true }

// This runs again after every key or timer, so change the state only inside a handler, such as
// `if ui.is_pressed(…)` or `if ui.every(…)`.
pub fn show(edit app: App) {
  ui.intercept_keys(_ => {
    app.notice.clear()
    false
  })

  survey = app.editor.survey
  ui.row(height: :fill, () => {
    table_panel(app, survey.value)
    ui.column(width: panel_width, () => laying_view.panel(edit app))
  })

  summary_line(survey.value)
  status_line(app)
  laying_view.keys(edit app)
  common_keys(edit app)
  ui.key_help()

  match app.mode {
    :editing_part(form) =>
      dialogs.part_dialog(edit app, if form.id is none { "New part" } else { "Change part" })
    :editing_settings(_) => dialogs.settings_dialog(edit app)
    :laying => {}
  }
}

fn table_panel(app: App, survey: Survey) {
  size = "{length_text(survey.settings.table_width)} × {length_text(survey.settings.table_depth)}"
  zoom = if app.zoom > 0 { ", zoom ×{1 << app.zoom}" } else { "" }
  ui.panel("Table {size} mm{zoom}", width: :fill, () => {
    ui.canvas((edit frame) => {
      map.draw(edit frame, survey, Overlay { ..laying_view.overlay(app), zoom: app.zoom })
    })
  })
}

// The warnings come first, so that they're still there on a narrow screen.
fn summary_line(survey: Survey) {
  warning_style = Style { color: :red, bold: true }
  var runs = wording.warnings(survey).map(text => Run { text: "{text}  ", style: warning_style })
  runs.push(Run { text: wording.totals(survey) })
  ui.styled_text(runs, wraps: false)
}

// A form shows its own notices.
fn status_line(app: App) {
  is_form = app.mode is :editing_part(_) | :editing_settings(_)
  if app.notice.is_empty() or is_form {
    ui.label(laying_view.status(app))
  } else {
    ui.label(app.notice, style: notice_style)
  }
}

fn common_keys(edit app: App) {
  if ui.is_pressed(:char('+')) or ui.is_pressed(:char('=')) {
    app.zoom = min(app.zoom + 1, max_zoom)
  }

  if ui.is_pressed(:char('-')) { app.zoom = max(app.zoom - 1, 0) }
  if ui.is_pressed(:char('q'), help: "quit") { ui.quit() }
}
