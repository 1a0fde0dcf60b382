// The screen: a map of the table, a panel beside it, and a few lines below.
import extra/term_ui as ui
import extra/tui { Style }
import ./app { App }
import ./dialogs
import ./forms { Entries, PartForm }
import ./map { Overlay }
import ./units { length_text }

const panel_width: ui.Length = :fixed(34)

// This runs again after every key or timer, so change the state only inside a handler, such as
// `if ui.is_pressed(…)` or `if ui.every(…)`.
pub fn show(edit app: App) {
  ui.intercept_keys(_ => {
    app.notice.clear()
    false
  })

  ui.row(height: :fill, () => {
    table_panel(app)
    ui.column(width: panel_width, () => box_panel(edit app))
  })

  ui.label(if app.mode is :laying { app.notice } else { "" }, style: Style {
    color: :yellow,
    bold: true,
  })

  box_keys(edit app)
  if ui.is_pressed(:char('q'), help: "quit") { ui.quit() }
  ui.key_help()

  match app.mode {
    :editing_part(form) =>
      dialogs.part_dialog(edit app, if form.id is none { "New part" } else { "Change part" })
    :editing_settings(_) => dialogs.settings_dialog(edit app)
    :laying => {}
  }
}

fn table_panel(app: App) {
  survey = app.editor.survey
  size = "{length_text(survey.settings.table_width)} × {length_text(survey.settings.table_depth)}"
  ui.panel("Table {size} mm", width: :fill, () => {
    ui.canvas((edit frame) => map.draw(edit frame, survey.value, Overlay {}))
  })
}

fn box_panel(edit app: App) {
  plan = app.editor.plan
  ui.panel("Box: spare/owned", height: :fill, () => {
    if plan.parts.is_empty() {
      return ui.text("The box is empty. Press a to enter the pieces that you own.")
    }

    app.choose_row(ui.list("box", plan.parts.size, app.row, row => {
      (id, part) = (plan.parts.key_at(row), plan.parts.value_at(row))
      spare = plan.spare(id)
      ui.row(gap: 1, style: Style { dim: spare == 0 }, () => {
        ui.label(part.title(), width: :fill)
        ui.label("{spare}/{part.owned}")
      })
    }))
  })
}

fn box_keys(edit app: App) {
  if ui.is_pressed(:char('a'), help: "add part") { app.mode = :editing_part(PartForm.blank()) }
  if ui.is_pressed(:char('e')) { app.attempt((edit it) => it.edit_part()) }
  if ui.is_pressed(:char('d')) { app.attempt((edit it) => it.remove_part()) }
  if ui.is_pressed(:char('t')) {
    app.mode = :editing_settings(Entries.of_settings(app.editor.plan.settings))
  }
}
