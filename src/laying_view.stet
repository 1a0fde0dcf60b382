// The usual mode, in which pieces are chosen from the box and snapped on at the cursor.
import extra/term_ui as ui
import extra/tui { Style }
import ./app { App }
import ./clearance { Bed }
import ./forms { Entries, PartForm }
import ./map { Overlay, Pin }
import ./wording

pub fn panel(edit app: App) {
  plan = app.editor.layout.plan
  ui.panel("Box: spare/owned", height: :fill, () => {
    if plan.parts.is_empty() {
      return ui.text("The box is empty. Press a to enter the pieces that you own.")
    }

    row = ui.list("box", plan.parts.size, app.row, at => {
      part = plan.parts.value_at(at)
      spare = plan.spare(plan.parts.key_at(at))
      ui.row(gap: 1, style: Style { dim: spare == 0 }, () => {
        ui.label(part.title(), width: :fill)
        ui.label("{spare}/{part.owned}")
      })
    })

    app.choose_row(row)

    if app.next_piece() is some((id, entry)) {
      shape = plan.part(id).shape
      ui.separator()
      ui.text("Next: {shape.label()},\n{wording.direction(shape, entry)}", style: Style {
        color: :green,
      })
    }
  })
}

// Shows the cursor, and the next piece where it would go.
pub fn overlay(app: App) -> Overlay {
  editor = app.editor
  (plan, survey) = (editor.layout.plan, editor.layout.survey)
  var shown = Overlay {}
  if editor.cursor is some(end) {
    shown.selected.add(end.piece)
    shown.pins.push(Pin.arrow(survey.pose(end)))
  }

  if editor.building_end() is some(open_end)
      and app.next_piece() is some((id, entry))
      and plan.spare(id) > 0 {
    shape = plan.part(id).shape
    width = plan.settings.track_width
    shown.previews.push(Bed.new(shape, shape.origin_against(entry, open_end), width))
  }

  shown
}

pub fn status(app: App) -> Text {
  (plan, survey) = (app.editor.layout.plan, app.editor.layout.survey)
  end = app.editor.cursor else return ""
  state = if survey.is_open(end) { "Open" } else { "Joined" }
  "{state} end at {wording.place(survey.pose(end))}, of {plan.part(plan.pieces[end.piece].part).title()}"
}

pub fn keys(edit app: App) {
  if ui.is_pressed(:char(' '), help: "lay") or ui.is_pressed(:enter) {
    app.attempt((edit it) => it.lay())
  }

  if ui.is_pressed(:char('f'), help: "flip") or ui.is_pressed(:right) {
    app.attempt((edit it) => it.flip(:forward))
  }

  if ui.is_pressed(:left) { app.attempt((edit it) => it.flip(:backward)) }
  if ui.is_pressed(:char('x')) or ui.is_pressed(:backspace) or ui.is_pressed(:delete) {
    app.attempt((edit it) => it.editor.take_up())
  }

  if ui.is_pressed(:char('g'), help: "close gap") { app.attempt((edit it) => it.pick_ends()) }
  if ui.is_pressed(:char('m'), help: "move") { app.attempt((edit it) => it.pick_up_run()) }
  if ui.is_pressed(:char('n')) { app.attempt((edit it) => it.start_new_run()) }
  if ui.is_pressed(:char('u')) { app.attempt((edit it) => it.editor.undo()) }
  if ui.is_pressed(:char('U')) { app.attempt((edit it) => it.editor.redo()) }
  cursor_keys(edit app)
  box_keys(edit app)
  if ui.is_pressed(:char('?'), help: "keys") { app.mode = :showing_help }
}

fn cursor_keys(edit app: App) {
  if ui.is_pressed(:tab, help: "next end") {
    app.attempt((edit it) => it.editor.go_to_open_end(:forward))
  }

  if ui.is_pressed(:tab, mods: :shift) {
    app.attempt((edit it) => it.editor.go_to_open_end(:backward))
  }

  if ui.is_pressed(:char(']')) { app.attempt((edit it) => it.editor.go_to_piece(:forward)) }
  if ui.is_pressed(:char('[')) { app.attempt((edit it) => it.editor.go_to_piece(:backward)) }
  if ui.is_pressed(:char('!')) { app.attempt((edit it) => it.editor.go_to_trouble()) }
}

fn box_keys(edit app: App) {
  if ui.is_pressed(:char('a'), help: "add") { app.mode = :editing_part(PartForm.blank()) }
  if ui.is_pressed(:char('e')) { app.attempt((edit it) => it.edit_part()) }
  if ui.is_pressed(:char('d')) { app.attempt((edit it) => it.remove_part()) }
  if ui.is_pressed(:char('t')) {
    app.mode = :editing_settings(Entries.of_settings(app.editor.layout.plan.settings))
  }
}
