// The forms for a part and for the table, and the list of keys.
import extra/term_ui as ui
import extra/tui { Key, Style }
import ./app { App }
import ./forms { Entries, Field, Invalid, Kind, Mismatch, PartForm, settings_fields }
import ./plan { Refusal }
import ./shapes { Hand }

const dialog_width: ui.Length = :fixed(72)
const label_width: ui.Length = :fixed(15)
const titles_per_row = 5

const help = """
  ↑ ↓    choose a part               a      add a part to the box
  ← → f  flip the next piece         e      change the part
  space  lay it at the cursor        d      delete the part
  x      take up the cursor's piece  t      table, slack, headroom
  n      start a new run
  m      move the cursor's run       tab    next open end
  g      close a gap from here       [ ]    previous, next piece
  u U    undo, redo                  !      next marked piece
  p      write a page to print       + -    zoom in, out
  q      quit

  X  too little headroom    !  off the table    o  open end
  The arrow is the cursor. The next piece is green, and raised track is yellow. Changes are saved as you go.
  """

pub fn help_dialog(edit app: App) {
  ui.dialog("help", "Keys", width: dialog_width, () => {
    ui.text(help)
    if [Key.escape, :enter, :char('?'), :char('q')].any(key => ui.is_pressed(key)) {
      app.mode = :laying
    }
  })
}

pub fn part_dialog(edit app: App, title: Str) {
  ui.dialog("part", title, width: dialog_width, () => {
    is_submitted = edit app.mode is :editing_part(form) and part_fields(edit form)
    form_footer(edit app, is_submitted)
  })
}

pub fn settings_dialog(edit app: App) {
  ui.dialog("settings", "Table and slack", width: dialog_width, () => {
    is_submitted =
      edit app.mode is :editing_settings(entries) and number_inputs(edit entries, settings_fields)
    form_footer(edit app, is_submitted)
  })
}

// Returns true if Enter was pressed in one of the inputs.
fn part_fields(edit form: PartForm) -> Bool {
  form.kind = Kind.all[choice("Kind", Kind.all.map(kind => kind.title), Int(form.kind))]
  if form.kind.has_hand {
    form.hand = Hand.all[choice("Turns", ["Left", "Right"], Int(form.hand))]
  }

  is_submitted = number_inputs(edit form.entries, form.kind.fields())
  input("Name", edit form.name, "optional, such as a catalog number") or is_submitted
}

// Works like `ui.tabs`, which has just one row and would cut the titles short.
fn choice(label: Str, titles: [Str], current: Size) -> Size {
  var chosen = current
  ui.row(() => {
    ui.label(label, width: label_width)
    ui.control(label, has_focus => {
      if ui.is_pressed(:left) { chosen = max(chosen - 1, 0) }
      if ui.is_pressed(:right) { chosen = min(chosen + 1, titles.size - 1) }

      highlight = if has_focus { ui.theme().selection } else { ui.theme().inactive_selection }
      for first in 0..titles.size by titles_per_row {
        ui.row(
          gap: 1,
          () => for at in first..min(first + titles_per_row, titles.size) {
            if clickable(titles[at], if at == chosen { highlight } else { Style {} }) {
              chosen = at
            }
          },
        )
      }
    })
  })

  chosen
}

// Returns true when it's clicked.
fn clickable(title: Str, style: Style) -> Bool {
  var is_clicked = false
  ui.row(() => {
    ui.label(" {title} ", style: style)
    is_clicked = ui.is_clicked()
  })

  is_clicked
}

fn number_inputs(edit entries: Entries, fields: [Field]) -> Bool {
  var is_submitted = false
  for field in fields {
    if input(field.label, edit entries.text(field), field.unit.hint) { is_submitted = true }
  }

  is_submitted
}

fn input(label: Str, edit text: Text, hint: Str) -> Bool {
  var is_submitted = false
  ui.row(() => {
    ui.label(label, width: label_width)
    is_submitted = ui.text_input(label, edit text, width: :fixed(18))
    ui.label(hint, style: ui.theme().muted)
  })

  is_submitted
}

// Enter goes to the first field that still needs a number, so it also serves to fill a form in
// order.
fn form_footer(edit app: App, is_submitted: Bool) {
  ui.label(app.notice, style: ui.theme().error)
  ui.label("↑↓ field  ←→ choose  Ctrl-U clear  Enter save  Esc cancel", style: ui.theme().muted)
  if ui.is_pressed(:escape) { app.mode = :laying }
  if not (ui.is_pressed(:enter) or is_submitted) { return }

  app.submit_form() catch e {
    match e {
      Invalid(invalid) => {
        app.notice = invalid.message()
        ui.focus(invalid.field.label)
      }
      Mismatch(mismatch) => {
        app.notice = mismatch.message
        ui.focus(mismatch.field.label)
      }
      Refusal(refusal) => app.notice = refusal.message
    }
  }
}
