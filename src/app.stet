// The state of the interface, and what the modeler can do to it. It knows nothing of keys or
// screens.
import ./editor { Editor, Mistake }
import ./forms { Entries, Invalid, PartForm }
import ./plan { PartId, Plan, Refusal }

pub type Mode = laying | editing_part(PartForm) | editing_settings(Entries)

pub data App {
  editor: Editor,
  mode: Mode = :laying,
  // The row of the box that's chosen, and the end that its next piece is laid by.
  row: Size = 0,
  entry: Size = 0,
  // This is shown until the next key.
  notice: Text = "",
}

pub fn App.new(take plan: Plan) -> App { App { editor: Editor.new(plan) } }

// Does the action, or says why it can't be done.
pub fn App.attempt(edit self, action: fn(edit App) fails Refusal | Mistake) {
  action(edit self) catch e {
    @notice = match e {
      Refusal(refusal) => refusal.message
      Mistake(mistake) => mistake.message
    }
  }
}

pub fn App.chosen_part(self) -> PartId {
  parts = @editor.plan.parts
  if @row >= parts.size { fail Mistake.empty_box }
  parts.key_at(@row)
}

pub fn App.choose_row(edit self, row: Size) {
  if row != @row { (@row, @entry) = (row, 0) }
}

pub fn App.edit_part(edit self) {
  id = @chosen_part()
  @mode = :editing_part(PartForm.of(id, @editor.plan.part(id)))
}

pub fn App.remove_part(edit self) {
  id = @chosen_part()
  @editor.change((edit plan) => plan.remove_part(id))
  @entry = 0
}

// Applies the form that's open and closes it. It stays open if that fails.
pub fn App.submit_form(edit self) fails Invalid | Refusal {
  match @mode {
    :editing_part(form) => {
      part = form.part()
      if form.id is some(id) {
        @editor.change((edit plan) => plan.change_part(id, part))
      } else {
        @editor.change((edit plan) => _ = plan.add_part(part))
        @row = @editor.plan.parts.size - 1
      }

      @entry = 0
    }
    :editing_settings(entries) => {
      settings = entries.settings()
      @editor.change((edit plan) => plan.settings = settings)
    }
    else => panic("no form is open")
  }

  @mode = :laying
}
