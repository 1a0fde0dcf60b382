// The state of the interface, and what the modeler can do to it. It knows nothing of keys or
// screens.
import ./carry { Carry }
import ./closing { connects_either_way }
import ./editor { Direction, Editor, Mistake }
import ./forms { Entries, Invalid, Mismatch, PartForm }
import ./gap { Gap }
import ./joints { EndId }
import ./map { Zoom }
import ./mirror { Shortage }
import ./plan { PartId, Plan, Refusal }
import ./survey { Survey }
import ./units { degree, millimeter }

pub type Mode =
  | laying
  | carrying(Carry)
  | picking(from: EndId, to: EndId)
  | choosing(Gap)
  | editing_part(PartForm)
  | editing_settings(Entries)
  | showing_help

// How far one key moves a run.
pub table Stride | distance: Int   | angle: Int     | height: Int {
  coarse         | 50 * millimeter | 15 * degree    | 10 * millimeter
  medium         | 10 * millimeter | 5 * degree / 2 | 5 * millimeter
  fine           | millimeter      | degree / 2     | millimeter / 2
}

pub fn Stride.next(self) -> Stride { Stride.all[(Int(self) + 1) % Stride.all.size] }

pub data App {
  editor: Editor,
  mode: Mode = :laying,
  // The row of the box that's chosen, and the end that its next piece is laid by.
  row: Size = 0,
  entry: Size = 0,
  stride: Stride = :coarse,
  zoom: Zoom = 0,
  // This is shown until the next key.
  notice: Text = "",
}

pub fn App.new(take plan: Plan) -> App { App { editor: Editor.new(plan) } }

// Returns the survey of the track as it's shown, which may have a change that isn't made yet.
pub fn App.shown_survey(self) -> Frozen<Survey> {
  match @mode {
    :carrying(carry) => carry.now.survey
    :choosing(gap) => gap.preview
    else => @editor.layout.survey
  }
}

// Does the action, or says why it can't be done.
pub fn App.attempt(edit self, action: fn(edit App) fails Refusal | Mistake | Shortage) {
  action(edit self) catch e {
    @notice = match e {
      Refusal(refusal) => refusal.message
      Mistake(mistake) => mistake.message
      Shortage(shortage) => shortage.message()
    }
  }
}

pub fn App.chosen_part(self) -> PartId {
  parts = @editor.layout.plan.parts
  if @row >= parts.size { fail Mistake.empty_box }
  parts.key_at(@row)
}

pub fn App.choose_row(edit self, row: Size) {
  if row != @row { (@row, @entry) = (row, 0) }
}

// Returns the chosen part, and the end that it's laid by. Undo may have changed the box since they
// were chosen.
pub fn App.next_piece(self) -> (PartId, Size)? {
  parts = @editor.layout.plan.parts
  if @row >= parts.size { return none }
  (parts.key_at(@row), @entry % parts.value_at(@row).shape.entry_count())
}

// Turns the next piece around, so that it's laid by another of its ends.
pub fn App.flip(edit self, direction: Direction) {
  count = @editor.layout.plan.part(@chosen_part()).shape.entry_count()
  @entry = (@entry + direction.step).floor_mod(count)
}

pub fn App.lay(edit self) {
  (part, entry) = @next_piece() else fail Mistake.empty_box
  @editor.snap(part, entry)
  if @editor.building_end() is none { @notice = "Click! The far end joined too." }
}

pub fn App.pick_up_run(edit self) { @mode = :carrying(Carry.of_run(@editor)) }

pub fn App.start_new_run(edit self) {
  (part, entry) = @next_piece() else fail Mistake.empty_box
  @mode = :carrying(Carry.of_new_piece(@editor, part, entry))
}

// Moves the run that's being carried, or says why it can't.
pub fn App.steer(edit self, move: fn(edit Carry) fails Refusal | Mistake | Shortage) {
  @attempt((edit app) => if edit app.mode is :carrying(carry) { move(edit carry) })
}

pub fn App.put_down(edit self) {
  :carrying(carry) = @mode else panic("a run is being carried")
  carry.put_down(edit @editor)
  @mode = :laying
}

// Picks the end at the cursor, and the open end that's nearest to it. The ends of one piece are the
// least likely pair.
pub fn App.pick_ends(edit self) {
  survey = @editor.layout.survey
  from = @editor.cursor else fail Mistake.no_track
  if not survey.is_open(from) { fail Mistake.end_is_joined }

  start = survey.pose(from).point
  others = survey.open_ends().filter(end => end != from)
  to = others.min_by(end => (end.piece == from.piece, survey.pose(end).point.distance_to(start)))
    else fail Mistake.one_open_end
  @mode = :picking(from, to)
}

pub fn App.pick_other_end(edit self, direction: Direction) {
  :picking(from, to) = @mode else panic("ends are being picked")
  others = @editor.layout.survey.open_ends().filter(end => end != from)
  @mode = :picking(from, direction.next_in(others, to) else panic("`to` is one of them"))
}

pub fn App.search(edit self) {
  claim @mode is :choosing(gap)
    and old @mode is :picking(from, to)
    and (gap.from, gap.to) == (from, to)

  :picking(from, to) = @mode else panic("ends are being picked")
  @mode = :choosing(Gap.search(@editor.layout, from, to))
}

pub fn App.choose_run(edit self, row: Size) {
  if edit @mode is :choosing(gap) { gap.choose(row) }
}

pub fn App.lay_run(edit self) {
  claim old @mode is :choosing(gap)
    and connects_either_way(
      @editor.layout.survey.value, gap.layout.plan.pieces.size, gap.from, gap.to,
    )

  :choosing(gap) = @mode else panic("a run is being chosen")
  gap.close(edit @editor)
  @notice = "The gap is closed."
  @mode = :laying
}

pub fn App.edit_part(edit self) {
  id = @chosen_part()
  @mode = :editing_part(PartForm.of(id, @editor.layout.plan.part(id)))
}

pub fn App.remove_part(edit self) {
  id = @chosen_part()
  @editor.change((edit plan) => plan.remove_part(id))
  @entry = 0
}

// Applies the form that's open and closes it. It stays open if that fails.
pub fn App.submit_form(edit self) fails Invalid | Mismatch | Refusal {
  match @mode {
    :editing_part(form) => {
      part = form.part()
      if form.id is some(id) {
        @editor.change((edit plan) => plan.change_part(id, part))
      } else {
        @editor.change((edit plan) => _ = plan.add_part(part))
        @row = @editor.layout.plan.parts.size - 1
      }

      @entry = 0
    }
    :editing_settings(entries) => {
      settings = entries.settings()
      @editor.change((edit plan) => plan.settings = settings)
    }
    else => panic("no form is open")
  }

  @mode = :laying
}
