// A layout that's being worked on, with a cursor and a history.
import ./geometry { Point, Pose }
import ./joints { EndId }
import ./layout { Layout }
import ./plan { PartId, Piece, Plan }
import ./survey { Survey }

// A version keeps no survey, since that's much larger than its plan.
data Version { plan: Frozen<Plan>, cursor: EndId? }

// The cursor is on an end of a piece, or is none if the table is empty.
pub type Editor {
  pub readonly layout: Layout,
  pub readonly cursor: EndId?,
  // This goes up whenever the plan changes.
  pub readonly revision: Int = 0,
  past: List<Version> = [],
  future: List<Version> = [],
}
  // Saving goes by the revision, so a change that didn't raise it would be lost.
  claim every method {
    @revision > old @revision
      or (@revision == old @revision and identical(@layout.plan, old @layout.plan))
  }
  // A step that's refused changes nothing.
  claim every method {
    if fails { identical(self, old self) }
  }

// Every version that undo and redo can reach, from the oldest. The one that's on the table is at
// `past.size`.
spec fn history(editor: Editor) -> [Version] {
  editor.past + [editor.version()] + editor.future.reversed()
}

pub table Mistake | message: Str {
  empty_box       | "The box is empty. Press a to add a part."
  no_track        | "There's no track on the table yet."
  end_is_joined   | "That end is joined. Tab goes to an open one."
  no_open_end     | "There's no open end."
  one_open_end    | "A gap needs two open ends."
  no_other_end    | "No other track has an open end."
  splits_joint    | "It can't go there, on top of a joint."
  no_trouble      | "All of the track has headroom, and is on the table."
  nothing_to_undo | "There's nothing to undo."
  nothing_to_redo | "There's nothing to redo."
}

pub fn Editor.new(take plan: Plan) -> Editor {
  layout = Layout.of(plan)
  cursor = layout.survey.open_ends().last() else layout.survey.joints.ends.last()?.id
  Editor { layout, cursor }
}

// Makes a change that can be undone.
pub fn Editor.commit(edit self, take plan: Plan, cursor: EndId?) {
  claim identical(@layout.plan.value, old plan) and @cursor == cursor

  // It comes after the version that was on the table, in place of any that were undone.
  claim identical(@past, history(old self)[..=old @past.size]) and @future.is_empty()

  @past.push(@version())
  @future.clear()
  @restore(Version { plan: Frozen.of(plan), cursor })
}

// Commits a change that keeps the cursor where it is. If `apply` fails, nothing changes.
pub fn Editor.change<E>(edit self, apply: fn(edit Plan) fails E) {
  var plan = copy @layout.plan.value
  apply(edit plan)
  @commit(plan, @cursor)
}

pub fn Editor.undo(edit self) {
  // It goes back one version, if there is one, and keeps all of them in order.
  claim succeeds == (old @past.size > 0)
  claim @past.size == max(old @past.size - 1, 0) and identical(history(self), history(old self))

  version = @past.pop() else fail Mistake.nothing_to_undo
  @future.push(@version())
  @restore(version)
}

pub fn Editor.redo(edit self) {
  // It goes on one version, if there is one, and keeps all of them in order.
  claim succeeds == (old @future.size > 0)
  claim @future.size == max(old @future.size - 1, 0) and identical(history(self), history(old self))

  version = @future.pop() else fail Mistake.nothing_to_redo
  @past.push(@version())
  @restore(version)
}

fn Editor.version(self) -> Version { Version { plan: @layout.plan, cursor: @cursor } }

fn Editor.restore(edit self, version: Version) {
  @layout = Layout.of_frozen(version.plan)
  @cursor = version.cursor
  @revision += 1
}

// Returns the open end that the next piece goes on. On an empty table that's a place near the
// front, with room for curves to the left.
pub fn Editor.building_end(self) -> Pose? {
  end = @cursor else {
    settings = @layout.plan.settings
    return Pose { point: Point { x: settings.table_width / 2, y: settings.table_depth / 8 } }
  }

  if @layout.survey.is_open(end) { @layout.survey.pose(end) } else { none }
}

// Snaps a piece on at the cursor by its end `entry`, and moves the cursor on to its far end.
pub fn Editor.snap(edit self, part: PartId, entry: Size) {
  open_end = @building_end() else fail Mistake.end_is_joined
  var plan = copy @layout.plan.value
  shape = @layout.plan.part(part).shape
  plan.lay([Piece.at(part, shape.origin_against(entry, open_end))])
  @commit(plan, EndId { piece: @layout.plan.pieces.size, number: shape.far_end(entry) })
}

// Puts the piece at the cursor back in the box. The cursor goes back to an end that it was on.
pub fn Editor.take_up(edit self) {
  spec before = old @layout.plan
  claim succeeds == (old @cursor is not none)
  claim if old @cursor is some(end) {
    end.piece < before.pieces.size and @layout.plan.pieces == before.pieces.without(end.piece)
  } else {
    @layout.plan.pieces == before.pieces
  }

  claim identical(@layout.plan.parts, before.parts) and @layout.plan.settings == before.settings

  end = @cursor else fail Mistake.no_track
  survey = @layout.survey
  neighbors = survey.ends_of(end.piece).filter_map(own => survey.partner(own))
  next = neighbors.first_where(other => other != survey.partner(end))
    else neighbors.first()
    else survey.joints.ends.last_where(other => other.id.piece != end.piece)?.id

  var plan = copy @layout.plan.value
  plan.take_up(end.piece)
  @commit(plan, next.map(id => if id.piece > end.piece {
    EndId { ..id, piece: id.piece - 1 }
  } else {
    id
  }))
}

pub table Direction | step: Int {
  forward           | 1
  backward          | -1
}

// Returns the end that comes next, going around after the last. If `current` isn't one of them, it
// returns the first.
pub fn Direction.next_in(self, ends: [EndId], current: EndId?) -> EndId? {
  at = ends.find_where(end => end == current) else return ends.first()
  ends[(at + @step).floor_mod(ends.size)]
}

// Moves the cursor to the next end that passes the test, and goes around after the last. Returns
// false if there's none.
fn Editor.seek(edit self, direction: Direction, test: fn(Survey, EndId) -> Bool) -> Bool {
  ends = @layout.survey.joints.ends
  start = ends.find_where(end => end.id == @cursor) else return false
  for distance in 1..=ends.size {
    end = ends[(start + direction.step * distance).floor_mod(ends.size)].id
    if test(@layout.survey.value, end) {
      @cursor = end
      return true
    }
  }

  false
}

pub fn Editor.go_to_open_end(edit self, direction: Direction) {
  if not @seek(direction, (survey, end) => survey.is_open(end)) { fail Mistake.no_open_end }
}

// Goes to the next piece that lacks headroom or is off the table.
pub fn Editor.go_to_trouble(edit self) {
  is_found = @seek(:forward, (survey, end) => end.number == 1 and survey.is_troubled(end.piece))
  if not is_found { fail Mistake.no_trouble }
}

// Goes by the order that the pieces were laid in.
pub fn Editor.go_to_piece(edit self, direction: Direction) {
  end = @cursor else fail Mistake.no_track
  piece = (end.piece + direction.step).floor_mod(@layout.plan.pieces.size)
  open_end = @layout.survey.ends_of(piece).last_where(own => @layout.survey.is_open(own))
  @cursor = open_end else EndId { piece, number: 1 }
}
