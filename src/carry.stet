// A connected run that has been picked up. The editor's plan doesn't change until it's put down, so
// the run can pass over other track without joining it.
import ./editor { Direction, Editor, Mistake }
import ./geometry { Point, Pose, heading_of }
import ./joints { EndId }
import ./layout { Layout }
import ./mirror { Image, is_image_of }
import ./plan { PartId, Piece, Plan, is_moved }
import ./survey { Survey, is_run_of, joints_are_found_again, partner_of }

// Each position is worked out from `image`, so that rounding doesn't build up from key to key.
pub type Carry {
  pub readonly run: Set<Size>,
  pub readonly now: Layout,
  before: Layout,
  // The plan of `before`, with the run mirrored or not.
  image: Image,
  // The end of the run that `dock` puts on another, as it's numbered in `before`.
  handle: EndId,
  // The middle of the run, which it turns around: where that is in `image`, and where it is now.
  home: Pose,
  grip: Pose,
  // The end that the handle is on, if the last move was to dock.
  docked_at: EndId? = none,
}
  // Whatever keys are pressed, all of the run has been mirrored and moved as one, and nothing else
  // has changed.
  claim is_image_of(@image, @before.plan.value, @run)
  claim @run.has(@handle.piece) and @handle.piece < @before.plan.pieces.size
  claim @now.plan.pieces == @image.plan.pieces
    or is_moved(@image.plan.pieces, @now.plan.pieces, @run, @home, @grip)
  claim identical(@now.plan.parts, @before.plan.parts)
    and @now.plan.settings == @before.plan.settings
  claim every method {
    identical(@run, old @run) and identical(@before, old @before)
  }
  // A step that's refused changes nothing.
  claim every method {
    if fails { identical(self, old self) }
  }

// Picks up the run that the cursor is on.
pub fn Carry.of_run(editor: Editor) -> Carry {
  claim succeeds == (editor.cursor is not none)
  claim if succeeds and editor.cursor is some(end) {
    identical(result.before, editor.layout)
      and is_run_of(editor.layout.survey.value, end.piece, result.run)
  }

  handle = editor.cursor else fail Mistake.no_track
  Carry.new(editor.layout, editor.layout.survey.run_of(handle.piece), handle)
}

// Takes a piece out of the box, and holds it over the middle of the table.
pub fn Carry.of_new_piece(editor: Editor, part: PartId, entry: Size) -> Carry {
  // The new piece is all that's carried.
  claim if succeeds {
    (laid, pieces) = (editor.layout.plan.pieces, result.before.plan.pieces)
    laid.is_prefix_of(pieces)
      and pieces.size == laid.size + 1
      and every piece: Size { result.run.has(piece) == (piece == laid.size) }
  }

  var plan = copy editor.layout.plan.value
  middle = Pose { point: plan.settings.tabletop().center() }
  plan.lay([Piece.at(part, plan.part(part).shape.origin_against(entry, middle))])

  piece = editor.layout.plan.pieces.size
  Carry.new(Layout.of(plan), Set.of([piece]), EndId { piece, number: entry })
}

fn Carry.new(before: Layout, take run: Set<Size>, handle: EndId) -> Carry {
  proved require run.has(handle.piece)

  var bounds = before.survey.bed(handle.piece).bounds
  for piece in run { bounds = bounds.union(before.survey.bed(piece).bounds) }
  home = Pose { point: bounds.center() }
  Carry { run, now: before, before, image: Image.unmirrored(before.plan), handle, home, grip: home }
}

// Returns where the run is held.
pub fn Carry.held_pose(self) -> Pose { @now.survey.pose(@image.end_for(@handle)) }

pub fn Carry.joins_other_track(self) -> Bool { @now.survey.run_of(@handle.piece).size > @run.size }

// Returns where one of the run's ends would be, if the image were moved like this.
fn pose_after(image: Image, end: EndId, from: Pose, to: Pose) -> Pose {
  piece = image.plan.pieces[end.piece]
  image.plan.part(piece.part).shape.ends(piece.origin.moved(from, to))[image.end_for(end).number]
}

fn Carry.move_to(edit self, grip: Pose) {
  claim if succeeds {
    is_moved(@image.plan.pieces, @now.plan.pieces, @run, @home, grip)
  }

  @now = Layout.moved(@image.plan.value, @run, @home, grip)
  @grip = grip
  @docked_at = none
}

pub fn Carry.shift(edit self, offset: Point) {
  @move_to(Pose { ..@grip, point: @grip.point.plus(offset) })
}

// Turns the run counterclockwise.
pub fn Carry.turn(edit self, angle: Int) {
  @move_to(Pose { ..@grip, heading: heading_of(@grip.heading + angle) })
}

// Mirrors the run in the line through its handle. If it's docked, it stays so.
pub fn Carry.mirror(edit self) {
  claim if succeeds {
    @image.is_mirrored() != (old @image).is_mirrored()
      and (@handle, @docked_at) == (old @handle, old @docked_at)
  } else {
    identical(self, old self)
  }

  image = if @image.is_mirrored() {
    Image.unmirrored(@before.plan)
  } else {
    Image.mirrored(@before.plan.value, @run)
  }

  // The image is turned first, and then slid. Sliding rounds nothing, so the handle ends up exactly
  // where it was, and mirroring again gives back exactly the same run.
  (home, held) = (@home.mirrored(), @held_pose())
  turn = held.heading - pose_after(image, @handle, home, home).heading
  turned = Pose { ..home, heading: heading_of(home.heading + turn) }
  slide = held.point.minus(pose_after(image, @handle, home, turned).point)
  grip = Pose { ..turned, point: turned.point.plus(slide) }

  @now = Layout.moved(image.plan.value, @run, home, grip)
  (@image, @home, @grip) = (image, home, grip)
}

// Returns the end that this one stays joined to while the run is in the air. A new piece may have
// appeared on an open end, and that joint doesn't count.
fn Carry.lasting_partner(self, end: EndId) -> EndId? {
  partner = try @before.survey.partner(end)
  if @run.has(partner.piece) == @run.has(end.piece) { partner } else { none }
}

// Returns the open ends of the run itself, or else those of the other track.
fn Carry.free_ends(self, is_own: Bool) -> List<EndId> {
  claim every end in result {
    end.piece < @before.plan.pieces.size and @run.has(end.piece) == is_own
  }

  ends = @before.survey.joints.ends.map(end => end.id)
  ends.filter(end => @run.has(end.piece) == is_own and @lasting_partner(end) is none)
}

// Moves the run so that its handle meets the next open end of the other track. A run that's held by
// a joint is held by an open end from then on.
pub fn Carry.dock(edit self, direction: Direction) {
  handle = if @free_ends(is_own: true).has(@handle) { @handle } else { @next_handle() }
  target = direction.next_in(@free_ends(is_own: false), @docked_at) else fail Mistake.no_other_end
  @dock_at(handle, target)
}

fn Carry.dock_at(edit self, handle: EndId, target: EndId) {
  proved require @run.has(handle.piece) and handle.piece < @before.plan.pieces.size

  held = pose_after(@image, handle, @home, @home)
  @move_to(@home.moved(held, @before.survey.pose(target).reversed()))
  (@handle, @docked_at) = (handle, target)
}

fn Carry.next_handle(self) -> EndId {
  Direction.forward.next_in(@free_ends(is_own: true), @handle) else fail Mistake.no_open_end
}

// Holds the run by its next open end. If it's docked, that end takes the place of the last.
pub fn Carry.change_handle(edit self) {
  handle = @next_handle()
  if @docked_at is some(target) { @dock_at(handle, target) } else { @handle = handle }
}

// Each joint is still there, between the same two ends or their mirror images.
spec fn carries_joints(before: Survey, after: Survey, image: Image) -> Bool {
  every end: EndId {
    if partner_of(before, end) is some(partner) {
      partner_of(after, image.end_for(end)) == image.end_for(partner)
    }
  }
}

fn Carry.has_joints_of(self, earlier: Survey) -> Bool {
  claim result == carries_joints(earlier, @now.survey.value, @image)

  for end in earlier.joints.ends {
    partner = earlier.partner(end.id) else continue
    if @now.survey.partner(@image.end_for(end.id)) != @image.end_for(partner) { return false }
  }

  true
}

// Commits the move. It's refused if an open end would take the place of one that's joined.
pub fn Carry.put_down(self, edit editor: Editor) {
  // No joint is ever pulled apart, in the run or outside it, and no other move is refused.
  claim if succeeds {
    carries_joints((old editor).layout.survey.value, editor.layout.survey.value, @image)
  }

  claim succeeds == carries_joints((old editor).layout.survey.value, @now.survey.value, @image)
  claim if succeeds {
    identical(editor.layout.plan, @now.plan)
  } else {
    identical(editor, old editor)
  }

  if not @has_joints_of(editor.layout.survey.value) { fail Mistake.splits_joint }

  // The cursor goes where the modeler can carry on building.
  ends = @before.survey.joints.ends.map(end => end.id)
  open_ends = ends.filter(end => @run.has(end.piece) and @now.survey.is_open(@image.end_for(end)))
  cursor = open_ends.first_where(end => end == editor.cursor) else open_ends.last() else @handle
  editor.commit(@now.plan.value, @image.end_for(cursor))
  proof joints_are_found_again(@now.survey.value, editor.layout.survey.value)
}
