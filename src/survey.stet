// What follows from a plan: its joints, its connected runs, and the pieces that are in trouble.
import ./clearance { Bed, Clearance, Limits, lies_at }
import ./geometry { Bounds, Pose }
import ./joints { End, EndId, Joints, joints_only_grow, within_slack }
import ./plan { Piece, Plan, Settings }
import ./shapes { Shape }
import ./slabs { Slab, cross_too_low }
import ./units { micrometer }

// Each piece that's snapped on rounds its place by a nanometer or so. This is half of the hundredth
// of a millimeter that the screen shows, so it takes thousands of pieces to be wrong either way.
const edge_allowance = 5 * micrometer

pub type Survey {
  pub readonly settings: Settings,
  pub readonly joints: Joints,
  pub readonly clearance: Clearance,
  // For each piece, where its end 0 is among the joints' ends.
  first_ends: List<Size> = [],
  // For each piece, whether it hangs over the table's edge.
  overhangs: List<Bool> = [],
}
  // Joints and crossings are judged by the slack and the headroom that the modeler chose.
  claim @joints.slack == @settings.slack
  claim @clearance.limits == Limits { headroom: @settings.headroom, slack: @settings.slack }
  // Every kind of piece has the track width that the modeler chose.
  claim every bed in @clearance.beds { bed.width == @settings.track_width }
  claim @first_ends.size == @overhangs.size == @clearance.beds.size
  claim every piece, first in @first_ends { first == count_ends(@clearance.beds, piece) }
  claim @joints.ends.size == count_ends(@clearance.beds, @clearance.beds.size)
  // Every end of every piece is among the joints' ends, where `partner` looks for it.
  claim every piece, bed in @clearance.beds, number, pose in bed.ends {
    @joints.ends.get(@first_ends[piece] + number) == End { id: EndId { piece, number }, pose }
  }
  // The joints have no other ends.
  claim every at, end in @joints.ends {
    has_end(@clearance.beds, end.id) and @first_ends[end.id.piece] + end.id.number == at
  }
  // The joints at which pieces may overlap are real ones.
  claim every piece, joints in @clearance.joints, joint in joints {
    joint.own.piece == piece
      and has_end(@clearance.beds, joint.own)
      and @joints.partners[@first_ends[piece] + joint.own.number] is some(other)
      and @joints.ends[other].id == joint.partner
  }

spec fn has_end(beds: [Frozen<Bed>], end: EndId) -> Bool {
  end.piece < beds.size and end.number < beds[end.piece].ends.size
}

// The number of ends that the first few pieces have.
spec fn count_ends(beds: [Frozen<Bed>], pieces: Int) -> Int {
  require pieces <= beds.size

  if pieces <= 0 { 0 } else { count_ends(beds, pieces - 1) + beds[pieces - 1].ends.size }
}

// The survey has a bed for each of these pieces of the plan's box, and goes by the plan's settings.
pub spec fn surveys(survey: Survey, plan: Plan, pieces: [Piece]) -> Bool {
  beds = survey.clearance.beds

  survey.settings == plan.settings and beds.size == pieces.size and every at, piece in pieces {
    plan.parts.get(piece.part)?.shape == beds[at].shape and piece.origin == beds[at].origin
  }
}

pub spec fn is_survey_of(survey: Survey, plan: Plan) -> Bool { surveys(survey, plan, plan.pieces) }

// The end that this one is joined to. An end that the survey doesn't have is joined to nothing.
pub spec fn partner_of(survey: Survey, end: EndId) -> EndId? {
  claim if result is some(other) {
    has_end(survey.clearance.beds, end) and has_end(survey.clearance.beds, other)
  }

  if not has_end(survey.clearance.beds, end) { return none }
  other = try (try survey.joints.partners.get(survey.first_ends[end.piece] + end.number))
  survey.joints.ends[other].id
}

// Where the plan itself has this end, if it has it at all.
spec fn place_of(plan: Plan, end: EndId) -> Pose? {
  piece = try plan.pieces.get(end.piece)
  (try plan.parts.get(piece.part)).shape.ends(piece.origin).get(end.number)
}

// The rule for joints, for any two ends of a plan's pieces.
pub proof fn joints_keep_the_slack(survey: Survey, plan: Plan, a: EndId, b: EndId) {
  require is_survey_of(survey, plan)

  // Ends join in pairs, and only when they agree within the slack that the modeler chose.
  claim if partner_of(survey, a) == b {
    partner_of(survey, b) == a
      and a.piece != b.piece
      and place_of(plan, a) is some(here)
      and place_of(plan, b) is some(there)
      and within_slack(here, there, plan.settings.slack)
  }

  // Ends of different pieces that agree are never both left open.
  claim if a.piece != b.piece
      and place_of(plan, a) is some(here)
      and place_of(plan, b) is some(there)
      and within_slack(here, there, plan.settings.slack) {
    partner_of(survey, a) is not none or partner_of(survey, b) is not none
  }
}

pub spec fn keeps_joints(before: Survey, after: Survey) -> Bool {
  every end: EndId {
    if partner_of(before, end) is some(partner) { partner_of(after, end) == partner }
  }
}

// The second survey has the same settings, and starts with the same pieces.
pub spec fn starts_alike(before: Survey, after: Survey) -> Bool {
  (beds, more) = (before.clearance.beds, after.clearance.beds)

  before.settings == after.settings and beds.size <= more.size and every at, bed in beds {
    bed.shape == more[at].shape and bed.origin == more[at].origin
  }
}

// Surveying the same pieces again finds the same joints, whatever has been laid after them.
pub proof fn joints_are_found_again(before: Survey, after: Survey) {
  require starts_alike(before, after)
  claim keeps_joints(before, after)
  claim every end: EndId {
    if partner_of(after, end) is some(partner)
        and max(end.piece, partner.piece) < before.clearance.beds.size {
      partner_of(before, end) == partner
    }
  }

  prove every piece in 0..=before.clearance.beds.size {
    count_ends(before.clearance.beds, piece) == count_ends(after.clearance.beds, piece)
  }

  prove before.joints.ends.size <= after.joints.ends.size
  prove every at, end in before.joints.ends { after.joints.ends[at] == end }

  joints_only_grow(before.joints, after.joints)
}

pub fn Survey.of(plan: Plan) -> Survey {
  claim is_survey_of(result, plan)

  settings = plan.settings
  var survey = Survey {
    settings,
    joints: Joints.new(settings.slack),
    clearance: Clearance.new(Limits { headroom: settings.headroom, slack: settings.slack }),
  }

  for piece in plan.pieces { survey.add(plan.part(piece.part).shape, piece.origin) }
  survey
}

// Surveys one more piece, which gets the next number.
pub fn Survey.add(edit self, shape: Shape, origin: Pose) {
  claim @settings == old @settings and @clearance.beds.size == old @clearance.beds.size + 1
  claim (old @clearance.beds).is_prefix_of(@clearance.beds)
  claim @clearance.beds.last() is some(added) and added.shape == shape and added.origin == origin
  claim keeps_joints(old self, self)

  piece = @first_ends.size
  bed = Bed.new(shape, origin, @settings.track_width)
  @overhangs.push(not @settings.tabletop().grown(edge_allowance).contains(bed.footprint()))
  @first_ends.push(@joints.ends.size)
  @joints.add_piece(piece, bed.ends)
  @clearance.add(bed, @joints.since(@first_ends[piece]))
}

pub fn Survey.piece_count(self) -> Size { @first_ends.size }

pub fn Survey.bed(self, piece: Size) -> read Bed { @clearance.beds[piece].value }

pub fn Survey.pose(self, end: EndId) -> Pose { @bed(end.piece).ends[end.number] }

// Returns the end that this one is joined to.
pub fn Survey.partner(self, end: EndId) -> EndId? {
  // Otherwise it would answer for an end of the next piece.
  require end.number < @bed(end.piece).ends.size
  claim has_end(@clearance.beds, end) and result == partner_of(self, end)

  @joints.ends[try @joints.partners[@first_ends[end.piece] + end.number]].id
}

pub fn Survey.is_open(self, end: EndId) -> Bool { @partner(end) is none }

// Returns each open end, and the earlier of the two ends at each joint.
pub fn Survey.ends_and_joints(self) -> List<End> {
  @joints.ends.filter(end => not (@partner(end.id) is some(other) and other.piece < end.id.piece))
}

pub fn Survey.ends_of(self, piece: Size) -> List<EndId> {
  claim piece < @clearance.beds.size and result.size == @clearance.beds[piece].ends.size
  claim every number, end in result { end == EndId { piece, number } }

  List.filled_by(@bed(piece).ends.size, number => EndId { piece, number })
}

// Returns them in the order that they were laid.
pub fn Survey.open_ends(self) -> List<EndId> {
  claim every end: EndId {
    result.has(end) == (has_end(@clearance.beds, end) and partner_of(self, end) is none)
  }

  var open = List<EndId>()
  for at, end in @joints.ends {
    invariant every id: EndId {
      open.has(id)
        == (has_end(@clearance.beds, id)
          and @first_ends[id.piece] + id.number < at
          and partner_of(self, id) is none)
    }

    if @joints.partners[at] is none { open.push(end.id) }
  }

  open
}

// No joint leads out of this set of pieces.
pub spec fn is_whole(survey: Survey, pieces: Set<Size>) -> Bool {
  every end: EndId {
    if pieces.has(end.piece) and partner_of(survey, end) is some(other) { pieces.has(other.piece) }
  }
}

// The piece's connected run is the smallest whole set that has it.
pub spec fn is_run_of(survey: Survey, piece: Size, run: Set<Size>) -> Bool {
  run.has(piece) and is_whole(survey, run) and is_reached(survey, piece, run)
}

// Each of these pieces is connected to the first, since no whole set has one without the other.
spec fn is_reached(survey: Survey, first: Size, pieces: Set<Size>) -> Bool {
  every whole: Set<Size> {
    if whole.has(first) and is_whole(survey, whole) {
      every piece in pieces { whole.has(piece) }
    }
  }
}

// Returns this piece and all that are joined to it, directly or through others.
pub fn Survey.run_of(self, piece: Size) -> Set<Size> {
  claim is_run_of(self, piece, result)

  var run = Set.of([piece]), waiting: List<Size> = [piece]
  while waiting.pop() is some(current) {
    invariant run.has(piece) and is_reached(self, piece, run)
    invariant every next in waiting { run.has(next) }
    invariant every end: EndId {
      if run.has(end.piece) and partner_of(self, end) is some(other) {
        run.has(other.piece) or waiting.has(end.piece)
      }
    }

    for number, end in @ends_of(current) {
      invariant run.has(piece) and run.has(current) and is_reached(self, piece, run)
      invariant every next in waiting { run.has(next) }
      invariant every own: EndId {
        if run.has(own.piece) and partner_of(self, own) is some(other) {
          run.has(other.piece)
            or waiting.has(own.piece)
            or (own.piece == current and own.number >= number)
        }
      }

      if @partner(end) is some(next) and not run.has(next.piece) {
        run.add(next.piece)
        waiting.push(next.piece)
      }
    }
  }

  run
}

// This slab of a piece crosses another piece with less than the headroom that the modeler chose,
// and not at a joint between those two.
spec fn crosses_too_low(survey: Survey, piece: Size, slab: Slab, other: Size) -> Bool {
  require piece < survey.clearance.beds.size, other < survey.clearance.beds.size

  (beds, settings) = (survey.clearance.beds, survey.settings)
  any crossed in beds[other].slabs {
    cross_too_low(slab, crossed, settings.headroom) and not any own: EndId {
      own.piece == piece
        and partner_of(survey, own) is some(partner)
        and partner.piece == other
        and lies_at(beds[piece].value, slab, own.number, settings.slack)
        and lies_at(beds[other].value, crossed, partner.number, settings.slack)
    }
  }
}

proof fn crossings_are_marked(survey: Survey, later: Size, earlier: Size, slab: Slab) {
  require earlier < later < survey.clearance.beds.size, survey.clearance.beds[later].slabs.has(slab)
  require crosses_too_low(survey, later, slab, earlier)
  claim survey.clearance.marks[later].has(slab)

  prove every joint in survey.clearance.joints[later] {
    joint.own.piece == later and partner_of(survey, joint.own) == joint.partner
  }
}

// Returns whether the piece runs into one that was laid before it, or crosses it too low.
pub fn Survey.lacks_headroom(self, piece: Size) -> Bool {
  require piece < @piece_count()
  claim every earlier in 0..piece, slab in @clearance.beds[piece].slabs {
    if crosses_too_low(self, piece, slab, earlier) { result }
  } by {
    crossings_are_marked(self, piece, earlier, slab)
  }

  not @clearance.marks[piece].is_empty()
}

// Returns every slab that has to be marked for too little headroom.
pub fn Survey.marked_slabs(self) -> List<Slab> {
  claim every slab: Slab {
    result.has(slab) == any marks in @clearance.marks { marks.has(slab) }
  }

  // Tracks that cross without enough headroom are always marked.
  claim every later, bed in @clearance.beds, earlier in 0..later, slab in bed.slabs {
    if crosses_too_low(self, later, slab, earlier) { result.has(slab) }
  } by {
    crossings_are_marked(self, later, earlier, slab)
  }

  @clearance.marks.flat_map(slabs => copy slabs)
}

// Returns a rectangle around the table and all of the track.
pub fn Survey.extent(self) -> Bounds {
  var extent = @settings.tabletop()
  for bed in @clearance.beds { extent = extent.union(bed.bounds) }
  extent
}

// Returns whether any of the piece hangs over the table's edge, or sinks below its top.
pub fn Survey.is_off_table(self, piece: Size) -> Bool {
  @overhangs[piece] or @bed(piece).ends.any(end => end.point.z < 0)
}

pub fn Survey.is_troubled(self, piece: Size) -> Bool {
  @lacks_headroom(piece) or @is_off_table(piece)
}

pub fn Survey.count_pieces(self, test: fn(Size) -> Bool) -> Int {
  var count = 0
  for piece in 0..@piece_count() {
    if test(piece) { count += 1 }
  }

  count
}
