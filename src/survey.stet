// What follows from a plan: its joints, its connected runs, and the pieces that are in trouble.
import ./clearance { Bed, Clearance, Limits }
import ./geometry { Bounds, Pose }
import ./joints { End, EndId, Joints }
import ./plan { Plan, Settings }
import ./shapes { Shape }
import ./slabs { Slab }

pub type Survey {
  pub readonly settings: Settings,
  pub readonly joints: Joints,
  pub readonly clearance: Clearance,
  // For each piece, where its end 0 is among the joints' ends.
  first_ends: List<Size> = [],
}
  // Joints and crossings are judged by the slack and the headroom that the modeler chose.
  claim @joints.slack == @settings.slack
  claim @clearance.limits == Limits { headroom: @settings.headroom, slack: @settings.slack }

pub fn Survey.of(plan: Plan) -> Survey {
  claim result.settings == plan.settings and result.clearance.beds.size == plan.pieces.size

  settings = plan.settings
  var survey = Survey {
    settings,
    joints: Joints.new(settings.slack),
    clearance: Clearance.new(Limits { headroom: settings.headroom, slack: settings.slack }),
  }

  for piece in plan.pieces { survey.add(plan.part(piece.part).shape, piece.origin) }
  survey
}

// Surveys one more piece, which gets the next number.
pub fn Survey.add(edit self, shape: Shape, origin: Pose) {
  claim @settings == old @settings and @clearance.beds.size == old @clearance.beds.size + 1

  piece = @first_ends.size
  bed = Bed.new(shape, origin, @settings.track_width)
  @first_ends.push(@joints.ends.size)
  for number, pose in bed.ends { @joints.add(End { id: EndId { piece, number }, pose }) }
  @clearance.add(bed)
}

pub fn Survey.piece_count(self) -> Size { @first_ends.size }

pub fn Survey.bed(self, piece: Size) -> read Bed { @clearance.beds[piece].value }

pub fn Survey.pose(self, end: EndId) -> Pose { @bed(end.piece).ends[end.number] }

// Returns the end that this one is joined to.
pub fn Survey.partner(self, end: EndId) -> EndId? {
  @joints.ends[try @joints.partners[@first_ends[end.piece] + end.number]].id
}

pub fn Survey.is_open(self, end: EndId) -> Bool { @partner(end) is none }

pub fn Survey.ends_of(self, piece: Size) -> List<EndId> {
  List.filled_by(@bed(piece).ends.size, number => EndId { piece, number })
}

// Returns them in the order that they were laid.
pub fn Survey.open_ends(self) -> List<EndId> {
  @joints.ends.map(end => end.id).filter(end => @is_open(end))
}

// Returns this piece and all that are joined to it, directly or through others.
pub fn Survey.run_of(self, piece: Size) -> Set<Size> {
  var run = Set.of([piece]), waiting: List<Size> = [piece]
  while waiting.pop() is some(current) {
    for end in @ends_of(current) {
      if @partner(end) is some(next) and not run.has(next.piece) {
        run.add(next.piece)
        waiting.push(next.piece)
      }
    }
  }

  run
}

// Returns whether the piece runs into one that was laid before it, or crosses it too low.
pub fn Survey.lacks_headroom(self, piece: Size) -> Bool { not @clearance.marks[piece].is_empty() }

// Returns every stretch of track that has to be marked for too little headroom.
pub fn Survey.marked_slabs(self) -> List<Slab> { @clearance.marks.flat_map(slabs => copy slabs) }

// Returns a rectangle around the table and all of the track.
pub fn Survey.extent(self) -> Bounds {
  var extent = @settings.tabletop()
  for bed in @clearance.beds { extent = extent.union(bed.bounds) }
  extent
}

// Returns whether any of the piece hangs over the table's edge, or sinks below its top.
pub fn Survey.is_off_table(self, piece: Size) -> Bool {
  bed = @bed(piece)
  not @settings.tabletop().contains(bed.bounds) or bed.ends.any(end => end.point.z < 0)
}

pub fn Survey.is_troubled(self, piece: Size) -> Bool {
  @lacks_headroom(piece) or @is_off_table(piece)
}

pub fn Survey.count_pieces(self, test: fn(Size) -> Bool) -> Int {
  var count = 0
  for piece in 0..@piece_count() {
    if test(piece) { count += 1 }
  }

  count
}
