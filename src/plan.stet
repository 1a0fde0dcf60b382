// All that the modeler has entered: the table, the box, and the pieces that are laid.
import json { Json }
import ./geometry { Bounds, Pose }
import ./joints { Slack }
import ./shapes { Length, Shape }
import ./units { meter, millimeter }

// These are far beyond any real railway, and keep the arithmetic in range.
pub const max_table_side = 100 * meter
pub const max_count = 9999
const max_distance = 1000 * meter

pub const min_table_side = 10 * millimeter

pub type TableSide = Int where min_table_side <= it <= max_table_side
pub type Count = Int where 0 <= it <= max_count

pub type Origin = Pose
  where -max_distance <= it.point.x <= max_distance
    and -max_distance <= it.point.y <= max_distance
    and -max_distance <= it.point.z <= max_distance

// The defaults suit H0 scale.
pub data Settings {
  table_width: TableSide = 2400 * millimeter,
  table_depth: TableSide = 1200 * millimeter,
  track_width: Length = 16_500_000,
  headroom: Length = 60 * millimeter,
  slack: Slack = Slack {},
}

pub fn Settings.tabletop(self) -> Bounds {
  Bounds { left: 0, right: @table_width, near: 0, far: @table_depth }
}

pub type PartId = Int

// One kind of piece in the box. `owned` includes those that are laid, and `name` may be empty.
pub data Part { shape: Shape, owned: Count, name: Text = "" }

pub fn Part.title(self) -> Text {
  if @name.is_empty() { @shape.label() } else { "{@name} {@shape.label()}" }
}

// A piece on the table.
pub data Piece { part: PartId, origin: Origin }

pub table Refusal | message: Str {
  none_left       | "There aren't enough of those left in the box."
  fewer_than_laid | "More than that are on the table. Take some up first."
  part_in_use     | "Some of those are on the table. Take them up first."
  too_far         | "That's more than a kilometer from the table."
}

pub fn Piece.at(part: PartId, origin: Pose) -> Piece {
  Piece { part, origin: Origin.of(origin) else fail Refusal.too_far }
}

pub type Plan {
  pub settings: Settings = Settings {},
  pub readonly parts: Map<PartId, Part> = Map(),
  pub readonly pieces: List<Piece> = [],
}
  // Every piece on the table came from the box.
  claim every piece in @pieces { @parts.has(piece.part) }
  // allow(slow-guard): a box has dozens of parts, so counting each one's pieces is quick.
  claim every id, part in @parts { @pieces.count(piece => piece.part == id) <= part.owned }

// A file that breaks those claims is refused as it's read.
pub Plan is Json { is_saved = true }

pub fn Plan.new() -> Plan { Plan {} }

pub fn Plan.part(self, id: PartId) -> read Part { @parts.get(id) else panic("it's in the box") }

pub fn Plan.laid(self, id: PartId) -> Size { @pieces.count(piece => piece.part == id) }

pub fn Plan.spare(self, id: PartId) -> Int { @part(id).owned - @laid(id) }

// The box has all of these, on top of what's already laid.
pub spec fn has_spares(plan: Plan, wanted: [Piece]) -> Bool {
  every piece in wanted {
    plan.parts.get(piece.part) is some(part)
      and plan.pieces.count(laid => laid.part == piece.part)
          + wanted.count(other => other.part == piece.part)
        <= part.owned
  }
}

pub fn Plan.can_supply(self, wanted: [Piece]) -> Bool {
  claim result == has_spares(self, wanted)

  wanted.all(
    piece => @parts.has(piece.part)
      and wanted.count(other => other.part == piece.part) <= @spare(piece.part)
  )
}

// Lays all of the pieces, or none of them.
pub fn Plan.lay(edit self, added: [Piece]) {
  claim succeeds == has_spares(old self, added)
  claim @pieces == if succeeds { old @pieces + added } else { old @pieces }
  claim identical(@parts, old @parts) and @settings == old @settings

  if not @can_supply(added) { fail Refusal.none_left }
  @pieces.extend(added)
}

// Puts a piece back in the box.
pub fn Plan.take_up(edit self, at: Size) {
  require at < @pieces.size

  // That piece alone is removed. The others stay where they are, and in the same order.
  claim @pieces == (old @pieces).without(at)
  claim identical(@parts, old @parts) and @settings == old @settings

  _ = @pieces.remove(at)
}

pub fn Plan.take_up_all(edit self) { @pieces.clear() }

// Each piece of the run has made the one motion, and every other piece is as it was.
pub spec fn is_moved(
  before: [Piece],
  after: [Piece],
  run: Set<Size>,
  from: Pose,
  to: Pose,
) -> Bool {
  after.size == before.size and every at, piece in before {
    after[at].part == piece.part
      and after[at].origin == if run.has(at) { piece.origin.moved(from, to) } else { piece.origin }
  }
}

// Moves these pieces as one, in the way that takes `from` to `to`.
pub fn Plan.move(edit self, run: Set<Size>, from: Pose, to: Pose) {
  claim if succeeds {
    is_moved(old @pieces, @pieces, run, from, to)
  } else {
    @pieces == old @pieces
  }

  claim identical(@parts, old @parts) and @settings == old @settings

  origins = List.filled_by(@pieces.size, at => {
    origin = @pieces[at].origin
    if run.has(at) { Origin.of(origin.moved(from, to)) else fail Refusal.too_far } else { origin }
  })

  for at, origin in origins { @pieces[at].origin = origin }
}

pub fn Plan.add_part(edit self, part: Part) -> PartId {
  var id = 1
  while @parts.has(id) { id += 1 }
  @parts[id] = part
  id
}

// A part that's laid keeps its shape, since a new one would open its joints.
pub fn Plan.change_part(edit self, id: PartId, part: Part) {
  if @laid(id) > part.owned { fail Refusal.fewer_than_laid }
  if @laid(id) > 0 and part.shape != @part(id).shape { fail Refusal.part_in_use }
  @parts[id] = part
}

pub fn Plan.remove_part(edit self, id: PartId) {
  if @laid(id) > 0 { fail Refusal.part_in_use }
  @parts.retain((other, _) => other != id)
}
