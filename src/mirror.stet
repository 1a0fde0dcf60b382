// Mirror images of track. A piece can't be turned over, so its image is a real piece too: the same
// one laid by another end, or one of the other hand.
import ./geometry { Pose, heading_of }
import ./joints { EndId }
import ./plan { PartId, Piece, Plan }
import ./units { full_turn, half_turn }
import ./shapes { CurvedSwitch, Hand, Shape, can_drive, facing, right_angle }

// Which end of a piece's twin is the image of each of its own.
pub type Renumbering = same | swapped | second_route_reversed

// Each renumbering undoes itself, so this also leads back from the twin.
pub table Renumbering.apply(self, number: Size) -> Size {
  :swapped               | 0 => 1
  :swapped               | 1 => 0
  :swapped               | 2 => 3
  :swapped               | 3 => 2
  :second_route_reversed | 1 => 3
  :second_route_reversed | 3 => 1
  _                      | _ => number
}

fn opposite(hand: Hand) -> Hand {
  if hand is :left { :right } else { :left }
}

// A shape that has no hand stays as it is.
fn with_other_hand(shape: Shape) -> Shape {
  match shape {
    :straight(_) | :curve(_, _) | :ramp(_, _) | :double_slip(_) => shape
    :switch(length, radius, angle, hand) => :switch(length, radius, angle, opposite(hand))
    :curved_ramp(radius, angle, rise, hand) => :curved_ramp(radius, angle, rise, opposite(hand))
    :crossing(first, second, angle, hand) => :crossing(first, second, angle, opposite(hand))
    :curved_switch(legs) => :curved_switch(CurvedSwitch { ..legs, hand: opposite(legs.hand) })
  }
}

// Returns how `twin` is laid as the shape's mirror image, or none if it can't be.
fn renumbering_for(shape: Shape, twin: Shape) -> Renumbering? {
  if shape is :crossing(first, second, angle, hand) {
    // Seen from its second route, a crossing has the other hand.
    if twin == :crossing(second, first, angle, hand) { return :swapped }
    if twin == shape and angle == right_angle { return :second_route_reversed }
  }

  if twin != with_other_hand(shape) { return none }
  if shape is :curve(_, _) | :double_slip(_) { :swapped } else { :same }
}

// Returns where a piece's twin starts, to be its image in the x axis.
fn twin_origin(shape: Shape, origin: Pose, renumbering: Renumbering) -> Pose {
  claim result.heading
    == heading_of(-origin.heading - facing(shape, renumbering.apply(0)) - half_turn)

  shape.ends(origin)[renumbering.apply(0)].reversed().mirrored()
}

// The rule for a mirror image, apart from where its ends are, which takes floats to work out.
pub proof fn twins_are_images(
  shape: Shape,
  twin: Shape,
  origin: Pose,
  renumbering: Renumbering,
  number: Size,
) {
  require renumbering_for(shape, twin) == renumbering, number < shape.end_count()
  claim twin.end_count() == shape.end_count()

  // Each end faces the mirrored way.
  claim if shape.ends(origin) returns ends
      and twin_origin(shape, origin, renumbering) returns start
      and twin.ends(start) returns images {
    images[renumbering.apply(number)].heading == heading_of(-ends[number].heading)
  } by {
    spec first = facing(shape, renumbering.apply(0))
    spec own = facing(shape, number)
    spec other = facing(twin, renumbering.apply(number))
    angles_cancel(origin.heading, first, own, other)
  }

  // A train can take the same ways through it.
  claim every entry in 0..shape.end_count(), exit in 0..shape.end_count() {
    can_drive(twin, renumbering.apply(entry), renumbering.apply(exit))
      == can_drive(shape, entry, exit)
  }
}

proof fn angles_cancel(heading: Int, first: Int, own: Int, other: Int) {
  require (own + other - first).abs() == half_turn
  claim ((-heading - first - half_turn).floor_mod(full_turn) + other).floor_mod(full_turn)
    == (-(heading + own).floor_mod(full_turn)).floor_mod(full_turn)
}

// The box has too few pieces of this shape for a run's mirror image.
pub data Shortage { shape: Shape }

pub fn Shortage.message(self) -> Text { "Too few in the box to mirror it: {@shape.label()}" }

// A plan in which one run may have been mirrored. Its pieces keep their numbers, but their ends may
// not.
pub type Image { pub readonly plan: Frozen<Plan>, renumberings: Map<Size, Renumbering> = Map() }

// Each piece of the run has given way to its twin, or else none has. All else is as it was.
pub spec fn is_image_of(image: Image, plan: Plan, run: Set<Size>) -> Bool {
  identical(image.plan.parts, plan.parts)
    and image.plan.settings == plan.settings
    and image.plan.pieces.size == plan.pieces.size
    and every at, piece in plan.pieces {
      if image.is_mirrored() and run.has(at) {
        image.renumberings.get(at) is some(renumbering)
          and is_twin(plan, piece, image.plan.pieces[at], renumbering)
      } else {
        image.plan.pieces[at] == piece and not image.renumberings.has(at)
      }
    }
}

spec fn is_twin(plan: Plan, piece: Piece, twin: Piece, renumbering: Renumbering) -> Bool {
  plan.parts.get(piece.part) is some(part)
    and plan.parts.get(twin.part) is some(twin_part)
    and renumbering_for(part.shape, twin_part.shape) == renumbering
    and twin.origin == twin_origin(part.shape, piece.origin, renumbering)
}

pub fn Image.unmirrored(plan: Frozen<Plan>) -> Image { Image { plan } }

// Mirrors the run in the x axis. Its own pieces go back in the box first.
pub fn Image.mirrored(plan: Plan, run: Set<Size>) -> Image {
  claim if succeeds {
    is_image_of(result, plan, run)
      and result.is_mirrored() == any at in 0..plan.pieces.size { run.has(at) }
  }

  var spare = Map<PartId, Int>()
  for id, part in plan.parts { spare[id] = part.owned }
  for at, piece in plan.pieces {
    if not run.has(at) { spare[piece.part] -= 1 }
  }

  var pieces = List<Piece>(), renumberings = Map<Size, Renumbering>()
  for at, piece in plan.pieces {
    invariant pieces.size == at
    invariant every done: Size { renumberings.has(done) == (done < at and run.has(done)) }
    invariant every done in 0..at {
      if renumberings.get(done) is some(renumbering) {
        is_twin(plan, plan.pieces[done], pieces[done], renumbering)
      } else {
        pieces[done] == plan.pieces[done]
      }
    }

    if run.has(at) {
      (twin, renumbering) = choose_twin(plan, piece.part, spare)
      spare[twin] -= 1
      origin = twin_origin(plan.part(piece.part).shape, piece.origin, renumbering)
      pieces.push(Piece.at(twin, origin))
      renumberings[at] = renumbering
    } else {
      pieces.push(piece)
    }
  }

  var mirrored = copy plan
  mirrored.take_up_all()
  mirrored.lay(pieces)
  Image { plan: Frozen.of(mirrored), renumberings }
}

// A part that's its own mirror image is never swapped for another.
fn choose_twin(plan: Plan, id: PartId, spare: Map<PartId, Int>) -> (PartId, Renumbering) {
  shape = plan.part(id).shape
  if renumbering_for(shape, shape) is some(renumbering) { return (id, renumbering) }

  for twin, part in plan.parts {
    if renumbering_for(shape, part.shape) is some(renumbering) and spare[twin] > 0 {
      return (twin, renumbering)
    }
  }

  fail Shortage { shape: with_other_hand(shape) }
}

pub fn Image.is_mirrored(self) -> Bool { not @renumberings.is_empty() }

// Returns what has become of one of the original plan's ends.
pub fn Image.end_for(self, end: EndId) -> EndId {
  renumbering = @renumberings.get(end.piece) else return end
  EndId { ..end, number: renumbering.apply(end.number) }
}
