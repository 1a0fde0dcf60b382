// Mirror images of track. A piece can't be turned over, so its image is a real piece too: the same
// one laid by another end, or one of the other hand.
import ./geometry { Pose }
import ./shapes { CurvedSwitch, Hand, Shape, right_angle }

// Which end of a piece's twin is the image of each of its own.
pub type Renumbering = same | swapped | second_route_reversed

// Each renumbering undoes itself, so this also leads back from the twin.
pub table Renumbering.apply(self, number: Size) -> Size {
  :swapped               | 0 => 1
  :swapped               | 1 => 0
  :swapped               | 2 => 3
  :swapped               | 3 => 2
  :second_route_reversed | 1 => 3
  :second_route_reversed | 3 => 1
  _                      | _ => number
}

fn opposite(hand: Hand) -> Hand {
  if hand is :left { :right } else { :left }
}

// A shape that has no hand stays as it is.
fn with_other_hand(shape: Shape) -> Shape {
  match shape {
    :straight(_) | :curve(_, _) | :ramp(_, _) | :double_slip(_) => shape
    :switch(length, radius, angle, hand) => :switch(length, radius, angle, opposite(hand))
    :curved_ramp(radius, angle, rise, hand) => :curved_ramp(radius, angle, rise, opposite(hand))
    :crossing(first, second, angle, hand) => :crossing(first, second, angle, opposite(hand))
    :curved_switch(legs) => :curved_switch(CurvedSwitch { ..legs, hand: opposite(legs.hand) })
  }
}

// Returns how `twin` is laid as the shape's mirror image, or none if it can't be.
fn renumbering_for(shape: Shape, twin: Shape) -> Renumbering? {
  if shape is :crossing(first, second, angle, hand) {
    // Seen from its second route, a crossing has the other hand.
    if twin == :crossing(second, first, angle, hand) { return :swapped }
    if twin == shape and angle == right_angle { return :second_route_reversed }
  }

  if twin != with_other_hand(shape) { return none }
  if shape is :curve(_, _) | :double_slip(_) { :swapped } else { :same }
}

// Returns where a piece's twin starts, to be its image in the x axis.
fn twin_origin(shape: Shape, origin: Pose, renumbering: Renumbering) -> Pose {
  shape.ends(origin)[renumbering.apply(0)].reversed().mirrored()
}
