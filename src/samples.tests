// Pieces and places for other modules' tests.
import ./geometry { Point, Pose, heading_of }
import ./shapes { Shape }
import ./units { degree, millimeter }

pub const straight = Shape.straight(200 * millimeter)
pub const curve = Shape.curve(400 * millimeter, 45 * degree)
pub const switch = Shape.switch(200 * millimeter, 400 * millimeter, 30 * degree, :right)
pub const ramp = Shape.ramp(200 * millimeter, 30 * millimeter)

// Takes millimeters and degrees.
pub fn pose(x: Int, y: Int, z: Int = 0, degrees: Int = 0) -> Pose {
  point = Point { x: x * millimeter, y: y * millimeter, z: z * millimeter }
  Pose { point, heading: heading_of(degrees * degree) }
}
