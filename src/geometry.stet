// Places on and above the table. x runs to the right and y away from the modeler, from the table's
// near left corner, and z is the height above it.
import ./units { full_turn, half_turn, nearest, radians }

// Counterclockwise from the x axis.
pub type Heading = Int where 0 <= it < full_turn

pub data Point { x: Int, y: Int, z: Int = 0 }

// A place and a direction. As a step from another pose, x is ahead, y is to the left and the
// heading is how far it turns.
pub data Pose { point: Point, heading: Heading = 0 }

pub const no_step = Pose { point: Point { x: 0, y: 0 } }

// A rectangle whose sides run along the table's.
pub data Bounds { left: Int, right: Int, near: Int, far: Int }

pub fn heading_of(angle: Int) -> Heading { angle.floor_mod(full_turn) }

// Returns the smaller angle between two headings.
pub fn angle_between(a: Heading, b: Heading) -> Int {
  difference = (a - b).abs()
  min(difference, full_turn - difference)
}

pub fn Point.plus(self, other: Point) -> Point {
  Point { x: @x + other.x, y: @y + other.y, z: @z + other.z }
}

pub fn Point.minus(self, other: Point) -> Point {
  Point { x: @x - other.x, y: @y - other.y, z: @z - other.z }
}

// Returns the distance as seen from above.
pub fn Point.distance_to(self, other: Point) -> Int {
  nearest(F64(@x - other.x).hypot(F64(@y - other.y)))
}

// Turns the point counterclockwise around the origin.
pub fn Point.rotated(self, angle: Int) -> Point {
  turn = radians(F64(angle))
  (sin, cos) = (turn.sin(), turn.cos())
  (x, y) = (F64(@x), F64(@y))
  Point { x: nearest(x * cos - y * sin), y: nearest(x * sin + y * cos), z: @z }
}

// Returns the place that's at this offset, for someone who stands at the pose.
pub fn Pose.locate(self, offset: Point) -> Point { @point.plus(offset.rotated(@heading)) }

pub fn Pose.then(self, step: Pose) -> Pose {
  Pose { point: @locate(step.point), heading: heading_of(@heading + step.heading) }
}

// Returns the step that `then` takes from this pose to the target.
pub fn Pose.step_to(self, target: Pose) -> Pose {
  Pose {
    point: target.point.minus(@point).rotated(-@heading),
    heading: heading_of(target.heading - @heading),
  }
}

// Returns where this pose goes when something that it's fixed to moves from one pose to another.
pub fn Pose.moved(self, from: Pose, to: Pose) -> Pose {
  turn = to.heading - from.heading
  Pose {
    point: to.point.plus(@point.minus(from.point).rotated(turn)),
    heading: heading_of(@heading + turn),
  }
}

pub fn Pose.reversed(self) -> Pose {
  Pose { point: @point, heading: heading_of(@heading + half_turn) }
}

// Returns the mirror image in the x axis, as seen from above.
pub fn Pose.mirrored(self) -> Pose {
  Pose { point: Point { ..@point, y: -@point.y }, heading: heading_of(-@heading) }
}

pub fn Bounds.around(point: Point) -> Bounds {
  Bounds { left: point.x, right: point.x, near: point.y, far: point.y }
}

pub fn Bounds.union(self, other: Bounds) -> Bounds {
  Bounds {
    left: min(@left, other.left),
    right: max(@right, other.right),
    near: min(@near, other.near),
    far: max(@far, other.far),
  }
}

pub fn Bounds.grown(self, margin: Int) -> Bounds {
  Bounds { left: @left - margin, right: @right + margin, near: @near - margin, far: @far + margin }
}

pub fn Bounds.touches(self, other: Bounds) -> Bool {
  @left <= other.right and other.left <= @right and @near <= other.far and other.near <= @far
}

pub fn Bounds.contains(self, other: Bounds) -> Bool {
  @left <= other.left and other.right <= @right and @near <= other.near and other.far <= @far
}

pub fn Bounds.center(self) -> Point { Point { x: (@left + @right) / 2, y: (@near + @far) / 2 } }
