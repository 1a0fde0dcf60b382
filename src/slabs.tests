import ./samples { pose }
import ./units { millimeter }

const headroom = 60 * millimeter

// Takes millimeters, and is 16 wide.
fn slab(from: (Int, Int, Int), to: (Int, Int, Int)) -> Slab {
  Slab.new(pose(from.0, from.1, from.2).point, pose(to.0, to.1, to.2).point, 16 * millimeter)
}

// Collides with a slab that lies on the table, from (0, 0) to (20, 0).
fn hits_ground_track(other: Slab) -> Bool {
  ground = slab((0, 0, 0), (20, 0, 0))
  expect ground.collides(other, headroom) == other.collides(ground, headroom)
  ground.collides(other, headroom)
}

test "a bridge needs the whole headroom" {
  expect hits_ground_track(slab((10, -10, 0), (10, 10, 0)))
  expect hits_ground_track(slab((10, -10, 59), (10, 10, 59)))
  expect hits_ground_track(slab((10, -10, 59), (10, 10, 61)))
  expect not hits_ground_track(slab((10, -10, 60), (10, 10, 60)))
}

test "tracks side by side collide if they're closer than their width" {
  expect hits_ground_track(slab((0, 0, 0), (20, 0, 0)))
  expect hits_ground_track(slab((0, 15, 0), (20, 15, 0)))
  expect not hits_ground_track(slab((0, 17, 0), (20, 17, 0)))
}

test "a slab has square ends and corners" {
  expect not hits_ground_track(slab((21, 0, 0), (41, 0, 0)))
  expect not hits_ground_track(slab((21, 9, 0), (35, 23, 0)))
  expect hits_ground_track(slab((19, 7, 0), (33, 21, 0)))
}
