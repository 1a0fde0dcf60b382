import ./geometry { Point }

type Corner = (i8, i8)

fn spanning(a: Corner, b: Corner) -> Bounds {
  Bounds.around(Point { x: a.0, y: a.1 }).union(Bounds.around(Point { x: b.0, y: b.1 }))
}

test "a lookup finds a rectangle that touches, whenever there's one" (
  corners: List<(Corner, Corner)>,
  sought: (Corner, Corner),
) {
  (added, area) = (corners.map(((a, b)) => spanning(a, b)), spanning(sought.0, sought.1))
  var areas = Areas.new(16)
  for each in added { areas.add(each) }
  expect areas.touches(area) == added.any(each => each.touches(area))
  first = areas.find(area) else return
  expect added[first].touches(area)
  expect (areas.find(area, except: first) is none) == (added.count(each => each.touches(area)) == 1)
}
