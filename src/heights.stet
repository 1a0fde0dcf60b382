// Finds room for the heights in the page's drawing, so that each can be read. `letter` is the
// height of its lettering.
import ./areas { Areas }
import ./geometry { Bounds, Heading, Point, Pose, heading_of }
import ./shapes { right_angle }
import ./survey { Survey }
import ./units { degree, measured_text, nearest }

// The joints and open ends that lie above one another at `pose`, with the highest first. `outward`
// faces the outside of the curve, where there's more room. A line from here starts with a `dot`.
pub data Place { pose: Pose, dot: Bounds, outward: Heading, heights: List<Int> }

// A label that isn't a single height right beside its place has a line from there to `leader_end`.
pub data Label { place: Place, area: Bounds, leader_end: Point? }

// `left_over` has the places that there's no room near.
pub data Placement { labels: List<Label> = [], left_over: List<Place> = [] }

// Where a label is tried: so many strides away, and so many degrees around from outward. Lines that
// are square to the track come first, even if they're longer, since they don't cross each other.
const attempts: List<(Int, Int)> =
  attempts_at([0, 180]) + attempts_at([20, -20, 160, -160, 40, -40, 140, -140, 65, -65, 115, -115])

fn attempts_at(bearings: [Int]) -> List<(Int, Int)> {
  List.filled_by(20 * bearings.size, at => (at / bearings.size, bearings[at % bearings.size]))
}

pub fn height_text(height: Int) -> Text {
  "{if height > 0 { "+" } else { "" }}{measured_text(height)}"
}

// Ends that are on the tabletop need no height.
fn places_of(survey: Survey, letter: Int) -> List<Place> {
  same_place = min(survey.settings.track_width, letter) / 2
  var places = List<Place>(), spots = Areas.new(letter)
  for end in survey.ends_and_joints() {
    point = end.pose.point
    if point.z == 0 { continue }
    if spots.find(Bounds.around(point)) is some(at) {
      _ = places[at].heights.push_unique(point.z)
    } else {
      spots.add(Bounds.around(point).grown(same_place))
      bends_left = end.pose.step_to(Pose { point: survey.bed(end.id.piece).middle() }).point.y > 0
      outward = heading_of(end.pose.heading + if bends_left { -right_angle } else { right_angle })
      dot = Bounds.around(point).grown(letter / 6)
      places.push(Place { pose: end.pose, dot, outward, heights: [point.z] })
    }
  }

  for edit place in places { place.heights.sort_by_int(height => -height) }
  places
}

// The heights run down a label's columns, of which a tall stack has several. A cell has room for a
// wide typeface.
data Grid { columns: Int, rows: Int, cell_width: Int, cell_height: Int }

fn Grid.of(heights: [Int], letter: Int) -> Grid {
  longest = heights.map(height => height_text(height).size).max() else panic("a place has a height")
  columns = max((heights.size / 2).isqrt(), 1)
  Grid {
    columns,
    rows: heights.size.ceil_div(columns),
    cell_width: letter * (7 * longest + 2) / 10,
    cell_height: letter * 5 / 4,
  }
}

fn Grid.width(self) -> Int { @columns * @cell_width }
fn Grid.height(self) -> Int { @rows * @cell_height }

fn Grid.around(self, center: Point) -> Bounds {
  (x, y) = (@width() / 2, @height() / 2)
  Bounds { left: center.x - x, right: center.x + x, near: center.y - y, far: center.y + y }
}

// Returns the step from the middle to the edge, in this direction.
fn Grid.to_edge(self, heading: Int) -> Point {
  ray = Point { x: @width() + @height(), y: 0 }.rotated(heading)
  share = max(F64(2 * ray.x.abs()) / F64(@width()), F64(2 * ray.y.abs()) / F64(@height()))
  Point { x: nearest(F64(ray.x) / share), y: nearest(F64(ray.y) / share) }
}

// Returns each height, and the middle of its lettering.
pub fn Label.writings(self, letter: Int) -> List<(Text, Point)> {
  grid = Grid.of(@place.heights, letter)
  List.filled_by(@place.heights.size, at => {
    x = @area.left + grid.cell_width / 2 + at / grid.rows * grid.cell_width
    y = @area.far - grid.cell_height / 2 - at % grid.rows * grid.cell_height
    (height_text(@place.heights[at]), Point { x, y })
  })
}

// What's in the drawing so far. `dots` has one for each of the places. A line may cross `obstacles`
// and `track`, but if it crossed a label or another dot, it would seem to belong to that.
type Sheet {
  places: List<Place>,
  letter: Int,
  track_width: Int,
  dots: Areas,
  obstacles: Areas,
  track: Areas,
  labels: Areas,
  placement: Placement = Placement {},
}

// `obstacles` has all else that a height mustn't be on top of, such as the pieces' numbers.
pub fn find_room(survey: Survey, obstacles: [Bounds], letter: Int) -> Placement {
  places = places_of(survey, letter)
  if places.is_empty() { return Placement {} }

  var sheet = Sheet.new(survey, places, obstacles, letter)

  // Stacks need the most room. Then a single height gets its usual spot, before any that lost
  // theirs can take it.
  for at, place in places {
    if place.heights.size > 1 { sheet.lead_away(at) }
  }

  var crowded_out = List<Size>()
  for at, place in places {
    if place.heights.size == 1 and not sheet.put_beside(at) { crowded_out.push(at) }
  }

  for at in crowded_out { sheet.lead_away(at) }
  sheet.placement
}

fn Sheet.new(survey: Survey, places: [Place], obstacles: [Bounds], letter: Int) -> Sheet {
  (blank, track_width) = (Areas.new(2 * letter), survey.settings.track_width)
  var sheet = Sheet {
    places,
    letter,
    track_width,
    dots: blank,
    obstacles: blank,
    track: blank,
    labels: blank,
  }

  for place in places { sheet.dots.add(place.dot) }
  for obstacle in obstacles { sheet.obstacles.add(obstacle) }
  for bed in survey.clearance.beds {
    for slab in bed.slabs {
      sheet.track.add(Bounds.around(slab.from).union(Bounds.around(slab.to)))
    }
  }

  sheet
}

fn Sheet.has_room(self, area: Bounds) -> Bool {
  not (@labels.touches(area) or @obstacles.touches(area))
}

// Returns false if the spot is taken, or another place is so near that it could be meant.
fn Sheet.put_beside(edit self, at: Size) -> Bool {
  place = @places[at]
  center = place.pose.locate(Point { x: 0, y: @track_width + 3 * @letter / 2 })
  area = Grid.of(place.heights, @letter).around(center)
  has_neighbor = @dots.find(Bounds.around(place.pose.point).grown(@letter), except: at) is not none
  if has_neighbor or not @has_room(area) { return false }

  @labels.add(area)
  @placement.labels.push(Label { place, area, leader_end: none })
  true
}

// Takes the first room that's off the track, and that a line can reach.
fn Sheet.lead_away(edit self, at: Size) {
  place = @places[at]
  (grid, start) = (Grid.of(place.heights, @letter), place.pose.point)
  stride = max(grid.width(), grid.height()) / 4
  for (strides, bearing) in attempts {
    distance = @track_width + @letter / 2 + strides * stride
    heading = heading_of(place.outward + bearing * degree)
    leader_end = start.plus(Point { x: distance, y: 0 }.rotated(heading))
    area = grid.around(leader_end.plus(grid.to_edge(heading)))
    if not @has_room(area) or @track.touches(area) { continue }

    // A dot that's right beside the line's own can't be avoided.
    line = @line_between(start, leader_end)
    if line.any(dash => @labels.touches(dash))
        or line[1..].any(dash => @dots.find(dash, except: at) is not none) {
      continue
    }

    for dash in line { @obstacles.add(dash) }
    @labels.add(area.grown(@letter / 8))
    return @placement.labels.push(Label { place, area, leader_end })
  }

  @placement.left_over.push(place)
}

// Returns small rectangles that cover the line.
fn Sheet.line_between(self, from: Point, to: Point) -> List<Bounds> {
  (way, count) = (to.minus(from), (2 * from.distance_to(to)).ceil_div(@letter))
  corners = List.filled_by(count + 1, at => {
    Bounds.around(from.plus(Point { x: way.x * at / count, y: way.y * at / count }))
  })

  List.filled_by(count, at => corners[at].union(corners[at + 1]))
}
