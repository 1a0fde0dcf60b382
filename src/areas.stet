// Rectangles that can be looked up by where they are.
import ./geometry { Bounds }

// `cells` lists, for each square of a grid, the rectangles that reach into it.
pub type Areas {
  cell_size: Int,
  all: List<Bounds> = [],
  cells: Map<(Int, Int), List<Size>> = Map(),
}

// Lookups are quickest if a cell is about as large as the rectangles.
pub fn Areas.new(cell_size: Int) -> Areas { Areas { cell_size } }

fn Areas.cell(self, coordinate: Int) -> Int { coordinate.floor_div(@cell_size) }

pub fn Areas.add(edit self, area: Bounds) {
  for column in @cell(area.left)..=@cell(area.right) {
    for row in @cell(area.near)..=@cell(area.far) {
      @cells.get_or_insert((column, row), []).push(@all.size)
    }
  }

  @all.push(area)
}

// Returns the position, in the order that they were added, of a rectangle that touches this one.
pub fn Areas.find(self, area: Bounds, except: Size? = none) -> Size? {
  for column in @cell(area.left)..=@cell(area.right) {
    for row in @cell(area.near)..=@cell(area.far) {
      listed = @cells.get((column, row)) else continue
      if listed.first_where(at => at != except and @all[at].touches(area)) is some(at) { return at }
    }
  }

  none
}

pub fn Areas.touches(self, area: Bounds) -> Bool { @find(area) is not none }
