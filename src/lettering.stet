// Where the numbers, the heights and each X go in the page's drawing. Each is drawn to fit the
// rectangle that's kept for it here.
import ./geometry { Bounds }
import ./heights { Placement }
import ./numbers { Badge }
import ./survey { Survey }

// The drawing's longer side is this many times the height of its lettering.
const letters_across = 80

// `letter` is that height. `x_marks` has a square for each X that warns of too little headroom.
pub data Lettering { letter: Int, badges: List<Badge>, x_marks: List<Bounds>, heights: Placement }

// A number or an X has to be on its track, so the heights take the room that's left.
pub fn Lettering.of(survey: Survey) -> Lettering {
  extent = survey.extent()
  letter = max(extent.right - extent.left, extent.far - extent.near) / letters_across
  badges = numbers.find_room(survey, letter)
  x_marks = survey.marked_slabs().map(slab => Bounds.around(slab.middle()).grown(letter))
  obstacles = badges.map(badge => badge.patch) + x_marks
  Lettering { letter, badges, x_marks, heights: heights.find_room(survey, obstacles, letter) }
}
