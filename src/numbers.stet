// Finds room for the pieces' numbers in the page's drawing. `letter` is the height of its
// lettering.
import ./geometry { Bounds, Point }
import ./survey { Survey }

// A piece's number goes in the middle of `patch`.
pub data Badge { piece: Size, patch: Bounds }

// Returns a badge for each piece that has room for one. A number on track that's covered would be
// taken for the upper piece's. The highest come last, so that a lower one can't hide them.
pub fn find_room(survey: Survey, letter: Int) -> List<Badge> {
  beds = survey.clearance.beds
  floor = beds.min_by(bed => bed.lowest)?.lowest else return []
  raised = beds.filter(bed => bed.highest > floor)

  var places = List<(Size, Point)>()
  for at, bed in beds {
    covered = bed.slabs_under(raised, survey.settings.slack.height).map(slab => slab.bounds())
    middle = bed.middle()
    spots =
      [middle] + bed.slabs.map(slab => slab.middle()).sorted_by(spot => spot.distance_to(middle))
    if spots.first_where(spot => not covered.any(area => area.touches(patch_at(spot, letter))))
        is some(spot) {
      places.push((at, spot))
    }
  }

  places.sort_by(((_, spot)) => spot.z)
  places.map(((piece, spot)) => Badge { piece, patch: patch_at(spot, letter) })
}

fn patch_at(center: Point, letter: Int) -> Bounds { Bounds.around(center).grown(letter * 3 / 5) }
