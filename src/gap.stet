// The runs that were found for a gap, one of which is tried out on the map.
import ./closing { closes_either_way, connects_either_way }
import ./editor { Editor }
import ./joints { EndId }
import ./layout { Layout }
import ./plan { has_spares }
import ./search { Outcome, Suggestion }
import ./survey { Survey, surveys }

// `layout` is the one that was searched, and `preview` is its survey with the chosen run in place.
pub type Gap {
  pub readonly layout: Layout,
  pub readonly from: EndId,
  pub readonly to: EndId,
  pub readonly outcome: Outcome,
  pub readonly row: Size = 0,
  pub readonly preview: Frozen<Survey>,
}
  claim every run in @outcome.suggestions {
    has_spares(@layout.plan.value, run.pieces)
      and closes_either_way(@layout.plan.value, run.pieces, @from, @to)
  }

// Searches between two open ends, and chooses the best run.
pub fn Gap.search(layout: Layout, from: EndId, to: EndId) -> Gap {
  claim identical(result.layout, layout) and result.from == from and result.to == to

  outcome = search.close_gap(layout, from, to)
  var gap = Gap { layout, from, to, outcome, preview: layout.survey }
  gap.choose(0)
  gap
}

pub fn Gap.chosen(self) -> read Suggestion? { @outcome.suggestions.get(@row) }

pub fn Gap.choose(edit self, row: Size) {
  claim if @outcome.suggestions.get(row) is some(run) {
    @row == row and surveys(@preview.value, @layout.plan.value, @layout.plan.pieces + run.pieces)
  }

  run = @outcome.suggestions.get(row) else return
  var preview = copy @layout.survey.value
  for piece in run.pieces {
    preview.add(@layout.plan.part(piece.part).shape, piece.origin)
  }

  @preview = Frozen.of(preview)
  @row = row
}

// Commits the plan that was searched, with the chosen run in it.
pub fn Gap.close(self, edit editor: Editor) {
  claim succeeds
    and connects_either_way(editor.layout.survey.value, @layout.plan.pieces.size, @from, @to)
  claim @chosen() is some(run) and editor.layout.plan.pieces == @layout.plan.pieces + run.pieces

  run = @chosen() else panic("a run was found")
  var plan = copy @layout.plan.value
  plan.lay(run.pieces)
  editor.commit(plan, editor.cursor)
}
