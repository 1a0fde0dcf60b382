// The runs that were found for a gap, one of which is tried out on the map.
import ./editor { Editor }
import ./joints { EndId }
import ./search { Outcome, Suggestion }
import ./survey { Survey }

// `preview` is the survey with the chosen run in place.
pub type Gap {
  pub readonly from: EndId,
  pub readonly to: EndId,
  pub readonly outcome: Outcome,
  pub readonly row: Size = 0,
  pub readonly preview: Frozen<Survey>,
}

// Searches between two open ends, and chooses the best run.
pub fn Gap.search(editor: Editor, from: EndId, to: EndId) -> Gap {
  outcome = search.close_gap(editor.plan.value, editor.survey.value, from, to)
  var gap = Gap { from, to, outcome, preview: editor.survey }
  gap.choose(editor, 0)
  gap
}

pub fn Gap.chosen(self) -> read Suggestion? { @outcome.suggestions.get(@row) }

pub fn Gap.choose(edit self, editor: Editor, row: Size) {
  run = @outcome.suggestions.get(row) else return
  var preview = copy editor.survey.value
  for piece in run.pieces {
    preview.add(editor.plan.part(piece.part).shape, piece.origin)
  }

  @preview = Frozen.of(preview)
  @row = row
}
