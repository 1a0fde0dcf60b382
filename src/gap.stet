// The runs that were found for a gap, one of which is tried out on the map.
import ./closing { closes_either_way, connects_either_way }
import ./editor { Editor }
import ./joints { EndId }
import ./plan { Plan, has_spares }
import ./search { Outcome, Suggestion }
import ./survey { Survey, is_survey_of, surveys }

// `plan` is the one that was searched, and `preview` is its survey with the chosen run in place.
pub type Gap {
  pub readonly plan: Frozen<Plan>,
  survey: Frozen<Survey>,
  pub readonly from: EndId,
  pub readonly to: EndId,
  pub readonly outcome: Outcome,
  pub readonly row: Size = 0,
  pub readonly preview: Frozen<Survey>,
}
  claim is_survey_of(@survey.value, @plan.value)
  claim every run in @outcome.suggestions {
    has_spares(@plan.value, run.pieces) and closes_either_way(@plan.value, run.pieces, @from, @to)
  }

// Searches between two open ends, and chooses the best run.
pub fn Gap.search(editor: Editor, from: EndId, to: EndId) -> Gap {
  claim identical(result.plan, editor.layout.plan) and result.from == from and result.to == to

  outcome = search.close_gap(editor.layout.plan.value, editor.layout.survey.value, from, to)
  var gap = Gap {
    plan: editor.layout.plan,
    survey: editor.layout.survey,
    from,
    to,
    outcome,
    preview: editor.layout.survey,
  }

  gap.choose(0)
  gap
}

pub fn Gap.chosen(self) -> read Suggestion? { @outcome.suggestions.get(@row) }

pub fn Gap.choose(edit self, row: Size) {
  claim if @outcome.suggestions.get(row) is some(run) {
    @row == row and surveys(@preview.value, @plan.value, @plan.pieces + run.pieces)
  }

  run = @outcome.suggestions.get(row) else return
  var preview = copy @survey.value
  for piece in run.pieces { preview.add(@plan.part(piece.part).shape, piece.origin) }

  @preview = Frozen.of(preview)
  @row = row
}

// Commits the plan that was searched, with the chosen run in it.
pub fn Gap.close(self, edit editor: Editor) {
  claim succeeds and connects_either_way(editor.layout.survey.value, @plan.pieces.size, @from, @to)
  claim @chosen() is some(run) and editor.layout.plan.pieces == @plan.pieces + run.pieces

  run = @chosen() else panic("a run was found")
  var plan = copy @plan.value
  plan.lay(run.pieces)
  editor.commit(plan, editor.cursor)
}
