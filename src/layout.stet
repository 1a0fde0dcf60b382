// A plan together with its survey. Only this module can pair them, so they always match.
import ./geometry { Pose }
import ./plan { Plan, is_moved }
import ./survey { Survey, is_survey_of }

// Both parts are shared, so a layout is cheap to copy.
pub type Layout { pub readonly plan: Frozen<Plan>, pub readonly survey: Frozen<Survey> }
  claim is_survey_of(@survey.value, @plan.value)

pub fn Layout.of(take plan: Plan) -> Layout {
  claim identical(result.plan.value, old plan)

  Layout.of_frozen(Frozen.of(plan))
}

pub fn Layout.of_frozen(plan: Frozen<Plan>) -> Layout {
  claim identical(result.plan, plan)

  Layout { plan, survey: Frozen.of(Survey.of(plan.value)) }
}

// Surveys the plan once the run has been moved, in the way that takes `from` to `to`.
pub fn Layout.moved(take plan: Plan, run: Set<Size>, from: Pose, to: Pose) -> Layout {
  claim if succeeds {
    is_moved(old plan.pieces, result.plan.pieces, run, from, to)
      and identical(result.plan.parts, old plan.parts)
      and result.plan.settings == old plan.settings
  }

  plan.move(run, from, to)
  Layout.of(plan)
}
