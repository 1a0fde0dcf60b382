import ./plan { Plan }
import ./samples { figure_eight_plan, plan_of }

fn printed(plan: Plan) -> Text { text(Layout.of(plan)) }

test "the parts list has what's laid, and what's left" {
  expect printed(plan_of("SULLLLDSLLLL")).ends_with("""
    12 pieces, 0 open ends
    Slack 2 mm, 1° and 1 mm in height. Headroom 60 mm.

    Count  Part            Spare
        2  Straight 200       18
        8  Curve R400 45°      8
        2  Ramp 200 +30        2

    """)
}

test "a level figure eight has one crossing in its parts list, and no marks" {
  page = printed(figure_eight_plan())
  expect not page.contains("X") and not page.contains("!")
  expect page.ends_with("""
    23 pieces, 0 open ends
    Slack 2 mm, 1° and 1 mm in height. Headroom 60 mm.

    Count  Part                      Spare
        4  Straight 270                  0
       18  Curve R360 30°                0
        1  Crossing L 180 × 180 90°      0

    """)
}

test "a low crossing is marked in print" {
  page = printed(plan_of("SSSLLLLLLSSS"))
  expect page.contains("X 2 pieces without headroom") and page.count("X") > 1
}

test "an empty table of any size prints" (settings: plan.Settings) {
  var empty = Plan.new()
  empty.settings = settings
  expect printed(empty).contains("0 pieces")
}
