// The plan and its parts list as plain text.
import unicode
import extra/tui { Frame }
import ./layout { Layout }
import ./map { Overlay }
import ./parts_list
import ./survey { Survey }
import ./wording

const columns = 78
const max_rows = 40

pub fn text(layout: Layout) -> Text {
  (plan, survey) = (layout.plan.value, layout.survey.value)
  var rows: List<List<Text>> = [["Count", "Part", "Spare"]]
  for line in parts_list.of(plan) {
    rows.push(["{line.count}", plan.part(line.part).title(), "{plan.spare(line.part)}"])
  }

  facts = wording.warnings(survey) + [wording.totals(survey), wording.rules(plan.settings)]
  list = unicode.format_table(rows, [:right, :left, :right])
  "{wording.table_size(plan.settings)}\n{picture(survey)}\n{facts.join("\n")}\n\n{list}"
}

// A character is about twice as tall as it's wide.
fn picture(survey: Survey) -> Text {
  extent = survey.extent()
  rows = (columns * (extent.far - extent.near)).ceil_div(2 * (extent.right - extent.left))
  var frame = Frame.new((columns, min(rows, max_rows)))
  map.draw(edit frame, survey, Overlay {})
  frame.text()
}
