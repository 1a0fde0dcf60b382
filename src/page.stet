// The plan as a web page to print: a scale drawing, and the parts list that its numbers refer to.
import markup
import ./drawing
import ./heights { Place, height_text }
import ./layout { Layout }
import ./lettering { Lettering }
import ./parts_list
import ./units { measured_text }
import ./wording

const style: Html = embed "page_style.html"

pub fn html(title: Str, layout: Layout) -> Html {
  (plan, survey) = (layout.plan.value, layout.survey.value)
  (lines, lettering) = (parts_list.of(plan), Lettering.of(survey))
  var warnings = List<Html>(), rows = List<Html>()
  for warning in wording.warnings(survey) { warnings.push("<p class='warning'>{warning}</p>\n") }
  for at, line in lines {
    (part, spare) = (plan.part(line.part).title(), plan.spare(line.part))
    rows.push("<tr><td>{at + 1}</td><td>{part}</td><td>{line.count}</td><td>{spare}</td></tr>\n")
  }

  """
    <!doctype html><meta charset="utf-8"><title>{title}</title>{style}
    <h1>{title}</h1>
    {drawing.svg(layout, lettering, lines)}{height_list(lettering.heights.left_over)}
    {warnings}
    <p>{wording.table_size(plan.settings)}. {wording.totals(survey)}. {wording.rules(plan.settings)}
    A ring is an open end, and +30 is a height in mm.</p>
    <h2>Parts list</h2>
    <table><tr><th>No.</th><th>Part</th><th>Count</th><th>Spare</th></tr>
    {rows}</table>

    """
}

// Lists the heights that the drawing has no room for.
fn height_list(places: [Place]) -> Html {
  if places.is_empty() { return "" }

  var items = List<Html>()
  for place in places {
    (point, texts) = (place.pose.point, place.heights.map(height => height_text(height)))
    (x, y) = (measured_text(point.x), measured_text(point.y))
    items.push("<li>At ({x}, {y}): {texts.join(", ")}</li>\n")
  }

  "\n<p>The drawing has no room for these heights. Places are in mm from the table's near left corner.</p>\n<ul>\n{items}</ul>"
}
