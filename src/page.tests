import ./plan { Part }
import ./samples { plan_of, plan_with_crossings, straight, straights }

fn page_of(plan: Plan) -> Text { html("Attic", plan, Survey.of(plan)).into_text() }

test "each piece has the number of its line in the parts list" {
  page = page_of(plan_of("SUS"))
  expect page.contains("<tr><td>1</td><td>Straight 200</td><td>2</td><td>18</td></tr>")
  expect page.contains("<tr><td>2</td><td>Ramp 200 +30</td><td>1</td><td>3</td></tr>")
  expect page.count(">1</text>") == 2 and page.count(">2</text>") == 1
  expect page.contains("M1200,-200 1220,-200") and page.count("<circle") == 2
}

test "heights are written beside raised ends" {
  expect page_of(plan_of("SUS")).count(">+30</text>") == 2
}

test "a low crossing is marked, and a bridge isn't" {
  low = page_of(plan_of("SSSLLLLLLSSS"))
  expect low.contains("class='low'") and low.contains("2 pieces without headroom")
  expect not page_of(plan_of("SSSSSSLLLLUULLSSS")).contains("class='low'")
}

// An X is drawn from its top left corner, which is 30 mm from its middle each way.
test "each of several crossings is marked where it is, over all else" {
  page = page_of(plan_with_crossings([1125, 1425, 1875]))
  marks = page.cut_text("</svg>").0.lines().last_items(3).map(line => copy line.cut_text(" l").0)
  expect marks == [1095, 1395, 1845].map(x => "<path class='low' d='M{x},-230")
  expect page.count("class='low'") == 3
}

test "a part's name can't add markup" {
  var named = plan_of("S")
  named.change_part(straights, Part { shape: straight, owned: 1, name: "<b>" })
  expect page_of(named).contains("&lt;b&gt; Straight")
}
