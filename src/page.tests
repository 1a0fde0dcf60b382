import ./plan { Part }
import ./samples { plan_of, straight, straights }

fn page_of(plan: Plan) -> Text { html("Attic", plan, Survey.of(plan)).into_text() }

test "each piece has the number of its line in the parts list" {
  page = page_of(plan_of("SUS"))
  expect page.contains("<tr><td>1</td><td>Straight 200</td><td>2</td><td>18</td></tr>")
  expect page.contains("<tr><td>2</td><td>Ramp 200 +30</td><td>1</td><td>3</td></tr>")
  expect page.count(">1</text>") == 2 and page.count(">2</text>") == 1
  expect page.contains("M1200,-200 1220,-200") and page.count("<circle") == 2
}

test "heights are written beside raised ends" {
  expect page_of(plan_of("SUS")).count(">+30</text>") == 2
}

test "a low crossing is marked, and a bridge isn't" {
  low = page_of(plan_of("SSSLLLLLLSSS"))
  expect low.contains("class='low'") and low.contains("2 pieces without headroom")
  expect not page_of(plan_of("SSSSSSLLLLUULLSSS")).contains("class='low'")
}

test "a part's name can't add markup" {
  var named = plan_of("S")
  named.change_part(straights, Part { shape: straight, owned: 1, name: "<b>" })
  expect page_of(named).contains("&lt;b&gt; Straight")
}
