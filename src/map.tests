import ./plan { Plan }
import ./samples { curved_switch_with, lay_only, lay_run, plan_of, plan_with_crossings, pose }
import ./shapes { Shape, Slip }
import ./units { millimeter }

fn picture(plan: Plan, overlay: Overlay = Overlay {}, size: (Int, Int) = (48, 12)) -> Text {
  var frame = Frame.new(size)
  draw(edit frame, Survey.of(plan), overlay)
  frame.text()
}

fn crossing() -> Plan {
  var plan = plan_of("S")
  _ = lay_run(edit plan, pose(1110, 100, 0, 90), "S")
  plan
}

test "an oval that lacks a piece is drawn on its table" {
  expect picture(plan_of("SSLLLLSSLLL")).trim() == """
    ⠨⠈⠈⠈⠈⠈⠈⠈⠈⠈⠈⠈⠈⠈⠈⠈⠈⠈⠈⠈⠈⠈⠈⠈⠈⠈⠈⠈⠈⠈⠈⠈⠈⠈⠈⠈⠈⠈⠈⠈⠈⠈⠈⠈⠈⠈⠈⠨
    ⠨                                              ⠨
    ⠨              ⡠⠔⠒⠉⠉⠉⠉⠉⠉⠉⠉⠉⠉⠉⠉⠒⠢⢄              ⠨
    ⠨            ⣠⠎                  ⠱⣄            ⠨
    ⠨           ⢠⠃                    ⠘⡄           ⠨
    ⠨           ⡇                      ⢸           ⠨
    ⠨           ⡇                      ⢸           ⠨
    ⠨           ⠘⡄                    ⢠⠃           ⠨
    ⠨            ⠙o                  ⡰⠋            ⠨
    ⠨                   o⣀⣀⣀⣀⣀⣀⣀⣀⣀⠤⠔⠊              ⠨
    ⠨                                              ⠨
    ⢨⢀⢀⢀⢀⢀⢀⢀⢀⢀⢀⢀⢀⢀⢀⢀⢀⢀⢀⢀⢀⢀⢀⢀⢀⢀⢀⢀⢀⢀⢀⢀⢀⢀⢀⢀⢀⢀⢀⢀⢀⢀⢀⢀⢀⢀⢀⢨
    """
}

test "every route of a crossing, a slip and a curved switch is drawn" {
  var plan = Plan.new()
  lay_only(
    edit plan,
    :crossing(500 * millimeter, 700 * millimeter, 60 * degree, :right),
    pose(100, 700),
  )
  lay_only(
    edit plan,
    :double_slip(Slip { length: 1400 * millimeter, angle: 45 * degree }),
    pose(600, 600),
  )
  lay_only(edit plan, curved_switch_with(400 * millimeter, :left), pose(1700, 150))
  expect picture(plan, size: (72, 18)).trim() == """
    ⠨⠈⠈⠈⠈⠈⠈⠈⠈⠈⠈⠈⠈⠈⠈⠈⠈⠈⠈⠈⠈⠈⠈⠈⠈⠈⠈⠈⠈⠈⠈⠈⠈⠈⠈⠈⠈⠈⠈⠈⠈⠈⠈⠈⠈⠈⠈⠈⠈⠈⠈⠈⠈⠈⠈⠈⠈⠈⠈⠈⠈⠈⠈⠈⠈⠈⠈⠈⠈⠈⠈⠨
    ⠨                                                    o                 ⠨
    ⠨                                                  ⡴⠊                  ⠨
    ⠨    o⢄                                         ⣀⡴⠊                    ⠨
    ⠨     ⠈⢆                                     ⣀⠔⡪⠊                      ⠨
    ⠨       ⢣                                 ⡠⠔⠊⡠⠋                        ⠨
    ⠨        ⠱⡀                           ⣀⠤⠒⠉ ⡰⠊                          ⠨
    ⠨  o⠤⠤⠤⠤⠤⠤⠵⡤⠤⠤⠤⠤⠤⠤o             ⢀⣀⠤⠒⠒⠉   ⡤⠊                            ⠨
    ⠨          ⠘⡄     ⢀⣀⣀⣀⣀⣀⣀⡠⠤⠤⠔⠒⠉⠉⠁      ⡠⠊                              ⠨
    ⠨           ⠈⢆    o⠉⠉⠉⠉⠉⠉⠉⠉⠉⠉⠉⠉⠉⠉⠉⠉⠉⠉⡩⠋⠉⠉⠉⠉⠉⠉⢉⣉⣉⠭⠝⠛⠛⠋⠉⠉⠉⠉⠉⠉o           ⠨
    ⠨            ⠈⢢                    ⡠⠊   ⣀⠤⠔⠒⠉⠁                         ⠨
    ⠨              ⠣⡀                ⡠⠊ ⣀⠤⠒⠉                               ⠨
    ⠨               o              ⡠⢊⠤⠔⠊                                   ⠨
    ⠨                            ⡠⡪⠔⠉                                      ⠨
    ⠨                          ⡠⠟⠉                          o          o   ⠨
    ⠨                        ⡰⠎                       o⠤⠤⠴⠶⠭⠤⠤⠤⠤⠤⠤⠤⠤⠤⠒⠊⠁   ⠨
    ⠨                       o                                              ⠨
    ⢨⢀⢀⢀⢀⢀⢀⢀⢀⢀⢀⢀⢀⢀⢀⢀⢀⢀⢀⢀⢀⢀⢀⢀⢀⢀⢀⢀⢀⢀⢀⢀⢀⢀⢀⢀⢀⢀⢀⢀⢀⢀⢀⢀⢀⢀⢀⢀⢀⢀⢀⢀⢀⢀⢀⢀⢀⢀⢀⢀⢀⢀⢀⢀⢀⢀⢀⢀⢀⢀⢀⢨
    """
}

test "zooming in centers the pin, and shows two rails" {
  pins: List<Pin> = [Pin { point: pose(1300, 200).point, symbol: "A" }]
  text = picture(plan_of("SWL"), Overlay { pins, zoom: 3 })
  expect text.lines()[6].char_list()[24] == 'A'
  expect text.lines()[5].starts_with("⠒⠒⠒") and text.lines()[6].starts_with("⠤⠤⠤")
}

test "a low crossing is marked at any size, even under a pin" (columns: u8, rows: u8, zoom: Zoom) {
  pins: List<Pin> = [Pin { point: pose(1110, 200).point, symbol: "A" }]
  size = (Int(columns), Int(rows))
  expect picture(crossing(), Overlay { pins }, size).contains("X") == (columns > 0 and rows > 0)
  expect picture(crossing(), Overlay { pins, zoom }).contains("X")
}

// A character is about 50 mm wide and 100 mm tall here, and each mark straddles two rows.
test "each of several crossings is marked where it is, and nothing else is" {
  text = picture(plan_with_crossings([1125, 1425, 1875]))
  row = text.lines()[each(9, 10)].char_list()
  expect [row[22], row[28], row[37]] == ['X', 'X', 'X'] and text.count("X") == 6
}

test "a crossing is marked when the map is too close to show the middle of its slab" {
  pins: List<Pin> = [Pin { point: pose(1110, 200).point, symbol: "A" }]
  expect picture(crossing(), Overlay { pins, zoom: max_zoom }).contains("X")
}

test "open ends and track that's off the table have their own marks" {
  text = picture(plan_of("SSSSSSSSS"))
  expect text.count("o") == 2 and text.count("!") == 2 and not text.contains("X")
}

test "an arrow points the nearest of eight ways" {
  expect [0, 22, 23, 180, 300, 359].map(angle => arrow(angle * degree))
    == ["→", "→", "↗", "←", "↘", "→"]
}
