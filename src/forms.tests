import ./units { degree }

fn curve_form(radius: Str, angle: Str, owned: Str) -> PartForm {
  var form = PartForm { ..PartForm.blank(), kind: :curve }
  form.entries.text(:radius).add(radius)
  form.entries.text(:angle).add(angle)
  form.entries.text(:owned).add(owned)
  form
}

test "a curve is read from its radius and angle" {
  expect curve_form("18in", "30", " 12").part()
    == Part { shape: :curve(457_200_000, 30 * degree), owned: 12 }
}

test "the first field that's wrong is named" {
  expect curve_form(each("", "0", "-360", "10001", "wide"), "", "").part() fails Invalid {
    field: :radius,
  }

  expect curve_form("360", each("0", "181"), "").part() fails Invalid { field: :angle }
  expect curve_form("360", "30", each("-1", "1.5", "10000")).part() fails Invalid { field: :owned }
  expect Invalid { field: :radius }.message() == "Radius: enter 1 to 10000 mm"
}

test "a part's form reads back as that part" (shape: Shape, owned: plan.Count) {
  part = Part { shape, owned, name: "24130" }
  expect PartForm.of(1, part).part() == part
}

test "the settings' form reads back as those settings" (settings: Settings) {
  expect Entries.of_settings(settings).settings() == settings
}

test "every field's range is one that its type allows" {
  is_high = each(false, true)
  entries =
    Entries.of(Field.all.map(field => (field, if is_high { field.high } else { field.low })))
  expect entries.settings() succeeds
  form = PartForm { kind: each(Kind.all), entries }
  if form.kind is :double_slip {
    expect form.part() fails Mismatch.slip_too_flat
  } else if form.kind is :curved_switch and not is_high {
    expect form.part() fails Mismatch.legs_never_part
  } else {
    expect form.part() succeeds
  }
}

// At 45°, a length of 8284.271247 mm gives a radius of 10 m.
test "a slip is accepted up to a radius of 10 m" {
  excess = each(0, 1)
  entries = Entries.of([(:length, 8_284_271_247 + excess), (:slip_angle, 45 * degree), (:owned, 1)])
  form = PartForm { kind: :double_slip, entries }
  if excess == 0 {
    expect form.part() succeeds
  } else {
    expect form.part() fails Mismatch.slip_too_flat
  }
}
