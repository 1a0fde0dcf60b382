import ./samples { plan_of }
import ./shapes { Shape }

test "any plan reads back as it was" (shape: Shape, settings: plan.Settings, name: Text) {
  var saved = plan_of("SLWU")
  saved.settings = settings
  _ = saved.add_part(plan.Part { shape, owned: 3, name })
  read_back = json.decode_saved<Plan>(json.encode(saved))
  expect read_back == saved and read_back.parts.keys() == saved.parts.keys()
}
