import ./samples { edited, plant_json, sample_plant }

const gram = 1000
const kilogram = 1_000_000

fn chosen(weight: Milligrams, batches: BatchNumber = 1) -> Text {
  sample_plant().scale_for(weight, batches).name
}

fn refusal(from: Str, to: Str) -> Text {
  _ = json.decode_strict<Plant>(edited(plant_json, from, to)) catch e { return "{e}" }
  "accepted"
}

test "the finest scale that takes it in one load is chosen" {
  expect chosen(3 * kilogram) == "micro"
  expect chosen(3 * kilogram + gram) == "mid"
  expect chosen(40 * kilogram) == "mid"
  expect chosen(41 * kilogram) == "silo"
  expect chosen(80 * kilogram, batches: 2) == "mid"
}

test "what's too heavy for one load goes where it needs the fewest" {
  expect chosen(150 * kilogram) == "silo"
}

test "of two scales that are as good, the first listed is chosen" {
  micro = sample_plant().scales[2]
  twin = Scale { ..micro, number: 9, name: "twin", max_kg: 4 }
  expect Plant { ..sample_plant(), scales: [micro, twin] }.scale_for(kilogram, 1).name == "micro"
  expect Plant { ..sample_plant(), scales: [twin, micro] }.scale_for(kilogram, 1).name == "twin"
}

test "what's too light for every scale in each batch is added by hand" {
  expect chosen(50 * gram) == "micro"
  expect chosen(50 * gram - 1) == "by hand"
  expect chosen(100 * gram, batches: 2) == "micro"
  expect chosen(100 * gram - 1, batches: 2) == "by hand"
  expect Plant { ..sample_plant(), scales: [] }.scale_for(kilogram, 1).is_hand()
}

test "one step too many for a scale makes two equal loads" {
  silo = sample_plant().scales[0]
  expect silo.loads(800) == [800]
  expect silo.loads(801) == [401, 400]
}

test "a plant that can't be used is refused" {
  expect refusal(`"number": 2`, `"number": 1`).contains("two scales have the same number")
  expect refusal(`"number": 2`, `"number": 0`).contains("scale 0 is kept for hand additions")
  expect refusal(`"number": 2`, `"number": 16`).contains("must be 0 to 15")
  expect refusal(`"step_g": 20`, `"step_g": 0`).contains("must be above 0")
  expect refusal(`"min_kg": 1,`, `"min_kg": 1.01,`).contains("min_kg must be a whole number")
  expect refusal(`"max_kg": 40`, `"max_kg": 40.01`).contains("max_kg must be a whole number")
  expect refusal(`"max_kg": 40`, `"max_kg": 1.98`).contains("at least twice min_kg")
  expect refusal(`"max_kg": 3`, `"max_kg": 65.536`).contains("at most 65535 steps")
  expect refusal(`"max_kg": 3`, `"max_kg": 65.535`) == "accepted"
}
