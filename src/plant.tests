import ./samples { codes, edited, plant_json, plant_refusal, sample_order, sample_plant }

const gram = 1000
const kilogram = 1_000_000

fn chosen_among(scales: List<Scale>, weight: Milligrams, batches: BatchNumber = 1) -> Scale {
  Plant { ..sample_plant(), scales }.scale_for(scales, weight, batches)
}

fn chosen(weight: Milligrams, batches: BatchNumber = 1) -> Text {
  chosen_among(sample_plant().scales, weight, batches).name
}

// Which of the sample's white flour, rye, water, salt and starter the silo takes with these lists.
fn taken(lists: Str) -> List<Int> {
  plant = json.decode_strict<Plant>(edited(plant_json, `"silo"`, `"silo", ` + lists))
  all: List<IngredientCode> = [1, 2, 10, 20, 90]
  all.filter(code => plant.scales[0].takes(sample_order(), code)).map(code => Int(code))
}

test "the finest scale that takes it in one load is chosen" {
  expect chosen(3 * kilogram) == "micro"
  expect chosen(3 * kilogram + gram) == "mid"
  expect chosen(40 * kilogram) == "mid"
  expect chosen(41 * kilogram) == "silo"
  expect chosen(80 * kilogram, batches: 2) == "mid"
}

test "what's too heavy for one load goes where it needs the fewest" {
  expect chosen(150 * kilogram) == "silo"
}

test "of two scales that are as good, the first listed is chosen" {
  micro = sample_plant().scales[2]
  twin = Scale { ..micro, number: 9, name: "twin", max_kg: 4 }
  expect chosen_among([micro, twin], kilogram).name == "micro"
  expect chosen_among([twin, micro], kilogram).name == "twin"
}

test "a scale that lists it comes first if it's heavy enough, and then the usual order applies" {
  [silo, mid, micro] = sample_plant().scales else panic("the sample has three scales")
  own_silo = Scale { ..silo, only: codes([1]) }
  own_micro = Scale { ..micro, only: codes([1]) }
  expect chosen_among([mid, own_silo], 10 * kilogram).name == "silo"
  expect chosen_among([mid, own_silo], 10 * kilogram - 1).name == "mid"
  expect chosen_among([mid, own_micro], 30 * kilogram).name == "micro"
  expect chosen_among([own_micro, mid, own_silo], 30 * kilogram).name == "silo"
  expect chosen_among([mid, Scale { ..silo, barred: codes([2]) }], 10 * kilogram).name == "mid"
}

test "what's too light for every scale in each batch is added by hand" {
  expect chosen(50 * gram) == "micro"
  expect chosen(50 * gram - 1) == "by hand"
  expect chosen(100 * gram, batches: 2) == "micro"
  expect chosen(100 * gram - 1, batches: 2) == "by hand"
  expect chosen_among([], kilogram).is_hand()
}

test "one step too many for a scale makes two equal loads" {
  silo = sample_plant().scales[0]
  expect silo.loads(800) == [800]
  expect silo.loads(801) == [401, 400]
}

test "a plant that can't be used is refused" {
  expect plant_refusal(`"number": 2`, `"number": 1`).contains("two scales have the same number")
  expect plant_refusal(`"number": 2`, `"number": 0`).contains("scale 0 is kept for hand additions")
  expect plant_refusal(`"number": 2`, `"number": 16`).contains("must be 0 to 15")
  expect plant_refusal(`"step_g": 20`, `"step_g": 0`).contains("must be above 0")
  expect plant_refusal(`"min_kg": 1,`, `"min_kg": 1.01,`).contains("min_kg must be a whole number")
  expect plant_refusal(`"max_kg": 40`, `"max_kg": 40.01`).contains("max_kg must be a whole number")
  expect plant_refusal(`"max_kg": 40`, `"max_kg": 1.98`).contains("at least twice min_kg")
  expect plant_refusal(`"max_kg": 3`, `"max_kg": 65.536`).contains("at most 65535 steps")
  expect plant_refusal(`"max_kg": 3`, `"max_kg": 65.535`) == "accepted"
}

test "a scale takes nothing but what its only lists, and the starter by its own code" {
  expect taken(`"only": [2, 1, 4095]`) == [1, 2]
  expect taken(`"only": [1, 2, 10]`) == [1, 2, 10]
  expect taken(`"only": [90]`) == [90]
  expect taken(`"only": []`) == []
}

test "a scale takes nothing that its never lists, nor a starter that contains any of it" {
  expect taken(`"never": []`) == [1, 2, 10, 20, 90]
  expect taken(`"never": [20, 4095]`) == [1, 2, 10, 90]
  expect taken(`"never": [90]`) == [1, 2, 10, 20]
  expect taken(`"never": [2]`) == [1, 10, 20]
  expect taken(`"never": [10]`) == [1, 2, 20]
  expect taken(`"only": [1, 90], "never": [2]`) == [1]
  expect taken(`"only": [1, 90], "never": [20]`) == [1, 90]
}

test "a code that's out of range, or given twice on one scale, is refused" {
  for lists in [`"only": [0]`, `"only": [4096]`, `"never": [1, -1]`, `"never": [4096]`] {
    expect plant_refusal(`"silo"`, `"silo", ` + lists).contains("must be 1 to 4095")
  }

  for lists in [`"only": [1, 2, 1]`, `"never": [7, 7]`, `"only": [1, 2], "never": [3, 2]`] {
    expect plant_refusal(`"silo"`, `"silo", ` + lists).contains("a code is given twice")
  }

  expect plant_refusal(`"silo"`, `"silo", "barred": [1]`).contains("isn't allowed here")
}

test "the limits are weights like the bowl's, and the least batch is no more than the bowl" {
  expect plant_refusal("160", `160, "bowl_min_kg": 160, "hand_max_kg": 200`) == "accepted"
  expect plant_refusal("160", `160, "bowl_min_kg": 160.000001`).contains("can't be above bowl_kg")
  expect plant_refusal("160", `160, "bowl_min_kg": 0`).contains("must be above 0")
  expect plant_refusal("160", `160, "hand_max_kg": 0`).contains("must be above 0")
}
