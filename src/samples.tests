// The files in examples/, for other tests to use.
import json
import ./card { IngredientCode }
import ./order { Order }
import ./plant { Codes, Plant }

pub const plant_json: [u8] = embed "../examples/plant.json"
pub const dedicated_json: [u8] = embed "../examples/dedicated.json"
pub const order_json: [u8] = embed "../examples/country.json"
pub const order_sheet: [u8] = embed "../examples/country.txt"
pub const by_scale_sheet: [u8] = embed "../examples/country_by_scale.txt"

pub fn sample_plant() -> Plant { json.decode_strict<Plant>(plant_json) }
pub fn dedicated_plant() -> Plant { json.decode_strict<Plant>(dedicated_json) }
pub fn sample_order() -> Order { json.decode_strict<Order>(order_json) }

pub fn codes(take list: List<IngredientCode>) -> Codes { Frozen.of(list) }

// Returns a sample with one piece of its text replaced.
pub fn edited(sample: [u8], from: Str, to: Str) -> Text {
  text = sample.utf8_lossy()
  expect text.count(from) == 1
  text.replace(from, to)
}
