// The files in examples/, and the helpers that several modules' tests share.
import json { Json }
import ./card { IngredientCode }
import ./old_cards { View }
import ./order { Order }
import ./plant { Codes, Plant }

pub const plant_json: [u8] = embed "../examples/plant.json"
pub const dedicated_json: [u8] = embed "../examples/dedicated.json"
pub const order_json: [u8] = embed "../examples/country.json"
pub const order_sheet: [u8] = embed "../examples/country.txt"
pub const by_scale_sheet: [u8] = embed "../examples/country_by_scale.txt"

pub fn sample_plant() -> Plant { json.decode_strict<Plant>(plant_json) }
pub fn dedicated_plant() -> Plant { json.decode_strict<Plant>(dedicated_json) }
pub fn sample_order() -> Order { json.decode_strict<Order>(order_json) }

pub fn codes(take list: List<IngredientCode>) -> Codes { Frozen.of(list) }

// Returns a sample with one piece of its text replaced.
pub fn edited(sample: [u8], from: Str, to: Str) -> Text {
  text = sample.utf8_lossy()
  expect text.count(from) == 1
  text.replace(from, to)
}

// Why a sample can't be read once it's been edited, or "accepted" if it can.
fn refusal<T: Json + Owned>(sample: [u8], from: Str, to: Str) -> Text {
  _ = json.decode_strict<T>(edited(sample, from, to)) catch e { return "{e}" }
  "accepted"
}

pub fn plant_refusal(from: Str, to: Str) -> Text { refusal<Plant>(plant_json, from, to) }
pub fn order_refusal(from: Str, to: Str) -> Text { refusal<Order>(order_json, from, to) }

// The milligrams of one thing on all of these cards.
pub fn on_cards(views: [View], code: Int) -> Int {
  views.sum(view => view.weighings.filter(it => it.ingredient == code).sum(it => it.milligrams))
}
