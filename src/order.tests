import ./samples { edited, order_json, order_refusal, sample_order }

const kilogram = 1_000_000

// The sample's percentages add up to 172.004, so this has 100 kg of flour.
fn round_order() -> Order { Order { ..sample_order(), dough_kg: 172.004 } }

fn fresh_weights(order: Order, starter: Milligrams) -> List<Int> {
  order.ingredients.map(ingredient => Int(order.fresh_weight(order.parts(), ingredient, starter)))
}

fn with_tub(have_kg: Str) -> Order {
  json.decode_strict<Order>(edited(order_json, `"levain"`, `"levain", "have_kg": ` + have_kg))
}

test "the starter's flour and water are deducted once" {
  expect round_order().starter_in_recipe() == 27 * kilogram
  expect fresh_weights(round_order(), 27 * kilogram)
    == [85 * kilogram, 0, 58 * kilogram, 2 * kilogram, 4000]
}

test "starter that isn't dosed isn't deducted" {
  expect fresh_weights(round_order(), 26_730_000)
    == [85_100_000, 50_000, 58_120_000, 2 * kilogram, 4000]
}

test "we're only short below the recipe's weight, rounded down to the milligram" {
  expect sample_order().starter_in_recipe() == 70_637_892
  short = with_tub("70.637891")
  expect short.is_short_of_starter() and short.starter_target() == 70_637_891

  enough = with_tub(each("70.637892", "1000000", "null"))
  expect not enough.is_short_of_starter() and enough.starter_target() == 70_637_892
}

test "a bad have_kg is refused by name" {
  weight = each("0", "-1", "1000000.000001", "0.0000001", "true", "[60]")
  expect order_refusal(`"levain"`, `"levain", "have_kg": ` + weight).contains("starter.have_kg")
}

test "without a starter, everything is weighed fresh" {
  ingredients = round_order().ingredients.map(item => Ingredient { ..item, in_starter: 0 })
  order = Order { ..round_order(), starter: none, ingredients }
  expect order.starter_in_recipe() == 0
  expect fresh_weights(order, 0) == [95 * kilogram, 5 * kilogram, 70 * kilogram, 2 * kilogram, 4000]
}

test "an order that doesn't add up is refused" {
  expect order_refusal(`"percent": 95`, `"percent": 94`).contains("the flours must add up to 100")
  expect order_refusal(`"percent": 2}`, `"percent": 0}`).contains("percent must be above 0")
  expect order_refusal(`"percent": 2}`, `"percent": -2}`).contains("must be 0 to 1000")
  expect order_refusal(`"in_starter": 5`, `"in_starter": 6`).contains("can't be more than percent")
  expect order_refusal(`"code": 20`, `"code": 10`).contains("two ingredients have the same code")
  expect order_refusal(`"code": 20`, `"code": 90`).contains("can't also be an ingredient")
  expect order_refusal(`"starter": {"code": 90, "name": "levain"},`, "").contains("given together")
  expect order_refusal("450", "0").contains("must be above 0")
  expect order_refusal("COUNTRY", "country").contains("1 to 8 capitals")
}

test "a misspelled field or a percentage that would be rounded is refused" {
  expect order_refusal(`"in_starter": 12`, `"instarter": 12`).contains("instarter")
  expect order_refusal("0.004", "0.00004").contains("ingredients[4].percent")
}
