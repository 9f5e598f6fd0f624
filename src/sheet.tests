import ./deck as decks
import ./order { Ingredient }
import ./plan as planning
import ./samples { order_sheet, sample_order, sample_plant }

fn sheet_for(order: Order) -> Text {
  plan = planning.make(sample_plant(), order)
  text(order, plan, decks.write(sample_plant(), plan))
}

test "the sample's sheet" { expect sheet_for(sample_order()) == order_sheet.utf8_lossy() }

test "a name can't put control characters on the sheet" {
  var order = sample_order()
  order.ingredients[3].name = "salt\n\u{1b}[2J"
  expect sheet_for(order).lines().size == sheet_for(sample_order()).lines().size
  expect not sheet_for(order).contains("\u{1b}")
}

test "a sheet with no starter, and two loads of flour in its one batch" {
  ingredients: List<Ingredient> = [
    Ingredient { code: 1, name: "flour", percent: 100, flour: true },
    Ingredient { code: 2, name: "water", percent: 60 },
  ]

  expect sheet_for(Order { product: "PLAIN", dough_kg: 160, starter: none, ingredients }) == """
    PLAIN: 160 kg of dough in 1 batch

    Batch 1: 160 kg
      flour  silo  50 kg
      flour  silo  50 kg
      water  silo  60 kg

    Whole order   fresh  in starter   total  target
      flour      100 kg           -  100 kg  100 kg
      water       60 kg           -   60 kg   60 kg

    The old reader sees the same on both writers' cards.

    """
}
