import ./deck as decks
import ./plan as planning
import ./samples { order_sheet, sample_order, sample_plant }

fn sheet_for(order: Order) -> Text {
  plan = planning.make(sample_plant(), order)
  text(order, plan, decks.write(sample_plant(), plan))
}

test "the sample's sheet" { expect sheet_for(sample_order()) == order_sheet.utf8_lossy() }

test "a name can't put control characters on the sheet" {
  var order = sample_order()
  order.ingredients[3].name = "salt\n\u{1b}[2J"
  expect sheet_for(order).lines().size == sheet_for(sample_order()).lines().size
  expect not sheet_for(order).contains("\u{1b}")
}
