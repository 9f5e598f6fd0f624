import ./old_cards { OldCards, Resolutions, View, Weighing }

// Each scale's step is its number plus one, so a mixed-up scale changes the weight.
const resolutions: Resolutions = [1, 2, 3, 4, 5, 6, 7, 8, 9, 10, 11, 12, 13, 14, 15, 16]

fn expect_same_as_old_writer(card: Card) {
  view = View {
    product: card.product,
    number: u16(card.number),
    batches: u16(card.batches),
    weighings: card.doses.map(dose => Weighing {
      ingredient: u16(dose.ingredient),
      scale: u8(dose.scale),
      milligrams: dose.steps * (dose.scale + 1),
    }),
  }

  expect card.pack() == OldCards.write(resolutions, view)
  expect OldCards.read(resolutions, card.pack()) == view
}

expect checksum("123456789") == 0x29b1  // The standard's check value.

test "both writers give the same bytes" (a: BatchNumber, b: BatchNumber, doses: Doses) {
  product: Product = each("A", "RYE-1", "ZZZZ-999")
  expect_same_as_old_writer(Card { product, number: min(a, b), batches: max(a, b), doses })
}

test "both writers agree with every field at its limit" {
  doses = List.filled(12, Dose { ingredient: 4095, scale: 15, steps: 65_535 })
  expect_same_as_old_writer(Card { product: "ZZZZ-999", number: 65_535, batches: 65_535, doses })
}

test "a product code that a card can't hold is refused" {
  expect Product.of(each("", "rye", "A B", "NINECHARS", "É")) is none
}
