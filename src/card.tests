import ./old_cards { OldCards, Resolutions, View, Weighing }

// Each scale's step is its number plus one, so a mixed-up scale changes the weight.
const resolutions: Resolutions = [1, 2, 3, 4, 5, 6, 7, 8, 9, 10, 11, 12, 13, 14, 15, 16]

fn expect_same_as_old_writer(card: Card) {
  view = View {
    product: card.product,
    number: u16(card.number),
    batches: u16(card.batches),
    weighings: card.doses.map(dose => Weighing {
      ingredient: u16(dose.ingredient),
      scale: u8(dose.scale),
      milligrams: dose.steps * (dose.scale + 1),
    }),
  }

  expect card.pack() == OldCards.write(resolutions, view)
  expect OldCards.read(resolutions, card.pack()) == view
}

expect checksum("123456789") == 0x29b1  // The standard's check value.

test "both writers give the same bytes" (a: BatchNumber, b: BatchNumber, doses: Doses) {
  product: Product = each("A", "RYE-1", "ZZZZ-999")
  expect_same_as_old_writer(Card { product, number: min(a, b), batches: max(a, b), doses })
}

test "both writers agree with every field at its limit" {
  doses = List.filled(12, Dose { ingredient: 4095, scale: 15, steps: 65_535 })
  expect_same_as_old_writer(Card { product: "ZZZZ-999", number: 65_535, batches: 65_535, doses })
}

test "a product code that a card can't hold is refused" {
  expect Product.of(each("", "rye", "A B", "NINECHARS", "É")) is none
}

// Has the old reader read a good card with one byte changed, and its checksum made to match.
fn read_altered(at: Size, byte: u8) -> View {
  doses: Doses = [Dose { ingredient: 1, scale: 0, steps: 1 }]
  var bytes = Card { product: "RYE", number: 1, batches: 2, doses }.pack()
  bytes.truncate(62)
  bytes[at] = byte
  bytes.put_be16(checksum(bytes))
  OldCards.read(resolutions, bytes)
}

test "the old reader refuses a wrongly packed card, even if its checksum is right" {
  expect read_altered(11, 2).number == 2
  expect read_altered(0, 'C') fails :bad_version
  expect read_altered(1, 0x21) fails :bad_version
  expect read_altered(1, each(0x10, 0x1d)) fails :bad_dose_count
  expect read_altered(3, each(0, ' ', 'y')) fails :bad_product
  expect read_altered(11, each(0, 3)) fails :bad_batch
  expect read_altered(15, 0) fails :bad_ingredient
  expect read_altered(17, 0) fails :bad_weight
  expect read_altered(each(18, 61), 1) fails :bad_dose_count
}
