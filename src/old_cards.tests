// These tests call the real C code, in its sandbox.
import codec

// Hand additions go by 0.1 g, and scale 1 by 100 g.
const resolutions: Resolutions = [100, 100_000, 0, 0, 0, 0, 0, 0, 0, 0, 0, 0, 0, 0, 0, 0]

fn sample() -> View {
  View {
    product: "RYE-1",
    number: 2,
    batches: 3,
    weighings: [
      Weighing { ingredient: 0x123, scale: 1, milligrams: 50_000_000 },
      Weighing { ingredient: 7, scale: 0, milligrams: 4_500 },
    ],
  }
}

// Worked out from the layout in card.h, with the checksum from another implementation.
fn sample_card() -> List<u8> {
  hex = "42125259452d3120202000020003123101f40070002d" + "00".repeat(40) + "286b"
  codec.from_hex(hex) else panic("that's hex")
}

fn write_one(ingredient: u16, scale: u8, milligrams: Int) -> List<u8> {
  weighing = Weighing { ingredient, scale, milligrams }
  OldCards.write(resolutions, View { ..sample(), weighings: [weighing] })
}

test "the writer and the reader follow the layout" {
  expect OldCards.write(resolutions, sample()) == sample_card()
  expect OldCards.read(resolutions, sample_card()) == sample()
}

test "a card with every field at its limit reads back" {
  largest = Weighing { ingredient: 4095, scale: 1, milligrams: 6_553_500_000 }
  weighings = List.filled(12, largest)
  view = View { product: "ZZZZ-999", number: 65_535, batches: 65_535, weighings }
  expect OldCards.read(resolutions, OldCards.write(resolutions, view)) == view
}

test "the writer refuses a header that a card can't hold" {
  product = each("", "rye", "A B", "A\0B", "NINECHARS")
  expect OldCards.write(resolutions, View { ..sample(), product }) fails :bad_product
  expect OldCards.write(resolutions, View { ..sample(), number: each(0, 4) }) fails :bad_batch

  weighings = List.filled(each(0, 13), sample().weighings[0])
  expect OldCards.write(resolutions, View { ..sample(), weighings }) fails :bad_dose_count
}

test "the writer refuses a dose that a card can't hold" {
  expect write_one(each(0, 4096), 0, 100) fails :bad_ingredient
  expect write_one(1, each(2, 16), 100) fails :bad_scale
  expect write_one(1, 0, each(-100, 0, 150, 6_553_600)) fails :bad_weight
}

test "the reader refuses a card with any bit flipped" {
  for bit in 0..512 {
    var card = sample_card()
    card[bit / 8] ^= u8(1 << (bit % 8))
    expect OldCards.read(resolutions, card) fails :bad_checksum
  }
}

test "the reader refuses a card of the wrong size, or for another plant's scales" {
  expect OldCards.read(resolutions, List.filled(each(0, 63, 65), u8(0))) fails :bad_size
  expect OldCards.read([0; 16], sample_card()) fails :bad_scale
}
