// Every weight is exact. Files give grams or kilograms, whose `units` are milligrams.

// A thousand tonnes, which keeps the arithmetic from overflowing.
const max_milligrams = 1_000_000_000_000

pub type Milligrams = Int where 0 <= it <= max_milligrams
pub type Grams = Decimal(3)
pub type Kilograms = Decimal(6)

// Any weight in kilograms that a plant's or an order's file gives.
pub type InputWeight = Kilograms where 0 < it <= 1_000_000, "must be above 0, and at most 1000000"

// Shows a weight in kilograms, or in grams if it's less than one.
pub fn show(milligrams: Int) -> Text {
  if milligrams < 1_000_000 {
    "{Grams.units(milligrams).text().without_trailing_zeros()} g"
  } else {
    "{Kilograms.units(milligrams).text().without_trailing_zeros()} kg"
  }
}

expect show(1) == "0.001 g" and show(999_999) == "999.999 g"
expect show(1_000_000) == "1 kg" and show(120_500_000) == "120.5 kg"

// Rounds a weight to the nearest gram, if it's a kilogram or more.
pub fn rounded(milligrams: Int) -> Int {
  if milligrams < 1_000_000 { milligrams } else { (milligrams + 500) / 1000 * 1000 }
}

pub fn show_rounded(milligrams: Int) -> Text { show(rounded(milligrams)) }

expect show_rounded(999_999) == "999.999 g"
expect show_rounded(1_000_499) == "1 kg" and show_rounded(1_000_500) == "1.001 kg"
