// Plants and orders for generated tests. Any sketch builds one that the command would read.
import ./card { IngredientCode }
import ./order { FourPlaces, Ingredient, Order, Starter }
import ./plant { Codes, Plant, Scale }
import ./weights { Grams, Kilograms }

table Resolution | milligrams: Int {
  fine           | 500
  odd            | 7_000
  medium         | 20_000
  coarse         | 250_000
}

// The most that a part can be, in the units of a Percent.
table Magnitude | limit: Int {
  trace         | 300
  minor         | 30_000
  major         | 900_000
}

type Sixteenths = Int where 0 <= it <= 16
pub type Fraction = Int where 1 <= it <= 1000

// A code in a scale's list. The sketched orders number their ingredients from 1.
type Listed = starter | ingredient(Sixteenths)
type ListSketch = List<Listed> where it.size <= 8

data ScaleSketch {
  resolution: Resolution,
  least: u8,
  spare: u16,
  only: ListSketch?,
  barred: ListSketch?,
}

data FlourSketch { size: Fraction, in_starter: Sixteenths? }
data PartSketch { magnitude: Magnitude, size: Fraction, in_starter: Sixteenths? }

type ScaleSketches = List<ScaleSketch> where it.size <= 4
type FlourSketches = List<FlourSketch> where it.size <= 3
type PartSketches = List<PartSketch> where it.size <= 6

// With no `hand`, hand additions are finer than any scale. `has_lists` keeps plants with no lists
// at all common.
pub type PlantSketch {
  bowl: Fraction,
  hand: Resolution?,
  numbering: Sixteenths,
  scales: ScaleSketches,
  has_lists: Bool,
}

// What's in the tub: thousandths of what the recipe calls for, a few grams less, or no less.
type Tub = part(Fraction) | grams_short(u8) | milligrams_spare(u8)

// The main flour is what the other flours leave of 100 percent.
pub type OrderSketch {
  dough: Fraction,
  prefermented: Sixteenths?,
  flours: FlourSketches,
  parts: PartSketches,
  tub: Tub?,
}

pub const starter_code = 99

// Leaves out any code that's been used, since a scale can't have one twice.
fn unused_codes(sketch: [Listed], edit used: Set<Int>) -> Codes {
  var codes = List<IngredientCode>()
  for listed in sketch {
    code = if listed is :ingredient(at) { at % 8 + 1 } else { starter_code }
    if used.add(code) { codes.push(code) }
  }

  Frozen.of(codes)
}

pub fn PlantSketch.build(self) -> Plant {
  var scales = List<Scale>()
  for at, sketch in @scales {
    step = sketch.resolution.milligrams
    least = Int(sketch.least) + 1

    // Each scale takes about 5 kg or more, so that an order has few enough batches to check
    // quickly.
    most = min(2 * least + 5_000_000 / step + sketch.spare, 65_535)
    number = (@numbering + 7 * at) % 15 + 1
    var used = Set<Int>()
    only = sketch.only.map(list => unused_codes(list, edit used))
    barred = sketch.barred.map(list => unused_codes(list, edit used))
    scales.push(Scale {
      number,
      name: "scale {number}",
      step_g: Grams.units(step),
      min_kg: Kilograms.units(least * step),
      max_kg: Kilograms.units(most * step),
      only: if @has_lists { only } else { none },
      barred: if @has_lists { barred } else { none },
    })
  }

  bowl_kg = Kilograms.units(20_000_000 + @bowl * 180_001)
  Plant { bowl_kg, hand_step_g: Grams.units(@hand?.milligrams else 10), scales }
}

fn add(
  edit ingredients: List<Ingredient>,
  units: Int,
  in_starter: Sixteenths?,
  flour: Bool = false,
) {
  code = ingredients.size + 1
  ingredients.push(Ingredient {
    code,
    name: "{code}",
    percent: FourPlaces.units(units),
    in_starter: FourPlaces.units(units * (in_starter else 0) / 16),
    flour,
  })
}

// The milligrams of starter that an order's recipe calls for, rounded down.
pub fn starter_in_recipe(order: Order) -> Int {
  fermented = i128(order.ingredients.sum(item => item.in_starter.units))
  Int(fermented * order.dough_kg.units / order.ingredients.sum(item => item.percent.units))
}

// Returns the order with this many milligrams in its tub, if it has a starter.
pub fn having(order: Order, milligrams: Int) -> Order {
  starter = order.starter.map(it => Starter { ..it, have_kg: Kilograms.units(milligrams) })
  Order { ..order, starter }
}

pub fn OrderSketch.build(self) -> Order {
  order = @recipe()
  tub = @tub else return order
  needed = starter_in_recipe(order)
  have = match tub {
    :part(thousandths) => needed * thousandths / 1000
    :grams_short(grams) => needed - 1000 * Int(grams) - 1
    :milligrams_spare(spare) => needed + spare
  }

  having(order, max(have, 1))
}

// The order with no `have_kg`.
pub fn OrderSketch.recipe(self) -> Order {
  var ingredients = List<Ingredient>()
  add(
    edit ingredients,
    1_000_000 - @flours.sum(flour => 333 * flour.size),
    @prefermented,
    flour: true,
  )
  for flour in @flours {
    add(edit ingredients, 333 * flour.size, flour.in_starter, flour: true)
  }

  for part in @parts {
    add(edit ingredients, 100 + part.magnitude.limit * part.size / 1000, part.in_starter)
  }

  has_starter = ingredients.any(item => item.in_starter > 0)
  starter: Starter? = if has_starter {
    Starter { code: starter_code, name: "starter" }
  } else {
    none
  }

  Order {
    product: "ANY",
    dough_kg: Kilograms.units(20_000_000 + @dough * 999_983),
    starter,
    ingredients,
  }
}

// Adds ingredients until the order has at least this many things to dose, counting its starter.
pub fn OrderSketch.with_things_to_dose(self, things: Int, size: Fraction) -> Order {
  order = @build()
  var ingredients: List<Ingredient> = copy order.ingredients
  fresh_count = things - if order.starter is none { 0 } else { 1 }
  while ingredients.count(item => item.in_starter < item.percent) < fresh_count {
    add(edit ingredients, 10_000 + 20 * size * ingredients.size, none)
  }

  Order { ..order, ingredients }
}
