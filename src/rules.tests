// Tries the rules in NOTES.md on generated plants and orders, judging only by what the old reader
// sees on the cards. The arithmetic is written from the spec, and shares none of the planner's.
import ./deck
import ./model
import ./old_cards { View, Weighing }
import ./order { FourPlaces, Ingredient, Order, Starter }
import ./plan
import ./plant { Plant, Scale }
import ./weights { Grams, Kilograms }

table Resolution | milligrams: Int {
  fine           | 500
  odd            | 7_000
  medium         | 20_000
  coarse         | 250_000
}

// The most that a part can be, in the units of a Percent.
table Magnitude | limit: Int {
  trace         | 300
  minor         | 30_000
  major         | 900_000
}

type Sixteenths = Int where 0 <= it <= 16
type Fraction = Int where 1 <= it <= 1000

data ScaleSketch { resolution: Resolution, least: u8, spare: u16 }
data PartSketch { magnitude: Magnitude, size: Fraction, in_starter: Sixteenths? }

type ScaleSketches = List<ScaleSketch> where it.size <= 4
type PartSketches = List<PartSketch> where it.size <= 6

const starter_code = 99
const hand_step = 10

fn plant_of(bowl: Fraction, sketches: ScaleSketches) -> Plant {
  var scales = List<Scale>()
  for at, sketch in sketches {
    step = sketch.resolution.milligrams
    least = Int(sketch.least) + 1

    // Each scale takes about 5 kg or more, so that an order has few enough batches to check
    // quickly.
    most = min(2 * least + 5_000_000 / step + sketch.spare, 65_535)
    scales.push(Scale {
      number: at + 1,
      name: "scale",
      step_g: Grams.units(step),
      min_kg: Kilograms.units(least * step),
      max_kg: Kilograms.units(most * step),
    })
  }

  bowl_kg = Kilograms.units(20_000_000 + bowl * 180_001)
  Plant { bowl_kg, hand_step_g: Grams.units(hand_step), scales }
}

fn ingredient_of(code: Int, units: Int, in_starter: Sixteenths?) -> Ingredient {
  Ingredient {
    code,
    name: "{code}",
    percent: FourPlaces.units(units),
    in_starter: FourPlaces.units(units * (in_starter else 0) / 16),
    flour: code == 1,
  }
}

fn order_of(dough: Fraction, prefermented: Sixteenths?, parts: PartSketches) -> Order {
  var ingredients: List<Ingredient> = [ingredient_of(1, 1_000_000, prefermented)]
  for at, part in parts {
    units = 100 + part.magnitude.limit * part.size / 1000
    ingredients.push(ingredient_of(at + 2, units, part.in_starter))
  }

  has_starter = ingredients.any(item => item.in_starter > 0)
  starter: Starter? = if has_starter {
    Starter { code: starter_code, name: "starter" }
  } else {
    none
  }

  Order {
    product: "ANY",
    dough_kg: Kilograms.units(20_000_000 + dough * 999_983),
    starter,
    ingredients,
  }
}

fn weighings_of(views: [View], code: Int) -> List<Weighing> {
  views.flat_map(view => view.weighings.filter(weighing => weighing.ingredient == code))
}

fn total(weighings: [Weighing]) -> Int { weighings.sum(weighing => weighing.milligrams) }

fn scale_of(plant: Plant, weighing: Weighing) -> read Scale? {
  plant.scales.first_where(scale => scale.number == weighing.scale)
}

fn step_of(plant: Plant, weighing: Weighing) -> Int {
  scale_of(plant, weighing)?.step_g.units else hand_step
}

fn expect_batches_fit(plant: Plant, views: [View]) {
  for view in views {
    expect total(view.weighings) <= plant.bowl_kg.units
    for weighing in view.weighings {
      if scale_of(plant, weighing) is some(scale) {
        expect scale.min_kg.units <= weighing.milligrams <= scale.max_kg.units
      } else {
        whole_order = total(weighings_of(views, weighing.ingredient))
        expect plant.scales.all(scale => whole_order < scale.min_kg.units * views.size)
      }
    }
  }
}

fn expect_even_batches(views: [View], code: Int, step: Int) {
  whole_order = total(weighings_of(views, code))
  for at in 0..views.size {
    in_batch = total(weighings_of(views[at..at + 1], code))
    expect (in_batch * views.size - whole_order).abs() < step * views.size
  }
}

// Weights are multiplied by the sums of the percentages, so that nothing is rounded.
fn expect_totals_on_target(plant: Plant, order: Order, views: [View]) {
  dough = i128(order.dough_kg.units)
  percent_sum = i128(order.ingredients.sum(item => item.percent.units))
  starter_sum = i128(order.ingredients.sum(item => item.in_starter.units))
  starter = weighings_of(views, starter_code)
  expect starter.is_empty() == (starter_sum == 0)
  if starter.first() is some(load) {
    step = step_of(plant, load)
    expect 0 <= dough * starter_sum - percent_sum * total(starter) < percent_sum * step
    expect_even_batches(views, starter_code, step)
  }

  divisor = max(starter_sum, 1)
  for item in order.ingredients {
    fresh = weighings_of(views, item.code)
    expect fresh.is_empty() == (item.in_starter == item.percent)

    dosed = (divisor * total(fresh) + i128(total(starter)) * item.in_starter.units) * percent_sum
    target = divisor * dough * item.percent.units
    step = step_of(plant, if fresh.is_empty() { starter[0] } else { fresh[0] })
    expect 0 <= target - dosed < divisor * percent_sum * step
    expect_even_batches(views, item.code, step)
  }
}

// The milligrams that the recipe calls for of the starter, or of an ingredient outside it.
fn fresh_target(order: Order, name: Str) -> F64 {
  percent = match order.ingredients.first_where(item => item.name == name) {
    some(item) => F64(item.percent - item.in_starter)
    none => order.ingredients.sum(item => F64(item.in_starter))
  }

  F64(order.dough_kg.units) * percent / order.ingredients.sum(item => F64(item.percent))
}

fn expect_rules_kept(plant: Plant, order: Order) {
  planned = plan.make(plant, order) catch problem {
    :too_light(name, batches) = problem else panic("these orders fit on cards")
    expect fresh_target(order, name) < F64(hand_step * batches)
    expect model.cards(plant, order) fails :too_light(name)
    return
  }

  views = deck.write(plant, planned).views
  expect views == model.cards(plant, order)
  expect_batches_fit(plant, views)
  expect_totals_on_target(plant, order, views)
}

test "the cards keep every rule" (
  bowl: Fraction,
  scales: ScaleSketches,
  dough: Fraction,
  prefermented: Sixteenths?,
  parts: PartSketches,
) {
  expect_rules_kept(plant_of(bowl, scales), order_of(dough, prefermented, parts))
}

test "a tiny scale can force so many batches that a trace is too light to weigh" {
  tiny = Scale { number: 1, name: "tiny", step_g: 0.5, min_kg: 0.0005, max_kg: 0.001 }
  plant = Plant { ..plant_of(1, []), scales: [tiny] }
  order = order_of(1, none, [PartSketch { magnitude: :minor, size: 1, in_starter: none }])
  expect plan.make(plant, order) fails :too_light("2", 273)
  expect_rules_kept(plant, order)
}
