// Tries the rules about cards on generated plants and orders, judging only by what the old reader
// sees on them. The arithmetic is written from the spec, and shares none of the planner's.
import ./batch_limits
import ./deck
import ./model
import ./old_cards { OldCards, Resolutions, View, Weighing }
import ./order { Ingredient, Order, Percent, Starter }
import ./plan
import ./plant { Plant, Scale }
import ./samples { dedicated_plant, on_cards, sample_order, sample_plant }
import ./sketches { Fraction, OrderSketch, PlantSketch, having, starter_code, starter_in_recipe }
import ./weights { Grams, Kilograms }

type Bowls = Int where 1 <= it <= 8
type Part = Int where 1 <= it <= 49

// Reads the bytes that would be saved, as the plant's mixer would.
fn read_back(plant: Plant, bytes: [u8]) -> List<View> {
  var steps: Resolutions = [0; 16]
  steps[0] = plant.hand_step_g.units
  for scale in plant.scales { steps[scale.number] = scale.step_g.units }
  bytes.chunks(64).map(card => OldCards.read(steps, card))
}

fn first_load(views: [View], code: Int) -> Weighing? {
  views.flat_map(view => view.weighings).first_where(weighing => weighing.ingredient == code)
}

fn batch_weight(view: View) -> Int { view.weighings.sum(weighing => weighing.milligrams) }

fn scale_of(plant: Plant, weighing: Weighing) -> read Scale? {
  plant.scales.first_where(scale => scale.number == weighing.scale)
}

fn step_of(plant: Plant, weighing: Weighing) -> Int {
  scale_of(plant, weighing)?.step_g.units else plant.hand_step_g.units
}

fn is_welcome(scale: Scale, order: Order, code: Int) -> Bool {
  touching = order.ingredients
      .filter(item => code == starter_code and item.in_starter > 0)
      .map(item => Int(item.code))
    + [code]

  (scale.only is not some(only) or only.value.any(listed => listed == code))
    and (scale.barred is not some(barred) or barred.value.all(listed => not touching.has(listed)))
}

fn expect_batches_fit(plant: Plant, order: Order, views: [View]) {
  for view in views {
    expect batch_weight(view) <= plant.bowl_kg.units
    for weighing in view.weighings {
      if scale_of(plant, weighing) is some(scale) {
        expect is_welcome(scale, order, weighing.ingredient)
        expect scale.min_kg.units <= weighing.milligrams <= scale.max_kg.units
      } else {
        whole_order = on_cards(views, weighing.ingredient)
        welcoming = plant.scales.filter(scale => is_welcome(scale, order, weighing.ingredient))
        expect welcoming.all(scale => whole_order < scale.min_kg.units * views.size)
      }
    }
  }
}

fn expect_even_batches(views: [View], code: Int, step: Int) {
  whole_order = on_cards(views, code)
  for at in 0..views.size {
    in_batch = on_cards(views[at..at + 1], code)
    expect (in_batch * views.size - whole_order).abs() < step * views.size
  }
}

// The milligrams in the tub, if that's less than the recipe calls for.
fn short_tub(order: Order) -> Int? {
  have = try order.starter?.have_kg
  if have.units < starter_in_recipe(order) { have.units } else { none }
}

// Weights are multiplied by the sums of the percentages, so that nothing is rounded.
fn expect_totals_on_target(plant: Plant, order: Order, views: [View]) {
  dough = i128(order.dough_kg.units)
  percent_sum = i128(order.ingredients.sum(item => item.percent.units))
  starter_sum = i128(order.ingredients.sum(item => item.in_starter.units))
  starter = on_cards(views, starter_code)
  starter_load = first_load(views, starter_code)
  expect (starter_load is none) == (starter_sum == 0)
  if starter_load is some(load) {
    step = step_of(plant, load)
    if short_tub(order) is some(have) {
      expect 0 <= have - starter < step
    } else {
      expect 0 <= dough * starter_sum - percent_sum * starter < percent_sum * step
    }

    if order.starter?.have_kg is some(have) { expect starter <= have.units }
    expect_even_batches(views, starter_code, step)
  }

  divisor = max(starter_sum, 1)
  for item in order.ingredients {
    fresh = on_cards(views, item.code)
    fresh_load = first_load(views, item.code)
    if item.in_starter < item.percent {
      expect fresh_load is not none
    } else if short_tub(order) is none {
      expect fresh_load is none
    }

    dosed = (divisor * fresh + i128(starter) * item.in_starter.units) * percent_sum
    target = divisor * dough * item.percent.units
    step = step_of(plant, fresh_load else starter_load else panic("nothing brings it"))
    expect 0 <= target - dosed < divisor * percent_sum * step
    expect_even_batches(views, item.code, step)
  }
}

// The milligrams that we can use of the starter, or that the recipe has of an ingredient outside
// it.
fn fresh_target(order: Order, name: Str) -> F64 {
  if name == "starter" and short_tub(order) is some(have) { return F64(have) }
  percent = match order.ingredients.first_where(item => item.name == name) {
    some(item) => F64(item.percent - item.in_starter)
    none => order.ingredients.sum(item => F64(item.in_starter))
  }

  F64(order.dough_kg.units) * percent / order.ingredients.sum(item => F64(item.percent))
}

fn expect_rules_kept(plant: Plant, order: Order) {
  planned = plan.make(plant, order) catch problem {
    if problem is :too_many_top_ups(count, _, top_ups) and short_tub(order) is not none {
      expect 12 < count <= order.ingredients.size + 1
      expect model.cards(plant, order) fails :too_many_things(count, top_ups)
      return
    }

    :too_light(name, batches) = problem else panic("these orders fit on cards")
    expect fresh_target(order, name) < F64(plant.hand_step_g.units * batches)
    expect model.cards(plant, order) fails :too_light(name)
    return
  }

  views = read_back(plant, deck.write(plant, planned).bytes)
  expect views == model.cards(plant, order)
  expect_batches_fit(plant, order, views)
  expect_totals_on_target(plant, order, views)
}

test "the cards keep every rule" (plant: PlantSketch, order: OrderSketch) {
  expect_rules_kept(plant.build(), order.build())
}

test "the cards keep every rule when the tub is short" (
  plant: PlantSketch,
  sketch: OrderSketch,
  part: Fraction,
) {
  order = sketch.recipe()
  needed = starter_in_recipe(order)
  expect_rules_kept(plant.build(), having(order, max(each(needed * part / 1001, needed - 1), 1)))
}

test "the cards keep every rule for an exact number of bowls, or a milligram off" (
  sketch: PlantSketch,
  order: OrderSketch,
  bowls: Bowls,
) {
  plant = sketch.build()
  dough_kg = Kilograms.units(bowls * plant.bowl_kg.units + each(-1, 0, 1))
  expect_rules_kept(plant, Order { ..order.build(), dough_kg })
}

test "the cards keep every rule when their dosing steps run out" (
  sketch: PlantSketch,
  order: OrderSketch,
  filler: Fraction,
) {
  plant = sketch.build()
  things = each(10, 11, 12, 13)
  crowded = order.with_things_to_dose(things, filler)
  if things == 13 {
    expect plan.make(plant, crowded) fails :too_many_ingredients(13)
    expect model.cards(plant, crowded) fails :too_many_things(13, [])
  } else {
    expect_rules_kept(plant, crowded)
  }
}

// The rye's top-up is a few hand steps, so that one more batch can make it too light to add. The
// bowl or the water's loads often call for that batch.
test "the cards keep every rule when a slight top-up meets a full card" (
  bowls: Bowls,
  hand: Part,
  short: Part,
) {
  plant = Plant { ..each(sample_plant(), dedicated_plant()), hand_step_g: Grams.units(100 * hand) }
  var order = Order {
    ..sample_order(),
    dough_kg: Kilograms(160 * bowls - each(0, 30)),
    starter: Starter { code: starter_code, name: "starter" },
  }

  for code in 50..each(56, 57) {
    order.ingredients.push(Ingredient { code, name: "{code}", percent: 1 })
  }

  expect_rules_kept(plant, having(order, starter_in_recipe(order) - 2_000 * short))
}

// Each limit is put at the cards' own extreme, or a milligram to either side of it.
test "an order is refused exactly when one of its cards breaks a limit" (
  plant_sketch: PlantSketch,
  order_sketch: OrderSketch,
) {
  free = plant_sketch.build()
  order = order_sketch.build()
  planned = plan.make(free, order) catch :too_light(_, _) { return }
  views = read_back(free, deck.write(free, planned).bytes)
  lightest = views.map(view => batch_weight(view)).min() else panic("a deck has cards")
  by_hand = views.flat_map(
    view => view.weighings
      .filter(weighing => weighing.scale == 0)
      .map(weighing => on_cards([view], weighing.ingredient))
  )

  for (hand_margin, bowl_margin) in [(0, 0), (1, 1), (-1, 0), (0, -1), (-1, -1)] {
    most = (by_hand.max() else 2) + hand_margin
    least = min(lightest - bowl_margin, free.bowl_kg.units)
    plant = Plant {
      ..free,
      hand_max_kg: Kilograms.units(most),
      bowl_min_kg: Kilograms.units(least),
    }

    expect plan.make(plant, order) == planned
    if by_hand.first_where(weight => weight > most) is some(weight) {
      expect batch_limits.check(plant, planned) fails :too_much_by_hand(_, weight, most)
    } else if lightest < least {
      expect batch_limits.check(plant, planned) fails :batch_too_light(lightest, least)
    } else {
      batch_limits.check(plant, planned)
    }
  }
}

// Every weight here is whole kilograms in each batch, so nothing is lost to rounding.
test "an order that fills its bowls to the brim takes no extra batch" (
  bowls: Bowls,
  rye: Part,
  water: Part,
  starter: Part,
) {
  order = Order {
    product: "BRIM",
    dough_kg: Kilograms.units(bowls * (100 + water + starter) * 1_000_000),
    starter: Starter { code: starter_code, name: "starter" },
    ingredients: [
      Ingredient {
        code: 1,
        name: "wheat",
        percent: Percent(100 - rye),
        in_starter: Percent(starter),
        flour: true,
      },
      Ingredient { code: 2, name: "rye", percent: Percent(rye), flour: true },
      Ingredient {
        code: 3,
        name: "water",
        percent: Percent(water + starter),
        in_starter: Percent(starter),
      },
    ],
  }

  plant = Plant { ..sample_plant(), bowl_kg: Kilograms(100 + water + starter) }
  views = deck.write(plant, plan.make(plant, order)).views
  expect views.map(view => batch_weight(view)) == List.filled(bowls, plant.bowl_kg.units)
  expect_rules_kept(plant, order)
}

test "a tiny scale can force so many batches that a trace is too light to weigh" {
  tiny = Scale { number: 1, name: "tiny", step_g: 0.5, min_kg: 0.0005, max_kg: 0.001 }
  plant = Plant { bowl_kg: 20.180001, hand_step_g: 0.01, scales: [tiny] }
  order = Order {
    product: "ANY",
    dough_kg: 20.999983,
    starter: none,
    ingredients: [
      Ingredient { code: 1, name: "1", percent: 100, flour: true },
      Ingredient { code: 2, name: "2", percent: 0.013 },
    ],
  }

  expect plan.make(plant, order) fails :too_light("2", 273)
  expect_rules_kept(plant, order)
}

test "the largest numbers that the files allow don't overflow" {
  largest = Scale { number: 15, name: "largest", step_g: 10_000, min_kg: 10, max_kg: 655_350 }
  plant = Plant { bowl_kg: 1_000_000, hand_step_g: each(0.001, 10_000), scales: [largest] }
  var ingredients: List<Ingredient> = [
    Ingredient { code: 1, name: "flour", percent: 100, in_starter: 50, flour: true },
  ]
  for code in 100..400 {
    ingredients.push(Ingredient {
      code,
      name: "{code}",
      percent: 1000,
      in_starter: if code < 109 { 500 } else { 1000 },
    })
  }

  starter = Starter { code: starter_code, name: "starter" }
  expect_rules_kept(plant, Order { product: "LARGEST", dough_kg: 1_000_000, starter, ingredients })
}
