import ./order { Ingredient, Percent, Starter }
import ./samples { codes, dedicated_plant, sample_order, sample_plant }
import ./sketches { having }
import ./weights { InputWeight, Kilograms }

fn plain_order(dough_kg: InputWeight, extras: [Percent]) -> Order {
  var ingredients: List<Ingredient> = [
    Ingredient { code: 1, name: "flour", percent: 100, flour: true },
  ]
  for at, percent in extras {
    ingredients.push(Ingredient { code: at + 2, name: "extra", percent })
  }

  Order { product: "PLAIN", dough_kg, starter: none, ingredients }
}

// Each dose's ingredient, scale and steps.
fn doses(plan: Plan, number: BatchNumber) -> List<(Int, Int, Int)> {
  plan.card(number).doses.map(dose => (Int(dose.ingredient), Int(dose.scale), Int(dose.steps)))
}

// 450 kg has 261.622 kg of flour, which calls for 70.638 kg of starter, or 3531 steps of 20 g.
// Those leave 222.385 kg of white flour and 151.749 kg of water.
test "the sample order, worked by hand" {
  plan = make(sample_plant(), sample_order())
  expect plan.batches == 3
  expect doses(plan, 1) == [(90, 2, 1177), (1, 1, 741), (10, 1, 506), (20, 3, 1744), (30, 0, 35)]
  expect doses(plan, 2) == doses(plan, 1)
  expect doses(plan, 3) == [(90, 2, 1177), (1, 1, 741), (10, 1, 505), (20, 3, 1744), (30, 0, 34)]
}

test "a bowl can be filled exactly, and no further" {
  expect make(sample_plant(), plain_order(160, [60])).batches == 1
  expect make(sample_plant(), plain_order(320, [60])).batches == 2
  expect make(sample_plant(), plain_order(320.2, [60])).batches == 3
}

test "a batch is added if a leftover step would overfill the bowl" {
  // In two batches, the first would have 157.6 kg of flour and 2.442 kg of salt.
  order = plain_order(320, [1.55])
  in_two = in_batches(sample_plant(), order, allowed_for(sample_plant(), order), 2)
  expect doses(in_two, 1) == [(1, 1, 788), (1, 1, 788), (2, 3, 2442)]
  expect make(sample_plant(), order).batches == 3
}

test "a batch is added if the loads wouldn't fit on a card" {
  // In one batch the flour takes two loads, which would make 13 dosing steps.
  plan = make(sample_plant(), plain_order(111, List.filled(11, Percent(1))))
  expect plan.batches == 2 and plan.card(1).doses.size == 12
}

test "a coarse starter scale doesn't throw off finely weighed water" {
  order = Order {
    product: "SPONGE",
    dough_kg: 20.09,
    starter: Starter { code: 9, name: "sponge" },
    ingredients: [
      Ingredient { code: 1, name: "flour", percent: 100, in_starter: 90, flour: true },
      Ingredient { code: 2, name: "water", percent: 100, in_starter: 90 },
    ],
  }

  // Of 18.081 kg of starter, the silo doses 18, so 9 kg comes off each target of 10.045 kg.
  scales = sample_plant().scales.filter(scale => scale.name != "mid")
  plan = make(Plant { ..sample_plant(), scales }, order)
  expect doses(plan, 1) == [(9, 1, 180), (1, 3, 1045), (2, 3, 1045)]
}

test "an order that no cards can hold is refused" {
  plant = sample_plant()
  expect make(plant, plain_order(100, List.filled(12, Percent(1)))) fails :too_many_ingredients(13)
  expect make(plant, plain_order(10, [0.0009])) fails :too_light("extra", 1)
  expect make(Plant { ..plant, bowl_kg: 1 }, plain_order(65_535, [])).batches == 65_535
  expect make(Plant { ..plant, bowl_kg: 1 }, plain_order(65_536, [])) fails :too_many_batches
}

test "what's too heavy for one load takes several dosing steps, side by side" {
  silo = sample_plant().scales[0]
  plant = Plant { ..sample_plant(), bowl_kg: 400, scales: [silo] }
  expect doses(make(plant, plain_order(320.2, [100])), 1)
    == [(1, 1, 534), (1, 1, 534), (1, 1, 533), (2, 1, 534), (2, 1, 534), (2, 1, 533)]
}

test "what no scale may take is added by hand, in loads, even if it's the starter" {
  var plant = sample_plant()
  for edit scale in plant.scales { scale.barred = codes([2]) }

  // The starter has the rye. A load by hand is at most 6.5535 kg.
  expect doses(make(plant, sample_order()), 1).filter(dose => dose.0 == 90)
    == [(90, 0, 58_865), (90, 0, 58_865), (90, 0, 58_865), (90, 0, 58_865)]
}

test "a dose under one hand step is refused if the scale that could weigh it may not" {
  var plant = Plant { ..sample_plant(), hand_step_g: 100 }
  order = plain_order(10, [0.9])
  expect doses(make(plant, order), 1) == [(1, 2, 495), (2, 3, 89)]

  plant.scales[2].barred = codes([2])
  expect make(plant, order) fails :too_light("extra", 1)
}

test "water goes through its meter in two loads, though a shared scale would take one" {
  expect doses(make(dedicated_plant(), sample_order()), 1)
    == [(90, 2, 1177), (1, 1, 741), (10, 4, 506), (10, 4, 506), (20, 3, 1744), (30, 0, 35)]
}

test "flour that's too light for its silo goes on a shared scale" {
  expect doses(make(dedicated_plant(), Order { ..sample_order(), dough_kg: 18 }), 1)
    == [(90, 3, 2825), (1, 2, 444), (10, 4, 121), (20, 3, 209), (30, 0, 4)]
}

test "a starter goes on the scale that lists it, even if that takes more batches" {
  var plant = sample_plant()
  plant.scales.push(Scale {
    number: 5,
    name: "tub",
    step_g: 10,
    min_kg: 1,
    max_kg: 2,
    only: codes([90]),
  })

  // The other four things leave eight loads, and 70.63 kg takes nine in each of four batches.
  plan = make(plant, sample_order())
  expect plan.batches == 5 and doses(plan, 1).count(dose => dose.0 == 90 and dose.1 == 5) == 8
}

// 60 kg of starter has 22.222 kg of white flour, 11.111 kg of rye and 26.667 kg of water. That
// leaves 226.318 kg, 1.969 kg and 156.468 kg to weigh.
test "a short starter's rye is topped up, though the recipe has none outside it" {
  plan = make(sample_plant(), having(sample_order(), 60_000_000))
  expect plan.lines().map(line => line.weight())
    == [60_000_000, 226_300_000, 1_969_000, 156_400_000, 5_232_000, 10_400]
  expect doses(plan, 1)
    == [(90, 2, 1000), (1, 1, 755), (2, 3, 657), (10, 1, 522), (20, 3, 1744), (30, 0, 35)]
}

test "a shortage that's lost in the starter's rounding tops nothing up" {
  plant = sample_plant()
  expect make(plant, having(sample_order(), 70_620_000)) == make(plant, sample_order())
  expect doses(make(plant, having(sample_order(), 70_619_999)), 1).has((2, 0, 24))
}

// 100 kg of flour, in two batches. Its 40.04 kg of poolish has all 40 g of the yeast.
fn poolish_order() -> Order {
  Order {
    product: "POOLISH",
    dough_kg: 170.04,
    starter: Starter { code: 9, name: "poolish" },
    ingredients: [
      Ingredient { code: 1, name: "flour", percent: 100, in_starter: 20, flour: true },
      Ingredient { code: 2, name: "water", percent: 70, in_starter: 20 },
      Ingredient { code: 3, name: "yeast", percent: 0.04, in_starter: 0.04 },
    ],
  }
}

test "yeast is topped up if it can be weighed, though less than a starter's step is missing" {
  expect make(sample_plant(), having(poolish_order(), 30_000_000)).fresh_dosed(3) == 10_000
  expect make(sample_plant(), having(poolish_order(), 39_820_000)).fresh_dosed(3) == 200
}

test "a top-up that's too light to weigh is left out, unless a starter's step is missing" {
  expect make(sample_plant(), having(poolish_order(), 39_840_000)).fresh_dosed(3) == 0

  // The poolish is weighed in steps of 20 g, and half of it has 20 g of yeast.
  coarse = Plant { ..sample_plant(), hand_step_g: 50 }
  expect make(coarse, having(poolish_order(), 20_040_000)).fresh_dosed(3) == 0
  expect make(coarse, having(poolish_order(), 20_020_000)) fails :too_light("yeast", 2)
}

test "a top-up only goes on a scale that may take it" {
  var plant = sample_plant()
  plant.scales[2].barred = codes([2])

  // The 1.96998 kg of rye is 19,699 hand steps, and the first batch gets the extra one.
  expect doses(make(plant, having(sample_order(), 60_000_000)), 1).has((2, 0, 6567))
}

test "a top-up can be the 12th thing to dose, but not the 13th" {
  var order = poolish_order()
  for code in 10..18 {
    order.ingredients.push(Ingredient { code, name: "extra", percent: 1 })
  }

  expect doses(make(sample_plant(), having(order, 30_000_000)), 1).size == 12

  // In over 100 batches the yeast would be left out, and the rest would fit.
  order.ingredients.push(Ingredient { code: 18, name: "extra", percent: 1 })
  expect doses(make(sample_plant(), order), 1).size == 12
  expect make(sample_plant(), having(order, 30_000_000)) fails :too_many_top_ups(13, "poolish", [
    "yeast",
  ])

  // The malt is too light to weigh, so it isn't counted or named.
  order.ingredients.push(Ingredient { code: 5, name: "malt", percent: 0.0001, in_starter: 0.0001 })
  order.ingredients.push(Ingredient { code: 4, name: "honey", percent: 1, in_starter: 1 })
  expect make(sample_plant(), having(order, 30_000_000)) fails :too_many_top_ups(14, "poolish", [
    "yeast", "honey",
  ])
}
