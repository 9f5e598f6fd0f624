import ./deck as decks
import ./order { Ingredient, Percent }
import ./plan as planning
import ./plant { Step }
import ./samples { edited, on_cards, order_sheet, sample_order, sample_plant }
import ./sketches { Fraction, OrderSketch, PlantSketch, having, starter_code, starter_in_recipe }
import ./weights { Grams, Kilograms }

// An order's plan and cards, and its sheet without the table by scale.
data Made { plan: Plan, deck: Deck, sheet: Text }

// This fails as the planner does.
fn make_all(plant: Plant, order: Order) -> Made {
  plan = planning.make(plant, order)
  deck = decks.write(plant, plan)
  sheet = text(plant, order, plan, deck)
  Made { plan, deck, sheet }
}

fn sheet_for(order: Order) -> Text { make_all(sample_plant(), order).sheet }

fn warnings_for(plant: Plant, order: Order) -> Text {
  plan = planning.make(plant, order)
  warnings(order, plan, totals_of(order, plan))
}

test "the sample's sheet" { expect sheet_for(sample_order()) == order_sheet.utf8_lossy() }

test "a name can't put control characters on the sheet" {
  var order = sample_order()
  order.ingredients[3].name = "salt\n\u{1b}[2J"
  expect sheet_for(order).lines().size == sheet_for(sample_order()).lines().size
  expect not sheet_for(order).contains("\u{1b}")
}

test "a short starter's name can't put control characters on the sheet" {
  var order = having(sample_order(), 60_000_000)
  if edit order.starter is some(starter) { starter.name = "le\nvain\u{1b}" }
  expect sheet_for(order).lines()[1]
    == "Short of le\u{fffd}vain\u{fffd}: 60 kg instead of 70.638 kg"
}

test "a shortage is shown even if the doses are those of a full tub" {
  expect sheet_for(having(sample_order(), 70_637_891))
    == edited(order_sheet, "batches\n", "batches\nShort of levain: 70.62 kg instead of 70.638 kg\n")
}

test "a shortage gives the doses exactly, and rounds only the recipe's weight" {
  plant = Plant { ..sample_plant(), scales: [], bowl_kg: 20 }
  order = having(sample_order(), 60_000_199)
  expect warnings_for(plant, order) == "Short of levain: 60.0001 kg instead of 70.638 kg\n"
}

test "a recipe's weight that rounds to the dosed one is shown to the milligram" {
  plant = Plant { ..sample_plant(), scales: [] }
  order = having(Order { ..sample_order(), dough_kg: 6.373 }, 1_000_000)
  expect warnings_for(plant, order) == """
    Short of levain: 1 kg instead of 1.000389 kg
    Low on ascorbic acid: 0.1 g instead of 0.148 g

    """
}

// The warnings for 100 kg of flour with some salt, where a hand step is the only resolution.
fn low_salt(hand_step_g: Step, percent: Percent, name: Str = "salt") -> Text {
  ingredients: List<Ingredient> = [
    Ingredient { code: 1, name: "flour", percent: 100, flour: true },
    Ingredient { code: 2, name, percent },
  ]

  dough_kg = Kilograms.units(100 * (1_000_000 + percent.units))
  order = Order { product: "PLAIN", dough_kg, starter: none, ingredients }
  warnings_for(Plant { bowl_kg: 160, hand_step_g, scales: [] }, order)
}

test "a total is judged in milligrams, and only then rounded to the gram" {
  expect low_salt(hand_step_g: 1800, percent: 2) == ""
  expect low_salt(hand_step_g: 1799.999, percent: 2) == "Low on salt: 1.8 kg instead of 2 kg\n"
  expect low_salt(hand_step_g: 1800, percent: 2.0001) == "Low on salt: 1.8 kg instead of 2 kg\n"
}

test "a name can't put control characters in a warning" {
  expect low_salt(hand_step_g: 1000, percent: 1.5, name: "sa\nlt\u{1b}")
    == "Low on sa\u{fffd}lt\u{fffd}: 1 kg instead of 1.5 kg\n"
}

test "a total of nothing is shown as 0 g" {
  var order = having(sample_order(), 3_000)
  order.ingredients.push(Ingredient {
    code: 31,
    name: "yeast",
    percent: 0.0001,
    in_starter: 0.0001,
  })

  expect warnings_for(Plant { ..sample_plant(), hand_step_g: 1 }, order) == """
    Short of levain: 3 g instead of 70.638 kg
    Low on yeast: 0 g instead of 0.261 g

    """
}

test "a sheet with no starter, and two loads of flour in its one batch" {
  ingredients: List<Ingredient> = [
    Ingredient { code: 1, name: "flour", percent: 100, flour: true },
    Ingredient { code: 2, name: "water", percent: 60 },
  ]

  expect sheet_for(Order { product: "PLAIN", dough_kg: 160, starter: none, ingredients }) == """
    PLAIN: 160 kg of dough in 1 batch

    Batch 1: 160 kg
      flour  silo  50 kg
      flour  silo  50 kg
      water  silo  60 kg

    Whole order   fresh  in starter   total  target
      flour      100 kg           -  100 kg  100 kg
      water       60 kg           -   60 kg   60 kg

    The old reader sees the same on both writers' cards.

    """
}

// The milligrams in a weight as the sheet prints it.
fn read_weight(printed: Str) -> Int {
  if printed == "-" { return 0 }
  match printed.words().list() {
    [number, "g"] => Grams.read(number)?.units else panic("not grams")
    [number, "kg"] => Kilograms.read(number)?.units else panic("not kilograms")
    else => panic("not a weight")
  }
}

fn cells(row: Str) -> List<Str> {
  row.split_text("  ").map(cell => cell.trim()).filter(cell => not cell.is_empty())
}

// Reads a sketched order's doses, whose names say which ingredient and scale they are.
fn read_dose(row: Str) -> Weighing {
  [name, scale, weight] = cells(row) else panic("not a dose")
  code = if name == "starter" { starter_code } else { name.to_int() else panic("not a code") }
  number = if scale == "by hand" {
    0
  } else {
    scale.trim_prefix("scale ").to_int() else panic("not a scale")
  }

  Weighing { ingredient: u16(code), scale: u8(number), milligrams: read_weight(weight) }
}

// The doses that these sections give each batch, from the first to the last.
fn read_batches(sections: [Str]) -> List<List<Weighing>> {
  var batches = List<List<Weighing>>()
  for section in sections {
    rows = section.lines()
    weighings = rows[1..].map(read_dose)
    (title, some(weight)) = rows[0].cut_text(": ") else panic("not a heading")
    expect read_weight(weight.trim_suffix(" each")) == weighings.sum(it => it.milligrams)

    numbers = title.words().filter_map(word => word.to_int())
    expect numbers[0] == batches.size + 1
    batches.grow_to(numbers[numbers.size - 1], weighings)
  }

  batches
}

// A weight in the table of totals is rounded down to the milligram, and from 1 kg to the gram.
fn expect_total(printed: Str, exact: Int) {
  expect (exact - read_weight(printed)).abs() <= if exact < 1_000_000 { 0 } else { 500 }
}

data Expected { name: Text, fresh: Int, in_starter: Int, target: Int }

// Each ingredient's totals, worked out from the cards and with none of the sheet's code.
fn expected_totals(order: Order, views: [View]) -> List<Expected> {
  starter = i128(on_cards(views, starter_code))
  percent_sum = order.ingredients.sum(item => item.percent.units)
  starter_sum = order.ingredients.sum(item => item.in_starter.units)
  order.ingredients.map(item => Expected {
    name: item.name,
    fresh: on_cards(views, item.code),
    in_starter: Int(starter * item.in_starter.units / max(starter_sum, 1)),
    target: Int(i128(order.dough_kg.units) * item.percent.units / percent_sum),
  })
}

// Under its first line, the sheet has to warn of just what the cards are short of or low on.
fn expect_warnings(order: Order, made: Made) {
  var lines = made.sheet.split_text("\n\n")[0].lines()[1..].map(line => "{line}")
  starter = on_cards(made.deck.views, starter_code)
  recipe = starter_in_recipe(order)
  var judged = List<(Text, Int, Int)>()
  if order.starter?.have_kg is some(have) and have.units < recipe {
    weights = lines[0].strip_prefix("Short of starter: ") else panic("not a shortage")
    (in_doses, some(in_recipe)) = weights.cut_text(" instead of ") else panic("not two weights")
    expect read_weight(in_doses) == starter
    expect read_weight(in_recipe) > starter

    // It's rounded as a total is, unless that would hide the shortage.
    as_total = show_rounded(recipe)
    expect in_recipe == if read_weight(as_total) > starter { as_total } else { show(recipe) }
    expect_total(in_recipe, recipe)
    _ = lines.remove(0)
  } else {
    judged.push(("starter", starter, recipe))
  }

  for it in expected_totals(order, made.deck.views) {
    judged.push((it.name, it.fresh + it.in_starter, it.target))
  }

  expect lines
    == judged
      .filter(((_, total, target)) => target - total > target / 10)
      .map(((name, total, target)) => {
        "Low on {name}: {show_rounded(total)} instead of {show_rounded(target)}"
      })
}

test "a baker reads the cards' doses and totals on the sheet" (
  plant_sketch: PlantSketch,
  order_sketch: OrderSketch,
) {
  order = order_sketch.build()
  made = make_all(plant_sketch.build(), order) catch :too_light(_, _) { return }
  views = made.deck.views
  sections = made.sheet.split_text("\n\n")
  expect read_batches(sections[1..sections.size - 2]) == views.map(view => view.weighings)
  expect_warnings(order, made)

  rows = sections[sections.size - 2].lines()[1..]
  expect rows.size == order.ingredients.size
  for at, expected in expected_totals(order, views) {
    [name, fresh, in_starter, total, target] = cells(rows[at]) else panic("not a row of totals")
    expect name == expected.name
    expect_total(fresh, expected.fresh)
    expect_total(in_starter, expected.in_starter)
    expect_total(total, expected.fresh + expected.in_starter)
    expect_total(target, expected.target)
  }
}

// In an order of 20 kg or less, one step is often a large part of a target.
test "nothing on a small order's cards is under nine tenths of its target without a warning" (
  plant_sketch: PlantSketch,
  order_sketch: OrderSketch,
  size: Fraction,
) {
  plant = plant_sketch.build()
  small = Order { ..order_sketch.recipe(), dough_kg: Kilograms.units(20_011 * size) }
  for order in [small, having(small, starter_in_recipe(small) / 2 + 1)] {
    made = make_all(plant, order) catch :too_light(_, _) { continue }
    expect_warnings(order, made)
  }
}

// By hand, the doses are fine enough to fall between the recipe's weight and its nearest gram, or
// on that gram.
test "the slightest shortage still reads as one" (sketch: OrderSketch, milligrams: Fraction) {
  plant = Plant { bowl_kg: 160, hand_step_g: each(0.1, 1), scales: [] }
  recipe = sketch.recipe()
  order = having(recipe, max(starter_in_recipe(recipe) - milligrams, 1))
  made = make_all(plant, order) catch :too_light(_, _) { return }
  expect_warnings(order, made)
}

test "the table by scale adds up the cards' doses, and changes nothing else on the sheet" (
  plant_sketch: PlantSketch,
  order_sketch: OrderSketch,
) {
  plant = plant_sketch.build()
  order = order_sketch.build()
  made = make_all(plant, order) catch :too_light(_, _) { return }
  sheet = text(plant, order, made.plan, made.deck, by_scale: true)
  var sections = sheet.split_text("\n\n")
  rows = sections.remove(sections.size - 2).lines()
  expect sections.join("\n\n") == made.sheet
  expect rows[0] == "By scale"

  var sums = Map<(u16, u8), Int>()
  for view in made.deck.views {
    for it in view.weighings {
      sums.get_or_insert((it.ingredient, it.scale), 0) += it.milligrams
    }
  }

  // The sort is stable, so each scale's things stay in dosing order.
  expected = sums
    .map((key, milligrams) => Weighing { ingredient: key.0, scale: key.1, milligrams })
    .sorted_by(it => plant.scales.find_where(scale => scale.number == it.scale) else 16)

  expect rows[1..].map(row => {
    [scale, name, weight] = cells(row) else panic("not a scale's row")
    read_dose("{name}  {scale}  {weight}")
  }) == expected
}

test "an order with enough starter gets the same answers as one that doesn't say" (
  plant_sketch: PlantSketch,
  order_sketch: OrderSketch,
) {
  plant = plant_sketch.build()
  order = order_sketch.recipe()
  stocked = having(order, max(starter_in_recipe(order), 1) + each(0, 1, 1_000_000_000))
  made = make_all(plant, order) catch :too_light(name, batches) {
    expect planning.make(plant, stocked) fails :too_light(name, batches)
    return
  }

  expect planning.make(plant, stocked) == made.plan
  expect text(plant, stocked, made.plan, made.deck, by_scale: true)
    == text(plant, order, made.plan, made.deck, by_scale: true)
}

test "scales that share a name keep their own places in the table by scale" {
  var plant = sample_plant()
  for edit scale in plant.scales { scale.name = "by hand" }
  expect scale_totals(plant, planning.make(plant, sample_order())) == """
    By scale
      by hand  white flour    222.3 kg
      by hand  water          151.7 kg
      by hand  levain         70.62 kg
      by hand  salt           5.232 kg
      by hand  ascorbic acid    10.4 g

    """
}
