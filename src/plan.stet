// Splits an order into batches, and turns each ingredient into whole scale steps.
part plan_terms

import ./card { BatchNumber, Card, Dose, IngredientCode, Product, max_batches, max_doses }
import ./order { Ingredient, Order, Parts }
import ./plant { Plant, Scale }
import ./shares
import ./weights { Milligrams }

// What's weighed of one ingredient. It's rounded once for the whole order and then shared out, so
// the error doesn't grow with the number of batches.
pub data Line { code: IngredientCode, name: Text, scale: Scale, steps: Size }

// `fresh` has a line for each ingredient of the order. One that's all in the starter, and isn't
// topped up, has no steps and the starter's scale.
pub data Plan { product: Product, batches: BatchNumber, starter: Line?, fresh: List<Line> }

// The scales that may take the starter, and each ingredient of the order. They're the same for any
// number of batches, so they're only looked up once.
data Allowed { starter: List<Scale>, fresh: List<List<Scale>> }

pub type Problem =
  | too_light(name: Text, batches: BatchNumber)
  | too_many_ingredients(count: Int)
  // `count` is all that's dosed.
  | too_many_top_ups(count: Int, starter: Text, top_ups: List<Text>)
  | too_many_batches

pub fn Line.weight(self) -> Int { @steps * @scale.step() }

// How many loads it takes in the first batch.
fn Line.most_loads(self, batches: BatchNumber) -> Size {
  claim result == @loads_in(1, batches)

  @scale.load_count(@steps.ceil_div(batches))
}

// The loads of this line in one batch.
fn Line.doses(self, number: BatchNumber, batches: BatchNumber) -> List<Dose> {
  claim result.sum(dose => dose.steps) == @steps_in(number, batches)
  claim result.size == @loads_in(number, batches)
  claim every dose in result { @has_load(dose) }

  if @steps == 0 { return [] }
  loads = @scale.loads(shares.share(@steps, batches, number - 1))
  loads.map(steps => Dose { ingredient: @code, scale: @scale.number, steps })
}

pub fn Plan.starter_weight(self) -> Int { @starter?.weight() else 0 }

// The lines in the order in which they're dosed.
pub fn Plan.lines(self) -> List<Line> {
  if @starter is some(starter) { [starter] + @fresh } else { @fresh }
}

// Unlike `lines().sum`, this copies nothing, so it suits each count of batches that's tried.
inline fn Plan.sum_lines(self, amount: fn(Line) -> Int) -> Int {
  @fresh.sum(amount) + if @starter is some(starter) { amount(starter) } else { 0 }
}

pub fn Plan.card(self, number: BatchNumber) -> Card {
  require number <= @batches
  claim result.product == @product and result.number == number and result.batches == @batches

  claim @is_dosed_by(number, result.doses)
  claim result.doses.size == @dose_count(number)

  lines = @lines()
  var doses = List<Dose>()
  for at, line in lines {
    invariant every code: Int, scale: Int {
      steps_dosed(doses, code, scale) == steps_planned(lines[..at], code, scale, number, @batches)
    }

    doses.append(line.doses(number, @batches))
  }

  Card { product: @product, number, batches: @batches, doses }
}

// Returns the plan with the fewest batches that fit in the bowl and on a card.
pub fn make(plant: Plant, order: Order) -> Plan {
  claim if succeeds { result.is_made_for(plant, order) }

  // It never takes more batches than it has to.
  claim if succeeds {
    result.batches >= bowls_needed(plant, order) and needs_at_least(plant, order, result.batches)
  }

  // Nor does it add batches just to lose a 13th thing to dose.
  claim if succeeds and order.lacks_starter() {
    is_never_crowded_below(plant, order, result.batches)
  }

  // An order is only refused for a reason that's true.
  claim if order.dosed_count() > 12 { fails :too_many_ingredients(_) }
  claim if fails :too_many_ingredients(count) { count > 12 and count == order.dosed_count() }
  claim if fails :too_many_top_ups(_, _, _) { has_too_many_top_ups(plant, order) }
  claim if fails :too_many_batches { needs_at_least(plant, order, 65_536) }
  claim if fails :too_light(name, batches) {
    needs_at_least(plant, order, batches) and has_trace(plant, order, name, batches)
  }

  fresh_count = order.ingredients.count(ingredient => not ingredient.is_all_in_starter())
  count = fresh_count + if order.starter is none { 0 } else { 1 }
  if count > max_doses { fail Problem.too_many_ingredients(count) }

  allowed = allowed_for(plant, order)
  is_short = order.short_starter() is not none
  for batches in order.dough_kg.units.ceil_div(plant.bowl_kg.units)..=max_batches {
    // Every count is tried in turn, since the best scales change with it.
    invariant needs_at_least(plant, order, batches)
    invariant not is_short or is_never_crowded_below(plant, order, batches)

    plan = in_batches(plant, order, allowed, batches)
    if not plan.fits_bowl(plant) { continue }
    if plan.fits_card() { return plan }

    // If nothing but top-ups is in the way, more batches would only help by making them too light.
    things = 1 + plan.fresh.count(line => line.steps > 0)
    if is_short and things > max_doses and plan.fits_card_without_top_ups(order) {
      starter = order.starter else panic("only a starter can be short")
      fail Problem.too_many_top_ups(things, starter.name, plan.top_up_names(order))
    }
  }

  fail Problem.too_many_batches
}

fn Plan.fits_bowl(self, plant: Plant) -> Bool {
  claim result == @never_overfills(plant)

  weight = @sum_lines(line => line.steps.ceil_div(@batches) * line.scale.step())
  prove weight == @batch_weight(1)

  // Only the first batch has to be tested, since it has the largest share of every line.
  prove every number in 1..=@batches { @batch_weight(number) <= weight } by {
    @first_is_largest(number)
  }

  weight <= plant.bowl_kg.units
}

fn Plan.fits_card(self) -> Bool {
  claim result == @fits_on_cards()

  dose_count = @sum_lines(line => line.most_loads(@batches))
  prove dose_count == @dose_count(1)
  prove every number in 1..=@batches { @dose_count(number) <= dose_count } by {
    @first_is_largest(number)
  }

  dose_count <= max_doses
}

fn Plan.fits_card_without_top_ups(self, order: Order) -> Bool {
  proved require @fresh.size == order.ingredients.size
  claim result == @fits_on_cards_without_top_ups(order)

  var dose_count = @starter?.most_loads(@batches) else 0
  for at, item in order.ingredients {
    invariant dose_count == @recipe_loads(order, 1, at)

    if not item.is_all_in_starter() { dose_count += @fresh[at].most_loads(@batches) }
  }

  prove every number in 1..=@batches {
    @recipe_loads(order, number, @fresh.size) <= dose_count
  } by {
    @first_has_most_recipe_loads(order, number, @fresh.size)
  }

  dose_count <= max_doses
}

fn Plan.top_up_names(self, order: Order) -> List<Text> {
  var names = List<Text>()
  for at, item in order.ingredients {
    if item.is_all_in_starter() and @fresh[at].steps > 0 { names.push(item.name) }
  }

  names
}

fn allowed_for(plant: Plant, order: Order) -> Allowed {
  claim result.is_for(plant, order)

  Allowed {
    starter: if order.starter is some(starter) {
      plant.scales_for(order, starter.code)
    } else {
      []
    },
    fresh: order.ingredients.map(item => plant.scales_for(order, item.code)),
  }
}

fn in_batches(plant: Plant, order: Order, allowed: Allowed, batches: BatchNumber) -> Plan {
  proved require allowed.is_for(plant, order)
  claim if fails problem {
    problem is :too_light(name, count)
      and count == batches
      and has_trace(plant, order, name, batches)
  }

  claim if succeeds {
    result.batches == batches and result.is_on_best_scales(plant, order)
  }

  claim if succeeds { result.meets(order) }
  claim if succeeds {
    every line in result.all_lines() { line.is_well_placed(plant, order, result.batches) }
  }

  in_recipe = order.starter_weight()
  target = order.short_starter() else in_recipe
  starter =
    order.starter.map(it => weigh(plant, allowed.starter, it.code, it.name, target, batches))

  // Rounding takes off less than a step, and only a shortage can take off more.
  falls_short = starter is some(line) and in_recipe - line.weight() >= line.scale.step()
  parts = order.parts()
  var fresh = List<Line>()
  for at, item in order.ingredients {
    fresh.push(
      fresh_line(plant, order, parts, item, allowed.fresh[at], starter, falls_short, batches)
    )
  }

  // Said apart from the ingredients' totals, this keeps the proof of `meets` short.
  prove if starter is some(line) {
    order.is_starter_on_target(milligrams(line), line.scale.step_g.units)
  }

  Plan { product: order.product, batches, starter, fresh }
}

fn fresh_line(
  plant: Plant,
  order: Order,
  parts: Parts,
  item: Ingredient,
  allowed: [Scale],
  starter: Line?,
  falls_short: Bool,
  batches: BatchNumber,
) -> Line {
  proved require parts.are_of(order) and order.ingredients.has(item)
  proved require allowed == plant.allowed_scales(order, item.code)
  proved require starter?.code == order.starter?.code
  proved require if starter is some(line) {
    line.weighs_starter(plant, order, batches) and falls_short == line.falls_short(order)
  }

  claim if fails problem {
    problem is :too_light(name, count)
      and count == batches
      and has_trace(plant, order, name, batches)
  }

  claim if succeeds { result.tops_up(plant, order, item, starter, batches) }
  claim if succeeds { result.meets(order, item, starter) }
  claim if succeeds { result.is_well_placed(plant, order, batches) }

  if starter is some(carrier) and item.is_all_in_starter() and not falls_short {
    proof order.rounds_starter(item, milligrams(starter), carrier.scale.step_g.units)
    return unweighed(item, carrier)
  }

  starter_weight = starter?.weight() else 0
  weight = order.fresh_weight(parts, item, starter_weight)
  line = weigh(plant, allowed, item.code, item.name, weight, batches) catch problem {
    // A top-up that's too light to weigh isn't missed, if it's within a step of the starter's.
    if starter is some(carrier) and item.is_all_in_starter() and weight < carrier.scale.step() {
      return unweighed(item, carrier)
    }

    fail problem
  }

  proof order.rounds_fresh(item, weight, milligrams(line), starter_weight, line.scale.step_g.units)
  line
}

// The line of an ingredient that only comes in the starter.
fn unweighed(item: Ingredient, starter: Line) -> Line {
  Line { code: item.code, name: item.name, scale: starter.scale, steps: 0 }
}

// This rounds down, so the starter never brings more of an ingredient than the recipe has.
fn weigh(
  plant: Plant,
  allowed: [Scale],
  code: IngredientCode,
  name: Str,
  weight: Milligrams,
  batches: BatchNumber,
) -> Line {
  proved require every scale in allowed { plant.scales.has(scale) }
  claim fails == is_unweighable(plant, allowed, weight, batches)
  claim if fails problem {
    problem is :too_light(what, count) and what == name and count == batches
  }

  claim if succeeds {
    result.code == code and result.weighs(plant, allowed, weight, batches)
  }

  claim if succeeds { result.is_placed_among(plant, allowed, batches) }

  scale = plant.scale_for(allowed, weight, batches)
  if not scale.can_weigh(weight, batches) { fail Problem.too_light(name, batches) }
  proof stays_heavy_enough(weight, scale.min_kg.units, scale.step_g.units, batches)
  Line { code, name, scale, steps: weight / scale.step() }
}
