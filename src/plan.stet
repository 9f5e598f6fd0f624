// Splits an order into batches, and turns each ingredient into whole scale steps.
part plan_terms

import ./card { BatchNumber, Card, Dose, IngredientCode, Product, max_batches, max_doses }
import ./order { Ingredient, Order }
import ./plant { Plant, Scale }
import ./shares
import ./weights { Milligrams }

pub type StepCount = Size where it >= 1

// What's weighed of the starter or of one ingredient. It's rounded once for the whole order and
// then shared out, so the error doesn't grow with the number of batches. A top-up is the line of an
// ingredient that the recipe has only in the starter, when the dosed starter brings too little.
pub data Line { code: IngredientCode, name: Text, scale: Scale, steps: StepCount, is_top_up: Bool }

// `fresh` has a line for each ingredient that's weighed fresh, as the order lists them.
pub data Plan { product: Product, batches: BatchNumber, starter: Line?, fresh: List<Line> }

// The weight that the whole order needs of one thing, and the scales that may take it.
data Need { code: IngredientCode, name: Str, weight: Milligrams, allowed: [Scale], is_top_up: Bool }

// The scales that may take the starter, and each ingredient of the order. They're the same for any
// number of batches, so they're only looked up once.
data Allowed { starter: List<Scale>, fresh: List<List<Scale>> }

pub type Problem =
  | too_light(name: Text, batches: BatchNumber)
  | too_many_ingredients(count: Int)
  // `count` is all that's dosed.
  | too_many_top_ups(count: Int, starter: Text, top_ups: List<Text>)
  | too_many_batches

pub fn Line.weight(self) -> Int { @steps * @scale.step() }

// How many loads it takes in the first batch.
fn Line.most_loads(self, batches: BatchNumber) -> Size {
  claim result == @loads_in(1, batches)

  @scale.load_count(@steps.ceil_div(batches))
}

// The loads of this line in one batch.
fn Line.doses(self, number: BatchNumber, batches: BatchNumber) -> List<Dose> {
  claim result.sum(dose => dose.steps) == @steps_in(number, batches)
  claim result.size == @loads_in(number, batches)
  claim every dose in result { @has_load(dose) }

  loads = @scale.loads(shares.share(@steps, batches, number - 1))
  loads.map(steps => Dose { ingredient: @code, scale: @scale.number, steps })
}

// The milligrams of starter on the cards, which is its target rounded down to whole steps.
pub fn Plan.starter_dosed(self) -> Int { @starter?.weight() else 0 }

// What's weighed fresh of an ingredient, which is nothing if it only comes in the starter.
pub fn Plan.fresh_dosed(self, code: IngredientCode) -> Int {
  @fresh.first_where(line => line.code == code)?.weight() else 0
}

// The lines in the order in which they're dosed.
pub fn Plan.lines(self) -> List<Line> {
  if @starter is some(starter) { [starter] + @fresh } else { @fresh }
}

// Unlike `lines().sum`, this copies nothing, so it suits each count of batches that's tried.
inline fn Plan.sum_lines(self, amount: fn(Line) -> Int) -> Int {
  @fresh.sum(amount) + if @starter is some(starter) { amount(starter) } else { 0 }
}

pub fn Plan.card(self, number: BatchNumber) -> Card {
  require number <= @batches
  claim result.product == @product and result.number == number and result.batches == @batches

  claim @is_dosed_by(number, result.doses)
  claim result.doses.size == @dose_count(number)

  lines = @lines()
  var doses = List<Dose>()
  for at, line in lines {
    invariant every code: Int, scale: Int {
      steps_dosed(doses, code, scale) == steps_planned(lines[..at], code, scale, number, @batches)
    }

    doses.append(line.doses(number, @batches))
  }

  Card { product: @product, number, batches: @batches, doses }
}

// Returns the plan with the fewest batches that fit in the bowl and on a card.
pub fn make(plant: Plant, order: Order) -> Plan {
  claim if succeeds { result.is_made_for(plant, order) }

  // It never takes more batches than it has to.
  claim if succeeds {
    result.batches >= bowls_needed(plant, order) and needs_at_least(plant, order, result.batches)
  }

  // Nor does it add batches just to lose a 13th thing to dose.
  claim if succeeds { is_never_crowded_below(plant, order, result.batches) }

  // An order is only refused for a reason that's true.
  claim if order.spec_things_to_dose() > 12 { fails :too_many_ingredients(_) }
  claim if fails :too_many_ingredients(count) {
    count > 12 and count == order.spec_things_to_dose()
  }

  claim if fails :too_many_top_ups(_, _, _) { has_too_many_top_ups(plant, order) }
  claim if fails :too_many_batches { needs_at_least(plant, order, 65_536) }
  claim if fails :too_light(name, batches) {
    needs_at_least(plant, order, batches) and has_unweighable_dose(plant, order, name, batches)
  }

  in_recipe = order.things_to_dose()
  if in_recipe > max_doses { fail Problem.too_many_ingredients(in_recipe) }

  allowed = allowed_for(plant, order)
  for batches in order.dough_kg.units.ceil_div(plant.bowl_kg.units)..=max_batches {
    // Every count is tried in turn, since the best scales change with it.
    invariant needs_at_least(plant, order, batches)
    invariant is_never_crowded_below(plant, order, batches)

    plan = in_batches(plant, order, allowed, batches)
    if not plan.fits_bowl(plant) { continue }
    if plan.fits_card(with_top_ups: true) { return plan }

    // If nothing but top-ups is in the way, more batches would only help by making them too light.
    things = in_recipe + plan.fresh.count(line => line.is_top_up)
    if plan.starter is some(starter)
        and things > max_doses
        and plan.fits_card(with_top_ups: false) {
      top_ups = plan.fresh.filter_map(line => if line.is_top_up { copy line.name } else { none })
      fail Problem.too_many_top_ups(things, starter.name, top_ups)
    }
  }

  fail Problem.too_many_batches
}

fn Plan.fits_bowl(self, plant: Plant) -> Bool {
  claim result == @never_overfills(plant)

  weight = @sum_lines(line => line.steps.ceil_div(@batches) * line.scale.step())
  prove weight == @batch_weight(1)

  // Only the first batch has to be tested, since it has the largest share of every line.
  prove every number in 1..=@batches { @batch_weight(number) <= weight }

  weight <= plant.bowl_kg.units
}

fn Plan.fits_card(self, with_top_ups: Bool) -> Bool {
  claim result == if with_top_ups { @fits_on_cards() } else { @fits_on_cards_without_top_ups() }

  dose_count = @sum_lines(line => {
    if with_top_ups or not line.is_top_up { line.most_loads(@batches) } else { 0 }
  })

  prove dose_count == if with_top_ups { @dose_count(1) } else { @recipe_loads(1) }
  prove every number in 1..=@batches {
    @dose_count(number) <= @dose_count(1) and @recipe_loads(number) <= @recipe_loads(1)
  } by {
    @first_is_largest(number)
  }

  dose_count <= max_doses
}

fn allowed_for(plant: Plant, order: Order) -> Allowed {
  claim result.is_for(plant, order)

  Allowed {
    starter: if order.starter is some(starter) {
      plant.scales_for(order, starter.code)
    } else {
      []
    },
    fresh: order.ingredients.map(item => plant.scales_for(order, item.code)),
  }
}

fn in_batches(plant: Plant, order: Order, allowed: Allowed, batches: BatchNumber) -> Plan {
  proved require allowed.is_for(plant, order)
  claim if fails problem {
    problem is :too_light(name, count)
      and count == batches
      and has_unweighable_dose(plant, order, name, batches)
  }

  claim if succeeds {
    result.batches == batches and result.is_on_best_scales(plant, order)
  }

  claim if succeeds { result.meets(order) }
  claim if succeeds {
    every line in result.all_lines() { line.is_well_placed(plant, order, result.batches) }
  }

  claim if succeeds { result.counts_top_ups(order) }

  starter = order.starter.map(it => {
    weight = order.starter_target()
    need = Need { code: it.code, name: it.name, weight, allowed: allowed.starter, is_top_up: false }
    need.weigh(plant, batches)
  })

  fresh = fresh_lines(plant, order, allowed, starter, batches)
  plan = Plan { product: order.product, batches, starter, fresh }
  proof plan.lines_meet_order(plant, order)
  plan
}

// Weighs what the dosed starter doesn't bring of each ingredient.
fn fresh_lines(
  plant: Plant,
  order: Order,
  allowed: Allowed,
  starter: Line?,
  batches: BatchNumber,
) -> List<Line> {
  proved require allowed.is_for(plant, order) and starter?.code == order.starter?.code
  proved require if starter is some(line) { line.weighs_starter(plant, order, batches) }
  claim if fails problem {
    problem is :too_light(name, count)
      and count == batches
      and has_unweighable_dose(plant, order, name, batches)
  }

  claim if succeeds {
    are_fresh_lines(result, plant, order, order.ingredients, starter, batches)
  }

  claim if succeeds {
    every line in result { line.is_well_placed(plant, order, batches) }
  }

  claim if succeeds { have_recipe_count(result, order.ingredients) }

  parts = order.parts()
  dosed = starter?.weight() else 0
  shortfall = order.starter_in_recipe() - dosed
  var lines = List<Line>()
  for at, item in order.ingredients {
    invariant are_fresh_lines(lines, plant, order, order.ingredients[..at], starter, batches)
    invariant every line in lines { line.is_well_placed(plant, order, batches) }
    invariant have_recipe_count(lines, order.ingredients[..at])

    need = Need {
      code: item.code,
      name: item.name,
      weight: order.fresh_weight(parts, item, dosed),
      allowed: allowed.fresh[at],
      is_top_up: item.is_all_in_starter(),
    }

    if need.is_top_up
        and starter is some(line)
        and not need.is_worth_topping_up(plant, shortfall, line.scale.step(), batches) {
      continue
    }

    lines.push(need.weigh(plant, batches))
  }

  lines
}

// Rounding leaves the starter less than a step under the recipe's weight, and only a shortage can
// take off more. Even then, less than that step isn't missed if it's too light to weigh.
fn Need.is_worth_topping_up(
  self,
  plant: Plant,
  starter_shortfall: Int,
  starter_step: Int,
  batches: BatchNumber,
) -> Bool {
  starter_shortfall >= starter_step
    and (@weight >= starter_step or plant.can_weigh(@allowed, @weight, batches))
}

// This rounds down, so the starter never brings more of an ingredient than the recipe has.
fn Need.weigh(self, plant: Plant, batches: BatchNumber) -> Line {
  proved require every scale in @allowed { plant.scales.has(scale) }
  claim fails == is_unweighable(plant, @allowed, @weight, batches)
  claim if fails problem {
    problem is :too_light(name, count) and name == @name and count == batches
  }

  claim if succeeds {
    result.code == @code
      and result.is_top_up == @is_top_up
      and result.weighs(plant, @allowed, @weight, batches)
  }

  claim if succeeds { result.is_placed_among(plant, @allowed, batches) }

  scale = plant.scale_for(@allowed, @weight, batches)
  if not scale.can_weigh(@weight, batches) { fail Problem.too_light(@name, batches) }
  proof stays_heavy_enough(@weight, scale.min_kg.units, scale.step_g.units, batches)
  Line { code: @code, name: @name, scale, steps: @weight / scale.step(), is_top_up: @is_top_up }
}
