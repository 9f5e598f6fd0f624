// The terms that plan.stet's claims use, and their lemmas. None of this is built.
part of plan

pub spec fn Line.steps_in(self, number: Int, batches: Int) -> Int {
  shares.exact_share(@steps, batches, number - 1)
}

// No step is lost or repeated when a line is shared among the batches.
pub proof fn Line.is_shared_in_full(self, batches: BatchNumber) {
  claim range_list(0, batches).sum(at => @steps_in(at + 1, batches)) == @steps

  shares.shares_add_up(@steps, batches, batches)
}

spec fn Line.loads_in(self, number: Int, batches: Int) -> Int {
  @scale.fewest_loads(@steps_in(number, batches))
}

// Whether the dose is of this line's ingredient, on its scale and within that scale's range.
spec fn Line.has_load(self, dose: Dose) -> Bool {
  dose.ingredient == @code
    and dose.scale == @scale.number
    and @scale.min_kg.units <= dose.steps * @scale.step_g.units <= @scale.max_kg.units
}

pub spec fn Plan.all_lines(self) -> [Line] {
  if @starter is some(starter) { [starter] + @fresh } else { @fresh }
}

pub spec fn Plan.batch_weight(self, number: Int) -> Int {
  @all_lines().sum(line => line.steps_in(number, @batches) * line.scale.step_g.units)
}

spec fn Plan.dose_count(self, number: Int) -> Int {
  @all_lines().sum(line => line.loads_in(number, @batches))
}

pub spec fn steps_dosed(doses: [Dose], code: Int, scale: Int) -> Int {
  doses.sum(dose => if dose.ingredient == code and dose.scale == scale { dose.steps } else { 0 })
}

spec fn steps_planned(lines: [Line], code: Int, scale: Int, number: Int, batches: Int) -> Int {
  lines.sum(line => {
    if line.code == code and line.scale.number == scale {
      line.steps_in(number, batches)
    } else {
      0
    }
  })
}

// Whether the doses are this batch's share of each ingredient on its scale, and nothing else, and
// none is too light or too heavy for that scale.
pub spec fn Plan.is_dosed_by(self, number: Int, doses: [Dose]) -> Bool {
  (every code: Int, scale: Int {
    steps_dosed(doses, code, scale) == steps_planned(@all_lines(), code, scale, number, @batches)
  })
    and every dose in doses {
      any line in @all_lines() { line.has_load(dose) }
    }
}

pub spec fn milligrams(line: Line?) -> Int {
  if line is some(dosed) { dosed.steps * dosed.scale.step_g.units } else { 0 }
}

spec fn Line.is_rounded_from(self, weight: Int) -> Bool {
  0 <= weight - @steps * @scale.step_g.units < @scale.step_g.units
}

// Whether the ingredient's total is within a step of its target. That's a step of its own line's
// scale, or of the starter's if it's all in the starter and has no line.
spec fn Plan.meets_target(self, order: Order, item: Ingredient) -> Bool {
  if any line in @fresh { line.code == item.code } {
    every line in @fresh {
      line.code != item.code
        or order.is_on_target(item, milligrams(line), milligrams(@starter), line.scale.step_g.units)
    }
  } else {
    item.in_starter == item.percent
      and @starter is some(starter)
      and order.is_on_target(item, 0, milligrams(starter), starter.scale.step_g.units)
  }
}

// Whether the starter's total is within a step of its target, and so is every ingredient's, fresh
// and in the starter.
spec fn Plan.meets(self, order: Order) -> Bool {
  @product == order.product
    and @starter?.code == order.starter?.code
    and (@starter is not some(line)
      or order.is_starter_on_target(milligrams(line), line.scale.step_g.units))
    and every item in order.ingredients { @meets_target(order, item) }
}

spec fn Plan.never_overfills(self, plant: Plant) -> Bool {
  every number in 1..=@batches { @batch_weight(number) <= plant.bowl_kg.units }
}

spec fn Plan.fits_on_cards(self) -> Bool {
  every number in 1..=@batches { @dose_count(number) <= 12 }
}

// The dosing steps that a batch takes, leaving out top-ups.
spec fn Plan.recipe_loads(self, number: Int) -> Int {
  @all_lines().sum(line => if line.is_top_up { 0 } else { line.loads_in(number, @batches) })
}

spec fn Plan.fits_on_cards_without_top_ups(self) -> Bool {
  every number in 1..=@batches { @recipe_loads(number) <= 12 }
}

// Whether, top-ups aside, there are as many lines as ingredients that aren't all in the starter.
spec fn have_recipe_count(lines: [Line], items: [Ingredient]) -> Bool {
  lines.size - lines.count(line => line.is_top_up)
    == items.count(item => item.in_starter < item.percent)
}

// Whether the lines are the recipe's things to dose and the top-ups, which take a shortage.
spec fn Plan.counts_top_ups(self, order: Order) -> Bool {
  top_ups = @fresh.count(line => line.is_top_up)
  @all_lines().size == order.spec_things_to_dose() + top_ups
    and (top_ups == 0 or order.spec_is_short_of_starter())
}

spec fn bowls_needed(plant: Plant, order: Order) -> Int {
  (order.dough_kg.units + plant.bowl_kg.units - 1) / plant.bowl_kg.units
}

spec fn Allowed.is_for(self, plant: Plant, order: Order) -> Bool {
  (order.starter is not some(starter) or @starter == plant.allowed_scales(order, starter.code))
    and @fresh.size == order.ingredients.size
    and every at, item in order.ingredients { @fresh[at] == plant.allowed_scales(order, item.code) }
}

// Whether any fewer batches would overfill the bowl or a card.
spec fn needs_at_least(plant: Plant, order: Order, batches: Int) -> Bool {
  every fewer in bowls_needed(plant, order)..min(batches, 65_536) {
    allowed_for(plant, order) returns _
      and in_batches(plant, order, allowed_for(plant, order), fewer) returns plan
      and not (plan.never_overfills(plant) and plan.fits_on_cards())
  }
}

// Whether a shortage leaves over 12 things to dose, in a count of batches that the order needs at
// least, and that it could use if the top-ups took no dosing steps.
spec fn has_too_many_top_ups(plant: Plant, order: Order) -> Bool {
  order.spec_is_short_of_starter()
    and any batches: BatchNumber { is_crowded_in(plant, order, batches) }
}

spec fn is_crowded_in(plant: Plant, order: Order, batches: BatchNumber) -> Bool {
  batches >= bowls_needed(plant, order)
    and needs_at_least(plant, order, batches)
    and allowed_for(plant, order) returns _
    and in_batches(plant, order, allowed_for(plant, order), batches) returns plan
    and plan.never_overfills(plant)
    and plan.fits_on_cards_without_top_ups()
    and plan.all_lines().size > 12
}

spec fn is_never_crowded_below(plant: Plant, order: Order, batches: Int) -> Bool {
  every fewer: BatchNumber { fewer >= batches or not is_crowded_in(plant, order, fewer) }
}

// Whether each batch's part of a weight is too light for every allowed scale, and less than a hand
// step.
spec fn is_unweighable(plant: Plant, allowed: [Scale], weight: Int, batches: Int) -> Bool {
  weight < plant.hand_step_g.units * batches
    and every scale in allowed { weight < scale.min_kg.units * batches }
}

// Whether there's too little to weigh of the starter, the fresh ingredient or the top-up of this
// name.
spec fn has_unweighable_dose(plant: Plant, order: Order, name: Str, batches: Int) -> Bool {
  (order.starter is some(starter)
      and starter.name == name
      and is_unweighable(
        plant,
        plant.allowed_scales(order, starter.code),
        order.spec_starter_target(),
        batches,
      ))
    or any item in order.ingredients {
      item.name == name
        and if item.in_starter < item.percent {
          is_unweighable(
            plant,
            plant.allowed_scales(order, item.code),
            order.fresh_in_recipe(item),
            batches,
          )
        } else {
          order.spec_is_short_of_starter() and any starter: Line {
            starter.weighs_starter(plant, order, batches)
              and starter.needs_top_up(plant, order, item, batches)
              and starter.leaves_unweighable_top_up(plant, order, item, batches)
          }
        }
    }
}

// Whether it's the starter, or all that we have of it, in whole steps of the best scale.
spec fn Line.weighs_starter(self, plant: Plant, order: Order, batches: Int) -> Bool {
  order.starter?.code == @code
    and not @is_top_up
    and @weighs(plant, plant.allowed_scales(order, @code), order.spec_starter_target(), batches)
}

// Whether this starter is a step or more under the recipe's weight.
spec fn Line.falls_short(self, order: Order) -> Bool {
  milligrams(self) + @scale.step_g.units <= order.spec_starter_in_recipe()
}

// Whether what this starter doesn't bring of an ingredient is too light to weigh.
spec fn Line.leaves_unweighable_top_up(
  self,
  plant: Plant,
  order: Order,
  item: Ingredient,
  batches: Int,
) -> Bool {
  missing = order.fresh_needed(item, milligrams(self))
  is_unweighable(plant, plant.allowed_scales(order, item.code), missing, batches)
}

// Whether this starter leaves some of an ingredient that's all in it to be weighed fresh.
spec fn Line.needs_top_up(
  self,
  plant: Plant,
  order: Order,
  item: Ingredient,
  batches: Int,
) -> Bool {
  @falls_short(order)
    and (order.fresh_needed(item, milligrams(self)) >= @scale.step_g.units
      or not @leaves_unweighable_top_up(plant, order, item, batches))
}

pub spec fn Line.is_well_placed(self, plant: Plant, order: Order, batches: Int) -> Bool {
  @is_placed_among(plant, plant.allowed_scales(order, @code), batches)
}

// Whether it's on one of the allowed scales, or else by hand and too light for all of them.
spec fn Line.is_placed_among(self, plant: Plant, allowed: [Scale], batches: Int) -> Bool {
  is_too_light = every scale in allowed { milligrams(self) < scale.min_kg.units * batches }
  if is_too_light {
    @scale.number == 0 and @scale.step_g == plant.hand_step_g
  } else {
    allowed.has(@scale)
  }
}

// Whether it's this weight in whole steps of the best scale, with enough for a load in every batch.
spec fn Line.weighs(self, plant: Plant, allowed: [Scale], weight: Int, batches: Int) -> Bool {
  plant.is_best_scale(allowed, @scale, weight, batches)
    and @is_rounded_from(weight)
    and milligrams(self) >= @scale.min_kg.units * batches
}

// Whether some of an ingredient is to be weighed fresh, beside this starter.
spec fn is_weighed_fresh(
  plant: Plant,
  order: Order,
  item: Ingredient,
  starter: Line?,
  batches: Int,
) -> Bool {
  item.in_starter < item.percent
    or starter is not some(line)
    or line.needs_top_up(plant, order, item, batches)
}

// Whether it weighs what the starter doesn't bring of an ingredient.
spec fn Line.weighs_fresh(
  self,
  plant: Plant,
  order: Order,
  item: Ingredient,
  starter: Line?,
  batches: Int,
) -> Bool {
  missing = order.fresh_needed(item, milligrams(starter))
  @code == item.code
    and @is_top_up == (item.in_starter == item.percent)
    and @weighs(plant, plant.allowed_scales(order, item.code), missing, batches)
}

// Whether there's a line for each of these ingredients that's to be weighed fresh, in their order,
// and no other.
spec fn are_fresh_lines(
  lines: [Line],
  plant: Plant,
  order: Order,
  items: [Ingredient],
  starter: Line?,
  batches: Int,
) -> Bool {
  weighed = items.filter(item => is_weighed_fresh(plant, order, item, starter, batches))
  lines.size == weighed.size and every at, line in lines {
    line.weighs_fresh(plant, order, weighed[at], starter, batches)
  }
}

spec fn Plan.is_on_best_scales(self, plant: Plant, order: Order) -> Bool {
  (@starter is not some(line) or line.weighs_starter(plant, order, @batches))
    and are_fresh_lines(@fresh, plant, order, order.ingredients, @starter, @batches)
}

// What `make` claims of every plan that it returns.
pub spec fn Plan.is_made_for(self, plant: Plant, order: Order) -> Bool {
  @meets(order)
    and @is_on_best_scales(plant, order)
    and @never_overfills(plant)
    and @fits_on_cards()
    and every line in @all_lines() { line.is_well_placed(plant, order, @batches) }
}

// Rounding down can't take a weight below a scale's least, which is a whole number of steps.
proof fn stays_heavy_enough(weight: Int, least: Int, step: Int, batches: Int) {
  require step > 0 and least > 0 and batches > 0 and least % step == 0 and weight >= least * batches
  claim weight / step * step >= least * batches
}

proof fn Plan.first_is_largest(self, number: Int) {
  require number >= 1
  claim @batch_weight(number) <= @batch_weight(1)
  claim @dose_count(number) <= @dose_count(1) and @recipe_loads(number) <= @recipe_loads(1)

  prove every line in @all_lines() {
    line.loads_in(number, @batches) <= line.loads_in(1, @batches)
  }
}

// Lines that are weighed as they should be leave every total within a step of its target.
proof fn Plan.lines_meet_order(self, plant: Plant, order: Order) {
  require @product == order.product and @starter?.code == order.starter?.code
  require @is_on_best_scales(plant, order)
  claim @meets(order)

  prove every item in order.ingredients { @meets_target(order, item) } by {
    @lines_meet_target(plant, order, item)
  }
}

proof fn Plan.lines_meet_target(self, plant: Plant, order: Order, item: Ingredient) {
  require @starter?.code == order.starter?.code and @is_on_best_scales(plant, order)
  require order.ingredients.has(item)
  claim @meets_target(order, item)

  starter = milligrams(@starter)
  @finds_line(plant, order, item)
  if @fresh.first_where(line => line.code == item.code) is some(found) {
    prove every line in @fresh { line.code != item.code or line == found } by {
      @fresh_codes_differ(plant, order)
    }

    order.rounds_fresh(item, milligrams(found), starter, found.scale.step_g.units)
  } else if @starter is some(line) {
    if line.falls_short(order) {
      order.never_oversupplies(item, starter)

      // A top-up that's left out is one that rounds down to none of the starter's steps.
      order.rounds_fresh(item, 0, starter, line.scale.step_g.units)
    } else {
      order.rounds_starter(item, starter, line.scale.step_g.units)
    }
  }
}

// An ingredient's code finds its line, if it's to have one, and no other.
proof fn Plan.finds_line(self, plant: Plant, order: Order, item: Ingredient) {
  require @is_on_best_scales(plant, order) and order.ingredients.has(item)
  claim if @fresh.first_where(line => line.code == item.code) is some(line) {
    line.weighs_fresh(plant, order, item, @starter, @batches)
  } else {
    not is_weighed_fresh(plant, order, item, @starter, @batches)
  }

  order.codes_differ()
  prove every other in order.ingredients { other.code != item.code or other == item }
}

pub proof fn Plan.fresh_codes_differ(self, plant: Plant, order: Order) {
  require @is_on_best_scales(plant, order)
  claim every a in 0..@fresh.size {
    every b in 0..a { @fresh[a].code != @fresh[b].code }
  }

  // The order's codes differ, and the lines have some of them.
  order.codes_differ()
  filter_keeps_codes_apart(
    order.ingredients,
    item => is_weighed_fresh(plant, order, item, @starter, @batches),
  )
}

spec fn have_own_codes(items: [Ingredient]) -> Bool {
  every a in 0..items.size {
    every b in 0..a { items[a].code != items[b].code }
  }
}

proof fn filter_keeps_codes_apart(items: [Ingredient], keep: fn(Ingredient) -> Bool) {
  require have_own_codes(items)
  claim have_own_codes(items.filter(keep))

  if items.size > 0 { filter_keeps_codes_apart(items[..items.size - 1], keep) }
}
