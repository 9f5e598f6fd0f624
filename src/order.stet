// An order in bakers' percentages, and the weights that they stand for.
//
// The starter has three weights. `starter_in_recipe` is what the percentages call for,
// `starter_target` is that or what's in the tub if that's less, and a plan's `starter_dosed` is the
// target in whole steps of a scale.
import json { Json }
import ./card { IngredientCode, Product }
import ./weights { InputWeight, Milligrams }

pub type FourPlaces = Decimal(4)
pub type Percent = FourPlaces where 0 <= it <= 1000, "must be 0 to 1000"

// Both percentages are of the total flour, and `percent` includes what's `in_starter`.
pub data Ingredient {
  code: IngredientCode,
  name: Text,
  percent: Percent,
  in_starter: Percent = 0,
  flour: Bool = false,
}
  where percent > 0, "percent must be above 0",
    in_starter <= percent, "in_starter can't be more than percent, which includes it"

// `have_kg` is what's in the tub. If it's left out, there's enough.
pub data Starter { code: IngredientCode, name: Text, have_kg: InputWeight? = none }

// There are only this many ingredient codes.
pub type Ingredients = List<Ingredient> where 1 <= it.size <= 4095, "must list 1 to 4095"

pub data Order {
  product: Product,
  dough_kg: InputWeight,
  starter: Starter?,
  ingredients: Ingredients,
}
  where ingredients.sum(item => if item.flour { item.percent.units } else { 0 }) == 1_000_000,
    "the flours must add up to 100 percent",
    ingredients.all(item => ingredients.count(other => other.code == item.code) == 1),
    "two ingredients have the same code",
    ingredients.all(item => starter?.code != item.code),
    "the starter can't also be an ingredient, so give its contents with in_starter",
    (starter is not none) == ingredients.any(item => item.in_starter > 0),
    "a starter and in_starter must be given together"

pub Order is Json

pub fn Ingredient.is_all_in_starter(self) -> Bool { @in_starter == @percent }

// The claims have their own arithmetic, so that a slip in the code's can't change both. A term that
// begins with `spec_` is their version of the function that has the rest of its name.
pub spec fn Order.dough_percent(self) -> Int { @ingredients.sum(item => item.percent.units) }
pub spec fn Order.starter_percent(self) -> Int { @ingredients.sum(item => item.in_starter.units) }

// The milligrams of starter that the recipe calls for, rounded down.
pub spec fn Order.spec_starter_in_recipe(self) -> Int {
  @dough_kg.units * @starter_percent() / @dough_percent()
}

// Whether we have less starter than that.
pub spec fn Order.spec_is_short_of_starter(self) -> Bool {
  @starter is some(starter)
    and starter.have_kg is some(have)
    and have.units < @spec_starter_in_recipe()
}

// The milligrams of starter to aim for: what the recipe calls for, or what we have if that's less.
pub spec fn Order.spec_starter_target(self) -> Int {
  if @starter is some(starter) and starter.have_kg is some(have) {
    min(have.units, @spec_starter_in_recipe())
  } else {
    @spec_starter_in_recipe()
  }
}

// The milligrams of an ingredient that the recipe has outside the starter, rounded down.
pub spec fn Order.fresh_in_recipe(self, item: Ingredient) -> Int {
  @dough_kg.units * (item.percent.units - item.in_starter.units) / @dough_percent()
}

// How many things have to be weighed: the starter, and each ingredient that isn't all in it.
pub spec fn Order.spec_things_to_dose(self) -> Int {
  @ingredients.count(item => item.in_starter < item.percent) + if @starter is none { 0 } else { 1 }
}

// The milligrams of an ingredient that are still needed after this much starter, rounded down.
pub spec fn Order.fresh_needed(self, item: Ingredient, starter: Int) -> Int {
  dough_percent = @dough_percent()
  starter_percent = max(@starter_percent(), 1)
  target = starter_percent * @dough_kg.units * item.percent.units
  (target - dough_percent * starter * item.in_starter.units) / (dough_percent * starter_percent)
}

// Whether the order gets its target of an ingredient, or less than one step under it, from what's
// weighed fresh together with what's in the starter. Weights are in milligrams, and both sides are
// multiplied out so that nothing is rounded.
pub spec fn Order.is_on_target(
  self,
  item: Ingredient,
  fresh: Int,
  starter: Int,
  step: Int,
) -> Bool {
  dough_percent = @dough_percent()
  starter_percent = max(@starter_percent(), 1)
  target = @dough_kg.units * item.percent.units * starter_percent
  dosed = (fresh * starter_percent + starter * item.in_starter.units) * dough_percent
  0 <= target - dosed < step * dough_percent * starter_percent
}

// Whether this much starter is its target, or less than one step under it. That's what the recipe
// calls for, or what we have if that's less. Fresh flour and water make up for missing starter, so
// the ingredients' totals wouldn't show that it's short.
pub spec fn Order.is_starter_on_target(self, starter: Int, step: Int) -> Bool {
  if @spec_is_short_of_starter() { return 0 <= @spec_starter_target() - starter < step }
  target = @dough_kg.units * @starter_percent()
  0 <= target - starter * @dough_percent() < step * @dough_percent()
}

// How many things the recipe has to dose, before any top-ups.
pub fn Order.things_to_dose(self) -> Int {
  claim result == @spec_things_to_dose()

  @ingredients.count(item => not item.is_all_in_starter()) + if @starter is none { 0 } else { 1 }
}

// The sums of the percentages in the whole dough and in the starter, in the units of a Percent.
// Callers keep them, so that they aren't added up again for each of thousands of ingredients.
pub data Parts { dough: Int, starter: Int }

pub fn Order.parts(self) -> Parts {
  Parts {
    dough: @ingredients.sum(item => item.percent.units),
    starter: @ingredients.sum(item => item.in_starter.units),
  }
}

pub spec fn Parts.are_of(self, order: Order) -> Bool {
  @dough == order.dough_percent() and @starter == order.starter_percent()
}

// The starter that the recipe calls for in the whole order, rounded down.
pub fn Order.starter_in_recipe(self) -> Milligrams {
  claim result == @spec_starter_in_recipe()

  parts = @parts()
  Int(i128(@dough_kg.units) * parts.starter / parts.dough)
}

pub fn Order.is_short_of_starter(self) -> Bool {
  claim result == @spec_is_short_of_starter()

  @starter?.have_kg is some(have) and have.units < @starter_in_recipe()
}

// The starter that the recipe calls for, or what's in the tub if that's less.
pub fn Order.starter_target(self) -> Milligrams {
  claim result == @spec_starter_target()

  in_recipe = @starter_in_recipe()
  if @starter?.have_kg is some(have) { min(have.units, in_recipe) } else { in_recipe }
}

// All of an ingredient that the order calls for, rounded down.
pub fn Order.target(self, parts: Parts, ingredient: Ingredient) -> Int {
  Int(i128(@dough_kg.units) * ingredient.percent.units / parts.dough)
}

// How much of an ingredient comes in this much starter, rounded down.
pub fn Ingredient.weight_in_starter(self, parts: Parts, starter: Int) -> Int {
  if @in_starter == 0 { return 0 }
  Int(i128(starter) * @in_starter.units / parts.starter)
}

// What's left of an ingredient to weigh, rounded down, once this much starter is in the order. It
// takes the starter as it's dosed and not as it's called for, or the rounding of a coarse starter
// scale would throw off the water by many of a finer scale's steps.
pub fn Order.fresh_weight(
  self,
  parts: Parts,
  ingredient: Ingredient,
  starter: Milligrams,
) -> Milligrams {
  proved require parts.are_of(self)
    and @ingredients.has(ingredient)
    and starter <= @spec_starter_in_recipe()
  claim result == @fresh_needed(ingredient, starter)
  claim result >= @fresh_in_recipe(ingredient)
  claim @is_on_target(ingredient, result, starter, 1)

  dough_parts = i128(parts.dough)
  starter_parts = i128(max(parts.starter, 1))  // With no starter, any divisor will do.

  // Both are in milligrams times `dough_parts * starter_parts`, so that nothing is rounded yet.
  target = starter_parts * @dough_kg.units * ingredient.percent.units
  in_starter = dough_parts * starter * ingredient.in_starter.units
  proof starter_leaves_enough(
    @dough_kg.units, ingredient.percent.units, dough_parts, starter, ingredient.in_starter.units,
    starter_parts,
  )
  Int((target - in_starter) / (dough_parts * starter_parts))
}

proof fn Order.has_parts(self, item: Ingredient) {
  require @ingredients.has(item)
  claim @dough_percent() >= item.percent.units and @starter_percent() >= item.in_starter.units
}

// A starter that isn't above its own target leaves at least the recipe's fresh part to be weighed.
proof fn starter_leaves_enough(
  dough: Int,
  part: Int,
  parts: Int,
  starter: Int,
  held: Int,
  held_parts: Int,
) {
  require dough >= 0 and parts > 0 and held_parts > 0 and 0 <= held <= part
  require starter * parts <= dough * held_parts
  claim (held_parts * dough * part - parts * starter * held) / (parts * held_parts)
    >= dough * (part - held) / parts
}

// A starter that isn't above the recipe's weight brings no more of an ingredient than is ordered.
pub proof fn Order.never_oversupplies(self, item: Ingredient, starter: Int) {
  require @ingredients.has(item) and 0 <= starter <= @spec_starter_in_recipe()
  claim @fresh_needed(item, starter) >= 0

  starter_leaves_enough(
    @dough_kg.units,
    item.percent.units,
    @dough_percent(),
    starter,
    item.in_starter.units,
    max(@starter_percent(), 1),
  )
}

// Rounding a fresh weight down to whole steps leaves its ingredient within one step.
pub proof fn Order.rounds_fresh(self, item: Ingredient, rounded: Int, starter: Int, step: Int) {
  require @ingredients.has(item) and 0 <= starter <= @spec_starter_in_recipe()
  require 0 <= @fresh_needed(item, starter) - rounded < step
  claim @is_on_target(item, rounded, starter, step)
}

// An ingredient that's all in the starter is off by no more than the starter is.
pub proof fn Order.rounds_starter(self, item: Ingredient, starter: Int, step: Int) {
  require @ingredients.has(item) and item.in_starter == item.percent
  require 0 <= @spec_starter_in_recipe() - starter < step
  claim @is_on_target(item, 0, starter, step)

  // It's at most the whole starter, so it has at most the whole of the starter's error.
  @has_parts(item)
}

pub proof fn Order.codes_differ(self) {
  claim every a in 0..@ingredients.size {
    every b in 0..a { @ingredients[a].code != @ingredients[b].code }
  }
}
