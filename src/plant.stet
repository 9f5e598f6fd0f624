// The mixer's bowl and scales, and which scale an ingredient goes on.
import json { Json }
import ./card { BatchNumber, IngredientCode, ScaleNumber, max_dose_steps }
import ./order { Order }
import ./shares
import ./weights { Grams, InputWeight, Kilograms, Milligrams }

const hand_number = 0

pub type Step = Grams where 0 < it <= 10_000, "must be above 0, and at most 10000"

// A list can have thousands of codes, and every line of every plan that's tried has a copy of its
// scale, so the copies share their lists.
pub type Codes = Frozen<CodeList>

pub type CodeList = List<IngredientCode>
  where it.all(code => it.count(other => other == code) == 1), "a code is given twice"

// Since the most that a scale weighs is twice the least or more, any weight from its least upward
// can be divided into loads that it takes.
pub data Scale {
  number: ScaleNumber,
  name: Text,
  step_g: Step,
  min_kg: InputWeight,
  max_kg: InputWeight,
  only: Codes? = none,
  barred: Codes? = none,  // The file calls it `never`, which is a reserved word.
}
  where min_kg.units % step_g.units == 0, "min_kg must be a whole number of steps",
    max_kg.units % step_g.units == 0, "max_kg must be a whole number of steps",
    max_kg >= min_kg * 2, "max_kg must be at least twice min_kg",
    max_kg.units <= step_g.units * max_dose_steps, "max_kg must be at most 65535 steps",
    only is not some(listed)
      or barred is not some(others)
      or listed.value.all(code => not others.value.has(code)),
    "a code is given twice, in only and in never"

pub Scale is Json { barred as "never" }

pub data Plant {
  bowl_kg: InputWeight,
  hand_step_g: Step,
  scales: List<Scale>,
  hand_max_kg: InputWeight? = none,
  bowl_min_kg: InputWeight? = none,
}
  where scales.all(scale => scale.number != hand_number), "scale 0 is kept for hand additions",
    scales.all(scale => scales.count(other => other.number == scale.number) == 1),
    "two scales have the same number",
    bowl_min_kg is not some(least) or least <= bowl_kg, "bowl_min_kg can't be above bowl_kg"

pub Plant is Json

pub spec fn Scale.bars(self, code: Int) -> Bool {
  @barred is some(codes) and any listed in codes.value { listed == code }
}

// Whether the scale may take the starter or the ingredient that has this code in the order.
pub spec fn Scale.may_take(self, order: Order, code: Int) -> Bool {
  (@only is not some(codes) or any listed in codes.value { listed == code })
    and not @bars(code)
    and (order.starter is not some(starter)
      or starter.code != code
      or every item in order.ingredients { item.in_starter == 0 or not @bars(item.code) })
}

fn Scale.takes(self, order: Order, code: IngredientCode) -> Bool {
  claim result == @may_take(order, code)

  if @only is some(only) and not only.value.has(code) { return false }
  barred = @barred else return true
  if barred.value.has(code) { return false }
  order.starter?.code != code
    or order.ingredients.all(item => item.in_starter == 0 or not barred.value.has(item.code))
}

pub spec fn Plant.allowed_scales(self, order: Order, code: Int) -> [Scale] {
  opaque

  claim every scale in result { @scales.has(scale) and scale.may_take(order, code) }
  claim every scale in @scales { not scale.may_take(order, code) or result.has(scale) }

  @scales.filter(scale => scale.may_take(order, code))
}

// The scales that may take the starter or the ingredient that has this code in the order.
pub fn Plant.scales_for(self, order: Order, code: IngredientCode) -> List<Scale> {
  claim result == @allowed_scales(order, code)

  @scales.filter(scale => scale.takes(order, code))
}

pub fn Scale.is_hand(self) -> Bool { @number == hand_number }

// The milligrams in one step.
pub fn Scale.step(self) -> Int { @step_g.units }

pub spec fn Scale.fewest_loads(self, steps: Int) -> Int {
  // That many full loads are enough, and one fewer isn't.
  claim if steps >= 0 {
    (result - 1) * @max_kg.units < steps * @step_g.units <= result * @max_kg.units
  }

  (steps * @step_g.units + @max_kg.units - 1) / @max_kg.units
}

// How many loads it takes to weigh this many steps.
pub fn Scale.load_count(self, steps: Size) -> Size {
  claim result == @fewest_loads(steps)

  steps.ceil_div(@max_kg.units / @step())
}

// The loads are equal, as full ones could leave a remainder that's too light for the scale.
pub fn Scale.loads(self, steps: Size) -> List<Size> {
  require steps >= @min_kg.units / @step()
  claim result.sum() == steps and result.size == @fewest_loads(steps)
  claim every load in result { @min_kg.units <= load * @step_g.units <= @max_kg.units }

  shares.split(steps, @load_count(steps))
}

// Whether each batch's part of this weight is heavy enough for the scale.
pub fn Scale.can_weigh(self, weight: Milligrams, batches: BatchNumber) -> Bool {
  weight >= @min_kg.units * batches
}

// How many loads the largest batch takes, if the whole order has this weight.
fn Scale.loads_per_batch(self, weight: Milligrams, batches: BatchNumber) -> Size {
  claim result == @loads_for(weight, batches)

  @load_count((weight / @step()).ceil_div(batches))
}

// A card treats hand additions as one more scale, which weighs anything from a single step.
pub fn Plant.hand(self) -> Scale {
  step = @hand_step_g.units
  Scale {
    number: hand_number,
    name: "by hand",
    step_g: @hand_step_g,
    min_kg: Kilograms.units(step),
    max_kg: Kilograms.units(step * max_dose_steps),
  }
}

// Whether each batch's part of this weight is heavy enough for one of these scales, or for the
// hand.
pub fn Plant.can_weigh(self, allowed: [Scale], weight: Milligrams, batches: BatchNumber) -> Bool {
  allowed.any(scale => scale.can_weigh(weight, batches)) or @hand().can_weigh(weight, batches)
}

// Whether it's a person, who weighs anything from one hand step to the most that a dose can count.
pub spec fn Plant.is_by_hand(self, scale: Scale) -> Bool {
  scale.number == 0
    and scale.step_g == @hand_step_g
    and scale.min_kg.units == @hand_step_g.units
    and scale.max_kg.units == @hand_step_g.units * 65_535
}

spec fn Scale.loads_for(self, weight: Int, batches: Int) -> Int {
  opaque

  @fewest_loads(shares.exact_share(weight / @step_g.units, batches, 0))
}

// Both scales may take the thing, so one that has an `only` lists it there.
spec fn Scale.is_better_than(self, other: Scale, weight: Int, batches: Int) -> Bool {
  if (@only is none) != (other.only is none) { return other.only is none }
  loads = @loads_for(weight, batches)
  other_loads = other.loads_for(weight, batches)
  loads < other_loads or (loads == other_loads and @step_g.units < other.step_g.units)
}

// Whether a weight goes by hand if it's too light for every allowed scale, and otherwise on one
// that it's heavy enough for, when no other such scale is better.
pub spec fn Plant.is_best_scale(
  self,
  allowed: [Scale],
  chosen: Scale,
  weight: Int,
  batches: Int,
) -> Bool {
  if every scale in allowed { weight < scale.min_kg.units * batches } {
    @is_by_hand(chosen)
  } else {
    allowed.has(chosen) and weight >= chosen.min_kg.units * batches and every other in allowed {
      weight < other.min_kg.units * batches or not other.is_better_than(chosen, weight, batches)
    }
  }
}

// Chooses where to weigh an ingredient, given the scales that may take it and its weight in the
// whole order. Those that list it in `only` come first. Dosing steps are scarce, so then the scale
// that needs the fewest loads wins, and then the finest.
pub fn Plant.scale_for(self, allowed: [Scale], weight: Milligrams, batches: BatchNumber) -> Scale {
  proved require every scale in allowed { @scales.has(scale) }
  claim result.is_hand() == every scale in allowed { weight < scale.min_kg.units * batches }
  claim @is_best_scale(allowed, result, weight, batches)

  best = allowed.filter(scale => scale.can_weigh(weight, batches)).min_by(scale => {
    (scale.only is none, scale.loads_per_batch(weight, batches), scale.step())
  })

  best else @hand()
}
