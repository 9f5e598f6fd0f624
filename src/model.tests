// A slow planner for the tests to compare with. It's written from README.md and NOTES.md, and
// shares no code with the real one. It tries every scale and every batch, and works in milligrams.
import ./old_cards { View, Weighing }
import ./order { Order }
import ./plant { Plant, Scale }

pub type Refusal =
  | too_many_things(count: Int, top_ups: List<Text>)
  | too_light(name: Text)
  | too_many_batches

// One ingredient's weight in the whole order, and the scale that it's on.
data Portion { code: Int, scale: Int, step: Int, most: Int, weight: Int, is_top_up: Bool = false }

// One of the piles that are left after dealing out a weight, a step at a time.
fn dealt(weight: Int, step: Int, piles: Int, at: Int) -> Int {
  (weight / step + piles - 1 - at) / piles * step
}

fn Portion.loads(self, batches: Int, at: Int) -> List<Int> {
  share = dealt(@weight, @step, batches, at)
  var count = 1
  while count * @most < share { count += 1 }
  List.filled_by(count, load => dealt(share, @step, count, load))
}

// `inside` has the codes of what a starter is made of.
fn is_allowed(scale: Scale, code: Int, inside: [Int]) -> Bool {
  if scale.barred is some(codes) {
    for listed in codes.value {
      if listed == code or inside.has(listed) { return false }
    }
  }

  if scale.only is some(codes) { codes.value.any(listed => listed == code) } else { true }
}

fn portion(
  plant: Plant,
  code: Int,
  inside: [Int],
  name: Str,
  weight: Int,
  batches: Int,
) -> Portion {
  usable = plant.scales.filter(
    scale => is_allowed(scale, code, inside) and weight / batches >= scale.min_kg.units
  )
  listing = usable.filter(scale => scale.only is some(codes) and codes.value.any(it => it == code))

  var best: Portion? = none
  for scale in if listing.is_empty() { usable } else { listing } {
    step = scale.step_g.units
    most = scale.max_kg.units
    tried = Portion { code, scale: scale.number, step, most, weight: weight - weight % step }
    if best is some(held)
        and (held.loads(batches, 0).size, held.step) <= (tried.loads(batches, 0).size, step) {
      continue
    }

    best = tried
  }

  if best is some(chosen) { return chosen }
  step = plant.hand_step_g.units
  if weight / batches < step { fail Refusal.too_light(name) }
  Portion { code, scale: 0, step, most: 65_535 * step, weight: weight - weight % step }
}

fn portions(plant: Plant, order: Order, batches: Int) -> List<Portion> {
  dough = i128(order.dough_kg.units)
  whole = i128(order.ingredients.sum(item => item.percent.units))
  fermented = i128(order.ingredients.sum(item => item.in_starter.units))

  recipe = Int(dough * fermented / whole)

  var found = List<Portion>()
  if order.starter is some(starter) {
    inside = order.ingredients.filter(item => item.in_starter > 0).map(item => Int(item.code))
    weight = min(recipe, starter.have_kg?.units else recipe)
    found.push(portion(plant, starter.code, inside, starter.name, weight, batches))
  }

  dosed_starter = i128(found.sum(starter => starter.weight))
  for item in order.ingredients {
    is_top_up = item.in_starter == item.percent
    if is_top_up and dosed_starter + found[0].step > recipe { continue }

    wanted = dough * item.percent.units
    weight = if item.in_starter == 0 {
      wanted / whole
    } else {
      (wanted * fermented - dosed_starter * item.in_starter.units * whole) / (whole * fermented)
    }

    fresh = portion(plant, item.code, [], item.name, Int(weight), batches) catch refusal {
      if is_top_up and weight < found[0].step { continue }
      fail refusal
    }

    found.push(Portion { ..fresh, is_top_up })
  }

  found
}

// Returns none if any batch is too much for the bowl or for a card.
fn cards_in(plant: Plant, order: Order, batches: Int) -> List<View>? {
  all = portions(plant, order, batches)
  for at in 0..batches {
    weight = all.sum(it => it.loads(batches, at).sum())
    steps = all.filter(it => not it.is_top_up).sum(it => it.loads(batches, at).size)
    if weight > plant.bowl_kg.units or steps > 12 { return none }
  }

  if all.size > 12 {
    topped_up =
      order.ingredients.filter(item => all.any(it => it.is_top_up and it.code == item.code))
    fail Refusal.too_many_things(all.size, topped_up.map(item => item.name))
  }

  var views = List<View>()
  for at in 0..batches {
    weighings = all.flat_map(it => it.loads(batches, at)
      .map(milligrams => Weighing { ingredient: u16(it.code), scale: u8(it.scale), milligrams }))

    if weighings.size > 12 { return none }

    views.push(View {
      product: order.product,
      number: u16(at + 1),
      batches: u16(batches),
      weighings,
    })
  }

  views
}

// What the old reader should see on the order's cards.
pub fn cards(plant: Plant, order: Order) -> List<View> {
  var things = order.ingredients.count(item => item.in_starter < item.percent)
  if order.starter is not none { things += 1 }
  if things > 12 { fail Refusal.too_many_things(things, []) }

  for batches in 1..=65_535 {
    if batches * plant.bowl_kg.units < order.dough_kg.units { continue }
    if cards_in(plant, order, batches) is some(views) { return views }
  }

  fail Refusal.too_many_batches
}
