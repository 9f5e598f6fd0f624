// Rules 1 to 5 and 7 to 9 in NOTES.md, said of what the old reader sees on an order's cards. They
// mention no plan, so they'd still mean the same under another planner. None of this is built.
//
// Rule 6 is claimed in deck.stet and main.stet, and rule 12 in plan.stet. Rules 10 and 11 are only
// tested, in sheet.tests.
part rules_proof

import ./batch_limits
import ./card { Card, Dose }
import ./deck
import ./old_cards { View, Weighing }
import ./order { Order }
import ./plan as planning { Line, Plan }
import ./plant { Plant, Scale }

pub spec fn are_kept(plant: Plant, order: Order, views: [View]) -> Bool {
  views.size >= 1
    and is_on_target(plant, order, views)
    and fits_tub(order, views)
    and every at, view in views {
      view.product == order.product
        and view.number == at + 1
        and view.batches == views.size
        and fits_bowl(plant, view)
        and fits_mixer(plant, view)
        and keeps_limits(plant, view)
        and every weighing in view.weighings {
          is_ordered(order, weighing)
            and is_by_hand_if_light(plant, order, views, weighing)
            and is_on_allowed_scale(plant, order, weighing)
        }
    }
}

// Rule 1.
spec fn fits_bowl(plant: Plant, view: View) -> Bool {
  view.weighings.sum(weighing => weighing.milligrams) <= plant.bowl_kg.units
}

// Rules 2 and 3. A step is that of the scale that weighs it, or the starter's if it all comes in
// there.
spec fn is_on_target(plant: Plant, order: Order, views: [View]) -> Bool {
  starter_code = order.starter?.code else 0
  starter = if order.starter is none { 0 } else { total(views, starter_code) }
  (order.starter is none or any scale: Scale {
    is_weighed_on(plant, views, starter_code, scale)
      and order.is_starter_on_target(starter, scale.step_g.units)
  })
    and every item in order.ingredients {
      is_inside = item.in_starter == item.percent and total(views, item.code) == 0
      weighed_code = if is_inside { starter_code } else { item.code }
      any scale: Scale {
        is_weighed_on(plant, views, weighed_code, scale)
          and order.is_on_target(item, total(views, item.code), starter, scale.step_g.units)
      }
    }
}

// Whether there's some of this ingredient, and all of it is on this one of the plant's scales.
spec fn is_weighed_on(plant: Plant, views: [View], code: Int, scale: Scale) -> Bool {
  has_scale(plant, scale) and total(views, code) > 0 and every view in views {
    every weighing in view.weighings {
      weighing.ingredient != code or weighing.scale == scale.number
    }
  }
}

spec fn has_scale(plant: Plant, scale: Scale) -> Bool {
  plant.is_by_hand(scale) or plant.scales.has(scale)
}

// Nothing is weighed but the starter and what it doesn't bring in full, which may be any ingredient
// if we're short of it.
spec fn is_ordered(order: Order, weighing: Weighing) -> Bool {
  (order.starter is some(starter) and starter.code == weighing.ingredient)
    or any item in order.ingredients {
      item.code == weighing.ingredient
        and (item.in_starter < item.percent or order.spec_is_short_of_starter())
    }
}

// Rule 4.
spec fn is_by_hand_if_light(plant: Plant, order: Order, views: [View], weighing: Weighing) -> Bool {
  (weighing.scale == 0) == every scale in plant.scales {
    not scale.may_take(order, weighing.ingredient)
      or total(views, weighing.ingredient) < scale.min_kg.units * views.size
  }
}

// Rule 5.
spec fn fits_mixer(plant: Plant, view: View) -> Bool {
  1 <= view.weighings.size <= 12
    and every weighing in view.weighings { is_in_range(plant, weighing) }
}

spec fn is_in_range(plant: Plant, weighing: Weighing) -> Bool {
  if weighing.scale == 0 { return weighing.milligrams >= plant.hand_step_g.units }
  any scale in plant.scales {
    scale.number == weighing.scale
      and scale.min_kg.units <= weighing.milligrams <= scale.max_kg.units
  }
}

// Rule 7.
spec fn is_on_allowed_scale(plant: Plant, order: Order, weighing: Weighing) -> Bool {
  every scale in plant.scales {
    scale.number != weighing.scale
      or (scale.may_take(order, weighing.ingredient) and stays_clean(scale, order, weighing))
  }
}

// The harm that rule 7 prevents, said without `may_take`: none of an ingredient touches a scale
// that has to be free of it, whether it's fresh or inside something else.
spec fn stays_clean(scale: Scale, order: Order, weighing: Weighing) -> Bool {
  every item in order.ingredients {
    is_fresh = weighing.ingredient == item.code
    is_inside =
      item.in_starter > 0 and not order.ingredients.any(it => it.code == weighing.ingredient)
    scale.barred is not some(codes) or not codes.value.has(item.code) or not (is_fresh or is_inside)
  }
}

// Rule 8.
spec fn keeps_limits(plant: Plant, view: View) -> Bool {
  (plant.bowl_min_kg is not some(least)
      or view.weighings.sum(weighing => weighing.milligrams) >= least.units)
    and (plant.hand_max_kg is not some(most) or every weighing in view.weighings {
      weighing.scale != 0 or in_batch(view.weighings, weighing.ingredient) <= most.units
    })
}

// Rule 9, which is said without the starter's target, so that a slip in that can't hide a breach.
spec fn fits_tub(order: Order, views: [View]) -> Bool {
  order.starter is not some(starter)
    or starter.have_kg is not some(have)
    or total(views, starter.code) <= have.units
}

spec fn in_batch(weighings: [Weighing], code: Int) -> Int {
  weighings.sum(weighing => if weighing.ingredient == code { weighing.milligrams } else { 0 })
}

spec fn total(views: [View], code: Int) -> Int { views.sum(view => in_batch(view.weighings, code)) }
