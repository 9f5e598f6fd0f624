// The rules in NOTES.md, said of what the old reader sees on an order's cards. They mention no
// plan, so they'd still mean the same under another planner. None of this is built.
part rules_proof

import ./card { Card, Dose }
import ./deck
import ./old_cards { View, Weighing }
import ./order { Order }
import ./plan as planning { Line, Plan }
import ./plant { Plant, Scale }

pub spec fn are_kept(plant: Plant, order: Order, views: [View]) -> Bool {
  views.size >= 1 and every at, view in views {
    view.product == order.product
      and view.number == at + 1
      and view.batches == views.size
      and fits_bowl(plant, view)
      and fits_mixer(plant, view)
  }
}

// Rule 1.
spec fn fits_bowl(plant: Plant, view: View) -> Bool {
  view.weighings.sum(weighing => weighing.milligrams) <= plant.bowl_kg.units
}

// Rule 5.
spec fn fits_mixer(plant: Plant, view: View) -> Bool {
  1 <= view.weighings.size <= 12
    and every weighing in view.weighings { is_in_range(plant, weighing) }
}

spec fn is_in_range(plant: Plant, weighing: Weighing) -> Bool {
  if weighing.scale == 0 { return weighing.milligrams >= plant.hand_step_g.units }
  any scale in plant.scales {
    scale.number == weighing.scale
      and scale.min_kg.units <= weighing.milligrams <= scale.max_kg.units
  }
}

spec fn in_batch(weighings: [Weighing], code: Int) -> Int {
  weighings.sum(weighing => if weighing.ingredient == code { weighing.milligrams } else { 0 })
}

pub proof fn follow_from_plan(plant: Plant, order: Order, plan: Plan, views: [View]) {
  require plan.is_made_for(plant, order) and deck.shows(plant, plan, views)
  claim are_kept(plant, order, views)

  lines_are_usable(plant, order, plan)
  prove every at, view in views { fits_bowl(plant, view) and fits_mixer(plant, view) } by {
    view_has_shares(plant, plan, at + 1, plan.card(at + 1), view)
    shares_add_to_batch(plan, at + 1, view)
  }
}
