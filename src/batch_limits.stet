// The plant's limits on a batch. They can refuse a plan, but never change it.
import ./plan as planning { Line, Plan }
import ./plant { Plant }

// Weights are in milligrams, and are those of the batch that's furthest from the limit.
pub type Breach =
  | too_much_by_hand(name: Text, weight: Int, most: Int)
  | batch_too_light(weight: Int, least: Int)

spec fn is_light_enough(plant: Plant, line: Line, batches: Int) -> Bool {
  plant.hand_max_kg is not some(most) or line.scale.number != 0 or every number in 1..=batches {
    line.steps_in(number, batches) * line.scale.step_g.units <= most.units
  }
}

pub spec fn keeps_hand_max(plant: Plant, plan: Plan) -> Bool {
  every line in plan.all_lines() { is_light_enough(plant, line, plan.batches) }
}

pub spec fn keeps_bowl_min(plant: Plant, plan: Plan) -> Bool {
  plant.bowl_min_kg is not some(least)
    or every number in 1..=plan.batches { plan.batch_weight(number) >= least.units }
}

// The first batch has the largest share of every line, and the last has the smallest.
pub fn check(plant: Plant, plan: Plan) {
  // A plan is refused exactly when some batch breaks a limit, and the hand is reported first.
  claim succeeds == (keeps_hand_max(plant, plan) and keeps_bowl_min(plant, plan))
  claim (fails :too_much_by_hand(_, _, _)) == not keeps_hand_max(plant, plan)

  lines = plan.lines()
  if plant.hand_max_kg is some(most) {
    for line in lines {
      weight = line.steps.ceil_div(plan.batches) * line.scale.step()
      prove weight == line.steps_in(1, plan.batches) * line.scale.step_g.units
      if line.scale.is_hand() and weight > most.units {
        fail Breach.too_much_by_hand(line.name, weight, most.units)
      }
    }
  }

  if plant.bowl_min_kg is some(least) {
    weight = lines.sum(line => line.steps / plan.batches * line.scale.step())
    prove weight == plan.batch_weight(plan.batches)
    if weight < least.units { fail Breach.batch_too_light(weight, least.units) }
  }
}
