// Carries the planner's claims through the cards to the old reader's view of them.
part of rules

pub proof fn follow_from_plan(plant: Plant, order: Order, plan: Plan, views: [View]) {
  require plan.is_made_for(plant, order) and deck.shows(plant, plan, views)
  require batch_limits.keeps_hand_max(plant, plan) and batch_limits.keeps_bowl_min(plant, plan)
  claim are_kept(plant, order, views)

  lines_are_usable(plant, order, plan)
  prove every at, view in views {
    has_shares(plan, at + 1, view)
      and fits_bowl(plant, view)
      and fits_mixer(plant, view)
      and keeps_limits(plant, view)
  } by {
    view_has_shares(plant, plan, at + 1, plan.card(at + 1), view)
    shares_add_to_batch(plan, at + 1, view)
  }

  prove every line in plan.all_lines() { is_delivered(line, views) } by {
    delivers(plan, line, views)
  }

  totals_are_on_target(plant, order, plan, views)
  prove every view in views {
    every weighing in view.weighings {
      is_ordered(order, weighing)
        and is_by_hand_if_light(plant, order, views, weighing)
        and is_on_allowed_scale(plant, order, weighing)
    }
  } by {
    if plan.all_lines().first_where(line => is_load_of(line, weighing)) is some(line) {
      load_is_in_place(plant, order, plan, views, line, weighing)
    }
  }
}

// Whether each line has a code of its own, and is weighed in this plant.
spec fn are_usable(plant: Plant, lines: [Line]) -> Bool {
  have_own_codes(lines) and every line in lines { has_scale(plant, line.scale) }
}

spec fn have_own_codes(lines: [Line]) -> Bool {
  every a in 0..lines.size {
    every b in 0..lines.size { a == b or lines[a].code != lines[b].code }
  }
}

// Whether the weighing is one of this line's loads.
spec fn is_load_of(line: Line, weighing: Weighing) -> Bool {
  weighing.ingredient == line.code
    and weighing.scale == line.scale.number
    and line.scale.min_kg.units <= weighing.milligrams <= line.scale.max_kg.units
}

// Whether the view has this batch's share of each line, in loads of that line and nothing else.
spec fn has_shares(plan: Plan, number: Int, view: View) -> Bool {
  (every weighing in view.weighings {
    any line in plan.all_lines() { is_load_of(line, weighing) }
  })
    and every line in plan.all_lines() {
      in_batch(view.weighings, line.code)
        == line.steps_in(number, plan.batches) * line.scale.step_g.units
    }
}

// Whether the views have all of the line, on its scale.
spec fn is_delivered(line: Line, views: [View]) -> Bool {
  total(views, line.code) == planning.milligrams(line) and every view in views {
    every weighing in view.weighings {
      weighing.ingredient != line.code or weighing.scale == line.scale.number
    }
  }
}

proof fn lines_are_usable(plant: Plant, order: Order, plan: Plan) {
  require plan.is_made_for(plant, order)
  claim are_usable(plant, plan.all_lines())

  order.codes_differ()
  plan.fresh_codes_differ(plant, order)
}

proof fn sum_of_one(lines: [Line], at: Int, f: fn(Line) -> Int) {
  require 0 <= at < lines.size
    and every other in 0..lines.size { other == at or f(lines[other]) == 0 }
  claim lines.sum(f) == f(lines[at])
}

proof fn weighs_line(plant: Plant, line: Line, doses: [Dose], weighings: [Weighing]) {
  require doses.size == weighings.size
  require every at, dose in doses { deck.is_weighed_as(plant, dose, weighings[at]) }
  require every dose in doses {
    dose.ingredient != line.code
      or (dose.scale == line.scale.number and has_scale(plant, line.scale))
  }

  claim in_batch(weighings, line.code)
    == planning.steps_dosed(doses, line.code, line.scale.number) * line.scale.step_g.units

  if doses.size > 0 {
    weighs_line(plant, line, doses[..doses.size - 1], weighings[..doses.size - 1])
  }
}

proof fn view_has_shares(plant: Plant, plan: Plan, number: Int, card: Card, view: View) {
  require are_usable(plant, plan.all_lines())
  require plan.is_dosed_by(number, card.doses) and deck.is_seen_as(plant, card, view)
  claim has_shares(plan, number, view)

  lines = plan.all_lines()
  prove every at, line in lines {
    in_batch(view.weighings, line.code)
      == line.steps_in(number, plan.batches) * line.scale.step_g.units
  } by {
    weighs_line(plant, line, card.doses, view.weighings)
    sum_of_one(
      lines,
      at,
      other => if other.code == line.code and other.scale.number == line.scale.number {
        other.steps_in(number, plan.batches)
      } else {
        0
      },
    )
  }
}

proof fn shares_add_to_batch(plan: Plan, number: Int, view: View) {
  require have_own_codes(plan.all_lines()) and has_shares(plan, number, view)
  claim view.weighings.sum(weighing => weighing.milligrams) == plan.batch_weight(number)

  lines = plan.all_lines()

  sum_by_rows_or_columns(
    view.weighings,
    lines,
    (weighing, line) => if weighing.ingredient == line.code { weighing.milligrams } else { 0 },
    weighing => weighing.milligrams,
    line => line.steps_in(number, plan.batches) * line.scale.step_g.units,
  )
}

proof fn delivers(plan: Plan, line: Line, views: [View]) {
  require have_own_codes(plan.all_lines()) and plan.all_lines().has(line)
  require views.size == plan.batches and every at, view in views { has_shares(plan, at + 1, view) }
  claim is_delivered(line, views)

  line.is_shared_in_full(plan.batches)
  adds_shares(line, plan.batches, views)
}

proof fn adds_shares(line: Line, batches: Int, views: [View]) {
  require every at, view in views {
    in_batch(view.weighings, line.code) == line.steps_in(at + 1, batches) * line.scale.step_g.units
  }

  claim total(views, line.code)
    == range_list(0, views.size).sum(at => line.steps_in(at + 1, batches)) * line.scale.step_g.units

  if views.size > 0 { adds_shares(line, batches, views[..views.size - 1]) }
}

proof fn totals_are_on_target(plant: Plant, order: Order, plan: Plan, views: [View]) {
  require plan.is_made_for(plant, order) and are_usable(plant, plan.all_lines())
  require every line in plan.all_lines() { is_delivered(line, views) }
  require every at, view in views { has_shares(plan, at + 1, view) }
  claim is_on_target(plant, order, views) and fits_tub(order, views)

  starter = planning.milligrams(plan.starter)
  starter_code = order.starter?.code else 0
  if plan.starter is some(line) { prove is_weighed_on(plant, views, starter_code, line.scale) }

  prove every item in order.ingredients {
    is_inside = item.in_starter == item.percent and total(views, item.code) == 0
    any scale: Scale {
      is_weighed_on(plant, views, if is_inside { starter_code } else { item.code }, scale)
        and order.is_on_target(item, total(views, item.code), starter, scale.step_g.units)
    }
  } by {
    if plan.fresh.first_where(line => line.code == item.code) is some(line) {
      prove plan.all_lines().has(line)
      prove is_weighed_on(plant, views, item.code, line.scale)
    } else {
      // What has no line is on no card.
      prove total(views, item.code) == 0
    }
  }
}

proof fn load_is_in_place(
  plant: Plant,
  order: Order,
  plan: Plan,
  views: [View],
  line: Line,
  weighing: Weighing,
) {
  require plan.is_made_for(plant, order) and views.size == plan.batches
  require plan.all_lines().has(line) and is_delivered(line, views) and is_load_of(line, weighing)
  claim is_ordered(order, weighing)
    and is_by_hand_if_light(plant, order, views, weighing)
    and is_on_allowed_scale(plant, order, weighing)

  prove line.is_well_placed(plant, order, plan.batches)
  prove every scale in plant.scales { scale.number != weighing.scale or scale == line.scale }
  prove weighing.scale == 0 or line.scale.may_take(order, line.code)
}
