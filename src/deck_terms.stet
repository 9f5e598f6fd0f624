// The terms that deck.stet's claims use, and their lemmas. None of this is built.
part of deck

// Whether these are the steps of the plant's hand additions and scales, and of no other scale.
spec fn are_resolutions_of(plant: Plant, resolutions: Resolutions) -> Bool {
  resolutions[0] == plant.hand_step_g.units
    and (every scale in plant.scales { resolutions[scale.number] == scale.step_g.units })
    and every number in 1..16 {
      resolutions[number] == 0 or any scale in plant.scales { scale.number == number }
    }
}

// The card at this position in a deck's bytes, counting from 0.
spec fn card_at(bytes: [u8], at: Int) -> [u8] {
  if 0 <= at < bytes.size / 64 { bytes[64 * at..64 * at + 64] } else { [] }
}

// Whether the old reader has seen this view on these bytes.
spec fn was_read_as(bytes: [u8], view: View) -> Bool {
  any OldCards.read(_, card) returned seen { card == bytes and seen == view }
}

// Whether the old writer has made a card for this view, and the old reader has seen it there.
spec fn old_writer_agreed(view: View) -> Bool {
  any OldCards.write(_, given) returned old_card { given == view and was_read_as(old_card, view) }
}

// Whether a weighing is the dose, as the plant's scales weigh it.
pub spec fn is_weighed_as(plant: Plant, dose: Dose, weighing: Weighing) -> Bool {
  weighing.ingredient == dose.ingredient
    and weighing.scale == dose.scale
    and (dose.scale != 0 or weighing.milligrams == dose.steps * plant.hand_step_g.units)
    and every scale in plant.scales {
      dose.scale != scale.number or weighing.milligrams == dose.steps * scale.step_g.units
    }
}

pub spec fn is_seen_as(plant: Plant, card: Card, view: View) -> Bool {
  view.product == card.product
    and view.number == card.number
    and view.batches == card.batches
    and view.weighings.size == card.doses.size
    and every at, dose in card.doses { is_weighed_as(plant, dose, view.weighings[at]) }
}

spec fn shows_batch(plant: Plant, plan: Plan, number: Int, view: View) -> Bool {
  1 <= number <= plan.batches
    and plan.card(number) returns _
    and is_seen_as(plant, plan.card(number), view)
}

// Whether these are the views of the plan's cards, each once and in order.
pub spec fn shows(plant: Plant, plan: Plan, views: [View]) -> Bool {
  views.size == plan.batches and every at, view in views { shows_batch(plant, plan, at + 1, view) }
}

// Whether these bytes and this view are both of the plan's batch that has this number.
spec fn is_batch(plant: Plant, plan: Plan, number: Int, bytes: [u8], view: View) -> Bool {
  shows_batch(plant, plan, number, view) and plan.card(number).is_packed_in(bytes)
}
