// Writes an order's cards, and checks each against the old writer's with the old reader.
part deck_terms

import ./card { BatchNumber, Card, Dose }
import ./old_cards { OldCards, Refusal, Resolutions, View, Weighing }
import ./plan { Plan }
import ./plant { Plant }

// The cards in order, and what the old reader sees on each.
pub type Deck { pub readonly bytes: List<u8>, pub readonly views: List<View> }
  claim @bytes.size == 64 * @views.size

pub type Writer = old_writer | new_writer

pub type Fault =
  | unwritable(Refusal)
  | unreadable(Writer, Refusal)
  | different(from_old: View, from_new: View)
  | unplanned(View)  // Both cards agree, but not with the plan.

pub data Mismatch { number: BatchNumber, fault: Fault }

pub fn write(plant: Plant, plan: Plan) -> Deck {
  // Wrong resolutions would pass the comparison, since both sides use them.
  claim before OldCards.write(given, _) { are_resolutions_of(plant, given) }
  claim before OldCards.read(given, _) { are_resolutions_of(plant, given) }

  claim if succeeds { compare never failed and shows(plant, plan, result.views) }

  // It has the plan's cards, each once and in order, and each is the very card that was compared.
  claim if succeeds {
    every at, view in result.views {
      is_batch(plant, plan, at + 1, card_at(result.bytes, at), view)
    }
  }

  claim if succeeds {
    every at, view in result.views {
      was_read_as(card_at(result.bytes, at), view) and old_writer_agreed(view)
    }
  }

  resolutions = resolutions_of(plant)
  var bytes = List<u8>(), views = List<View>()
  for done in 0..plan.batches {
    invariant views.size == done and bytes.size == 64 * done
    invariant every at, seen in views { is_batch(plant, plan, at + 1, card_at(bytes, at), seen) }
    invariant every at, seen in views {
      was_read_as(card_at(bytes, at), seen) and old_writer_agreed(seen)
    }

    number = done + 1
    card = plan.card(number)
    packed = card.pack()
    view = compare(resolutions, in_weights(resolutions, card), packed) catch fault {
      fail Mismatch { number, fault }
    }

    bytes.extend(packed)
    views.push(view)
  }

  Deck { bytes, views }
}

// Has the old writer make its own card for a batch, and returns what the old reader sees on both.
fn compare(resolutions: Resolutions, planned: View, new_card: [u8]) -> View {
  claim if succeeds { result == planned }
  claim if succeeds {
    was_read_as(new_card, planned) and old_writer_agreed(planned)
  }

  old_card = OldCards.write(resolutions, planned) catch why { fail Fault.unwritable(why) }
  from_old = read(resolutions, :old_writer, old_card)
  from_new = read(resolutions, :new_writer, new_card)
  if from_old != from_new { fail Fault.different(from_old, from_new) }
  if from_new != planned { fail Fault.unplanned(from_new) }
  from_new
}

fn read(resolutions: Resolutions, writer: Writer, card: [u8]) -> View {
  OldCards.read(resolutions, card) catch why { fail Fault.unreadable(writer, why) }
}

fn resolutions_of(plant: Plant) -> Resolutions {
  claim are_resolutions_of(plant, result)

  var resolutions: Resolutions = [0; 16]
  for scale in plant.scales { resolutions[scale.number] = scale.step() }

  hand = plant.hand()
  resolutions[hand.number] = hand.step()
  resolutions
}

fn in_weights(resolutions: Resolutions, card: Card) -> View {
  claim every plant: Plant {
    if are_resolutions_of(plant, resolutions) { is_seen_as(plant, card, result) }
  }

  weighings = card.doses.map(dose => Weighing {
    ingredient: u16(dose.ingredient),
    scale: u8(dose.scale),
    milligrams: dose.steps * resolutions[dose.scale],
  })

  View { product: card.product, number: u16(card.number), batches: u16(card.batches), weighings }
}
