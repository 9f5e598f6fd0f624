import ./plan as planning
import ./samples { sample_order, sample_plant }

fn sample_plan() -> Plan { planning.make(sample_plant(), sample_order()) }
fn sample_deck() -> Deck { write(sample_plant(), sample_plan()) }

// Compares the sample's first batch with some card in place of the new writer's.
fn compare_first(new_card: [u8]) -> View {
  resolutions = resolutions_of(sample_plant())
  compare(resolutions, in_weights(resolutions, sample_plan().card(1)), new_card)
}

test "a deck has the new writer's cards, and the old reader's view of them" {
  deck = sample_deck()
  plan = sample_plan()
  expect deck.bytes == plan.card(1).pack() + plan.card(2).pack() + plan.card(3).pack()
  expect deck.views.map(view => Int(view.number)) == [1, 2, 3]
  expect deck.views[2].weighings.map(weighing => weighing.milligrams)
    == [23_540_000, 74_100_000, 50_500_000, 1_744_000, 3_400]
}

test "a new card that's one step off is caught" {
  var card = sample_plan().card(1)
  card.doses[3].steps += 1
  expect compare_first(card.pack()) fails :different(_, _)
}

test "a new card that the old reader refuses is caught" {
  var packed = sample_plan().card(1).pack()
  packed[20] ^= 1
  expect compare_first(packed) fails :unreadable(:new_writer, :bad_checksum)
}

test "an old writer that disagrees stops the deck" {
  OldCards.write.answer_next(sample_plan().card(3).pack())
  expect sample_deck() fails Mismatch { number: 1, fault: :different(_, _) }
}

test "two cards that agree on the wrong batch are caught" {
  wrong = sample_plan().card(3).pack()
  OldCards.write.answer_next(wrong)
  expect compare_first(wrong) fails :unplanned(_)
}

test "a plan for scales that the plant doesn't have is caught" {
  expect write(Plant { ..sample_plant(), scales: [] }, sample_plan()) fails Mismatch {
    number: 1,
    fault: :unwritable(:bad_scale),
  }
}

test "the C code is given each scale's step under its number, in whatever order they're listed" {
  var plant = sample_plant()
  plant.scales[0].number = 15
  _ = write(plant, planning.make(plant, sample_order()))

  steps: Resolutions = [100, 0, 20_000, 1000, 0, 0, 0, 0, 0, 0, 0, 0, 0, 0, 0, 100_000]
  expect OldCards.write.calls.map(call => call.args.resolutions) == List.filled(3, steps)
  expect OldCards.read.calls.map(call => call.args.resolutions) == List.filled(6, steps)
}

test "every card is compared, up to the last" {
  deck = sample_deck()
  OldCards.write.answer_next(deck.bytes[..64])
  OldCards.write.answer_next(deck.bytes[64..128])
  OldCards.write.answer_next(deck.bytes[64..128])
  expect sample_deck() fails Mismatch { number: 3, fault: :different(_, _) }
}
