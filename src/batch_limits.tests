import ./order { Order }
import ./samples { codes, dedicated_plant, sample_order }
import ./weights { InputWeight }

fn check_order(plant: Plant, order: Order, hand_max_kg: InputWeight?, bowl_min_kg: InputWeight?) {
  limited = Plant { ..plant, hand_max_kg, bowl_min_kg }
  check(limited, planning.make(limited, order))
}

// The sample's batches have 3.5, 3.5 and 3.4 g by hand, and weigh from 149.9875 to 149.9374 kg.
fn check_sample(hand_max_kg: InputWeight?, bowl_min_kg: InputWeight?) {
  check_order(dedicated_plant(), sample_order(), hand_max_kg, bowl_min_kg)
}

test "a batch may be exactly at each limit, and not a milligram beyond" {
  check_sample(none, none)
  check_sample(0.0035, 149.9374)
  expect check_sample(0.003499, none) fails :too_much_by_hand("ascorbic acid", 3500, 3499)
  expect check_sample(none, 149.937401) fails :batch_too_light(149_937_400, 149_937_401)
}

test "the hand is reported before the bowl" {
  expect check_sample(0.001, 160) fails :too_much_by_hand("ascorbic acid", 3500, 1000)
}

test "each thing's loads count together, and the first thing in dosing order is reported" {
  var plant = dedicated_plant()
  plant.scales[1].only = codes([])
  for edit scale in plant.scales[2..] { scale.barred = codes([10]) }

  // In four batches, the 70.6378 kg of starter takes three loads each, and 151.7406 kg of water
  // six.
  order = sample_order()
  expect check_order(plant, order, 17, none) fails :too_much_by_hand("levain", 17_659_500, _)
  expect check_order(plant, order, 18, none) fails :too_much_by_hand("water", 37_935_200, _)
  check_order(plant, order, 38, none)
}
