WHITE: 324 kg of dough in 4 batches

Batches 1 to 4: 81 kg each
  white flour  silo         50 kg
  water        water meter   3 kg
  water        water meter   3 kg
  water        water meter   3 kg
  water        water meter   3 kg
  water        water meter   3 kg
  water        water meter   3 kg
  water        water meter   3 kg
  water        water meter   3 kg
  water        water meter   3 kg
  water        water meter   3 kg
  salt         micro         1 kg

Whole order     fresh  in starter   total  target
  white flour  200 kg           -  200 kg  200 kg
  water        120 kg           -  120 kg  120 kg
  salt           4 kg           -    4 kg    4 kg

The old reader sees the same on both writers' cards.
