WHITE: 99.912 kg of dough in 1 batch
Short of levain: 750 g instead of 15.698 kg

Batch 1: 99.912 kg
  levain       micro     750 g
  white flour  silo    57.7 kg
  water        silo    40.3 kg
  salt         micro  1.162 kg

Whole order       fresh  in starter      total     target
  white flour   57.7 kg   416.666 g  58.117 kg   58.14 kg
  water         40.3 kg   333.333 g  40.633 kg  40.698 kg
  salt         1.162 kg           -   1.162 kg   1.163 kg

The old reader sees the same on both writers' cards.
