WHITE: 449.852 kg of dough in 3 batches

Batches 1 to 2: 149.984 kg each
  levain       mid    23.54 kg
  white flour  silo    74.1 kg
  water        silo    50.6 kg
  salt         micro  1.744 kg

Batch 3: 149.884 kg
  levain       mid    23.54 kg
  white flour  silo    74.1 kg
  water        silo    50.5 kg
  salt         micro  1.744 kg

Whole order       fresh  in starter       total      target
  white flour  222.3 kg   39.233 kg  261.533 kg  261.628 kg
  water        151.7 kg   31.387 kg  183.087 kg   183.14 kg
  salt         5.232 kg           -    5.232 kg    5.233 kg

The old reader sees the same on both writers' cards.
