WHITE: 172 kg of dough in 2 batches

Batches 1 to 2: 86 kg each
  levain       mid    13.5 kg
  white flour  silo   42.5 kg
  water        mid      29 kg
  salt         micro     1 kg

Whole order    fresh  in starter   total  target
  white flour  85 kg       15 kg  100 kg  100 kg
  water        58 kg       12 kg   70 kg   70 kg
  salt          2 kg           -    2 kg    2 kg

The old reader sees the same on both writers' cards.
