WHITE: 171.98 kg of dough in 2 batches
Short of levain: 26.98 kg instead of 27 kg

Batch 1: 86 kg
  levain       mid    13.5 kg
  white flour  silo   42.5 kg
  water        mid      29 kg
  salt         micro     1 kg

Batch 2: 85.98 kg
  levain       mid    13.48 kg
  white flour  silo    42.5 kg
  water        mid       29 kg
  salt         micro      1 kg

Whole order    fresh  in starter      total  target
  white flour  85 kg   14.989 kg  99.989 kg  100 kg
  water        58 kg   11.991 kg  69.991 kg   70 kg
  salt          2 kg           -       2 kg    2 kg

The old reader sees the same on both writers' cards.
