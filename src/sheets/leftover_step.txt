BRIM: 319.932 kg of dough in 3 batches

Batch 1: 106.678 kg
  flour  silo    63.9 kg
  water  silo    41.5 kg
  salt   bench  1.278 kg

Batch 2: 106.677 kg
  flour  silo    63.9 kg
  water  silo    41.5 kg
  salt   bench  1.277 kg

Batch 3: 106.577 kg
  flour  silo    63.8 kg
  water  silo    41.5 kg
  salt   bench  1.277 kg

Whole order     fresh  in starter     total      target
  flour      191.6 kg           -  191.6 kg  191.617 kg
  water      124.5 kg           -  124.5 kg  124.551 kg
  salt       3.832 kg           -  3.832 kg    3.832 kg

The old reader sees the same on both writers' cards.
