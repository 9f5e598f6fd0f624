POOLISH: 449.9 kg of dough in 3 batches
Short of poolish: 25 kg instead of 52.946 kg
Low on yeast: 2.499 g instead of 5.294 g

Batches 1 to 2: 150.04 kg each
  poolish  mid   8.34 kg
  flour    silo  42.1 kg
  flour    silo    42 kg
  water    silo  57.6 kg

Batch 3: 149.82 kg
  poolish  mid   8.32 kg
  flour    silo    42 kg
  flour    silo    42 kg
  water    silo  57.5 kg

Whole order     fresh  in starter       total      target
  flour      252.2 kg   12.499 kg  264.699 kg  264.703 kg
  water      172.7 kg   12.499 kg  185.199 kg  185.292 kg
  yeast             -     2.499 g     2.499 g     5.294 g

The old reader sees the same on both writers' cards.
