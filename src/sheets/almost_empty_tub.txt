COUNTRY: 449.925 kg of dough in 3 batches
Short of levain: 3 g instead of 70.638 kg
Low on yeast: 0 g instead of 0.261 g

Batch 1: 150.109 kg
  levain         by hand       1 g
  white flour    silo      41.5 kg
  white flour    silo      41.4 kg
  rye flour      mid       4.36 kg
  water          silo      61.1 kg
  salt           micro    1.744 kg
  ascorbic acid  by hand       4 g

Batches 2 to 3: 149.908 kg each
  levain         by hand       1 g
  white flour    silo      41.4 kg
  white flour    silo      41.4 kg
  rye flour      mid       4.36 kg
  water          silo        61 kg
  salt           micro    1.744 kg
  ascorbic acid  by hand       3 g

Whole order         fresh  in starter       total      target
  white flour    248.5 kg     1.111 g  248.501 kg  248.541 kg
  rye flour      13.08 kg     0.555 g   13.081 kg   13.081 kg
  water          183.1 kg     1.333 g  183.101 kg  183.135 kg
  salt           5.232 kg           -    5.232 kg    5.232 kg
  ascorbic acid      10 g           -        10 g    10.464 g
  yeast                 -           -           -     0.261 g

The old reader sees the same on both writers' cards.
