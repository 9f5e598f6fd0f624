COUNTRY: 159.0037 kg of dough in 1 batch
Low on salt: 1 kg instead of 1.86 kg

Batch 1: 159.0037 kg
  levain         big      25 kg
  white flour    big      79 kg
  water          big      54 kg
  salt           big       1 kg
  ascorbic acid  by hand  3.7 g

Whole order      fresh  in starter      total     target
  white flour    79 kg    9.259 kg  88.259 kg   88.37 kg
  rye flour          -     4.63 kg    4.63 kg   4.651 kg
  water          54 kg   11.111 kg  65.111 kg  65.115 kg
  salt            1 kg           -       1 kg    1.86 kg
  ascorbic acid  3.7 g           -      3.7 g     3.72 g

The old reader sees the same on both writers' cards.
