COUNTRY: 6.3634 kg of dough in 1 batch
Short of levain: 1.0003 kg instead of 1.000389 kg
Low on ascorbic acid: 0.1 g instead of 0.148 g

Batch 1: 6.3634 kg
  levain         by hand  1.0003 kg
  white flour    mid        3.14 kg
  water          micro     2.149 kg
  salt           micro         74 g
  ascorbic acid  by hand      0.1 g

Whole order         fresh  in starter     total     target
  white flour     3.14 kg   370.481 g   3.51 kg    3.52 kg
  rye flour             -    185.24 g  185.24 g  185.257 g
  water          2.149 kg   444.577 g  2.594 kg   2.594 kg
  salt               74 g           -      74 g   74.102 g
  ascorbic acid     0.1 g           -     0.1 g    0.148 g

The old reader sees the same on both writers' cards.
