COUNTRY: 17.9644 kg of dough in 1 batch

Batch 1: 17.9644 kg
  levain         micro        2.825 kg
  white flour    mid           8.88 kg
  water          water meter   6.05 kg
  salt           micro           209 g
  ascorbic acid  by hand         0.4 g

Whole order        fresh  in starter      total     target
  white flour    8.88 kg    1.046 kg   9.926 kg   9.942 kg
  rye flour            -   523.148 g  523.148 g  523.243 g
  water          6.05 kg    1.256 kg   7.306 kg   7.325 kg
  salt             209 g           -      209 g  209.297 g
  ascorbic acid    0.4 g           -      0.4 g    0.418 g

The old reader sees the same on both writers' cards.
