COUNTRY: 449.8624 kg of dough in 3 batches

Batch 1: 149.9875 kg
  levain         mid          23.54 kg
  white flour    silo          74.1 kg
  water          water meter   25.3 kg
  water          water meter   25.3 kg
  salt           micro        1.744 kg
  ascorbic acid  by hand         3.5 g

Batch 2: 149.9375 kg
  levain         mid          23.54 kg
  white flour    silo          74.1 kg
  water          water meter   25.3 kg
  water          water meter  25.25 kg
  salt           micro        1.744 kg
  ascorbic acid  by hand         3.5 g

Batch 3: 149.9374 kg
  levain         mid          23.54 kg
  white flour    silo          74.1 kg
  water          water meter   25.3 kg
  water          water meter  25.25 kg
  salt           micro        1.744 kg
  ascorbic acid  by hand         3.4 g

Whole order         fresh  in starter       total      target
  white flour    222.3 kg   26.156 kg  248.456 kg  248.541 kg
  rye flour             -   13.078 kg   13.078 kg   13.081 kg
  water          151.7 kg   31.387 kg  183.087 kg  183.135 kg
  salt           5.232 kg           -    5.232 kg    5.232 kg
  ascorbic acid    10.4 g           -      10.4 g    10.464 g

By scale
  silo         white flour    222.3 kg
  water meter  water          151.7 kg
  mid          levain         70.62 kg
  micro        salt           5.232 kg
  by hand      ascorbic acid    10.4 g

The old reader sees the same on both writers' cards.
