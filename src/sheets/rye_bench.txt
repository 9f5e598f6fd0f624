COUNTRY: 449.8924 kg of dough in 3 batches

Batches 1 to 2: 149.9975 kg each
  levain         rye bench     11.8 kg
  levain         rye bench    11.75 kg
  white flour    silo          74.1 kg
  water          water meter   25.3 kg
  water          water meter   25.3 kg
  salt           micro        1.744 kg
  ascorbic acid  by hand         3.5 g

Batch 3: 149.8974 kg
  levain         rye bench    11.75 kg
  levain         rye bench    11.75 kg
  white flour    silo          74.1 kg
  water          water meter   25.3 kg
  water          water meter  25.25 kg
  salt           micro        1.744 kg
  ascorbic acid  by hand         3.4 g

Whole order          fresh  in starter       total      target
  white flour     222.3 kg   26.148 kg  248.448 kg  248.541 kg
  rye flour              -   13.074 kg   13.074 kg   13.081 kg
  water          151.75 kg   31.378 kg  183.128 kg  183.135 kg
  salt            5.232 kg           -    5.232 kg    5.232 kg
  ascorbic acid     10.4 g           -      10.4 g    10.464 g

By scale
  silo         white flour     222.3 kg
  water meter  water          151.75 kg
  rye bench    levain           70.6 kg
  micro        salt            5.232 kg
  by hand      ascorbic acid     10.4 g

The old reader sees the same on both writers' cards.
