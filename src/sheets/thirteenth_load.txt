COUNTRY: 449.854 kg of dough in 4 batches
Short of levain: 68.22 kg instead of 68.257 kg

Batch 1: 112.47 kg
  levain         mid          17.06 kg
  white flour    silo          53.7 kg
  water          water meter  18.35 kg
  water          water meter   18.3 kg
  salt           micro        1.264 kg
  ascorbic acid  by hand           4 g
  a              micro           632 g
  b              micro           632 g
  c              micro           632 g
  d              micro           632 g
  e              micro           632 g
  f              micro           632 g

Batches 2 to 3: 112.468 kg each
  levain         mid          17.06 kg
  white flour    silo          53.7 kg
  water          water meter  18.35 kg
  water          water meter   18.3 kg
  salt           micro        1.264 kg
  ascorbic acid  by hand           2 g
  a              micro           632 g
  b              micro           632 g
  c              micro           632 g
  d              micro           632 g
  e              micro           632 g
  f              micro           632 g

Batch 4: 112.448 kg
  levain         mid          17.04 kg
  white flour    silo          53.7 kg
  water          water meter  18.35 kg
  water          water meter   18.3 kg
  salt           micro        1.264 kg
  ascorbic acid  by hand           2 g
  a              micro           632 g
  b              micro           632 g
  c              micro           632 g
  d              micro           632 g
  e              micro           632 g
  f              micro           632 g

Whole order         fresh  in starter       total      target
  white flour    214.8 kg   25.267 kg  240.067 kg  240.163 kg
  rye flour             -   12.633 kg   12.633 kg    12.64 kg
  water          146.6 kg    30.32 kg   176.92 kg  176.962 kg
  salt           5.056 kg           -    5.056 kg    5.056 kg
  ascorbic acid      10 g           -        10 g    10.112 g
  a              2.528 kg           -    2.528 kg    2.528 kg
  b              2.528 kg           -    2.528 kg    2.528 kg
  c              2.528 kg           -    2.528 kg    2.528 kg
  d              2.528 kg           -    2.528 kg    2.528 kg
  e              2.528 kg           -    2.528 kg    2.528 kg
  f              2.528 kg           -    2.528 kg    2.528 kg

The old reader sees the same on both writers' cards.
