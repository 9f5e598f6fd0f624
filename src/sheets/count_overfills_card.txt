COUNTRY: 449.868 kg of dough in 5 batches
Short of levain: 67.84 kg instead of 67.876 kg

Batch 1: 90.109 kg
  levain         mid          13.58 kg
  white flour    silo          42.8 kg
  water          water meter   29.2 kg
  salt           micro        1.006 kg
  ascorbic acid  by hand           2 g
  a              micro           503 g
  b              micro           503 g
  c              micro           503 g
  d              micro           503 g
  e              micro           503 g
  f              micro           503 g
  g              micro           503 g

Batch 2: 89.959 kg
  levain         mid          13.58 kg
  white flour    silo          42.7 kg
  water          water meter  29.15 kg
  salt           micro        1.006 kg
  ascorbic acid  by hand           2 g
  a              micro           503 g
  b              micro           503 g
  c              micro           503 g
  d              micro           503 g
  e              micro           503 g
  f              micro           503 g
  g              micro           503 g

Batch 3: 89.938 kg
  levain         mid          13.56 kg
  white flour    silo          42.7 kg
  water          water meter  29.15 kg
  salt           micro        1.005 kg
  ascorbic acid  by hand           2 g
  a              micro           503 g
  b              micro           503 g
  c              micro           503 g
  d              micro           503 g
  e              micro           503 g
  f              micro           503 g
  g              micro           503 g

Batches 4 to 5: 89.931 kg each
  levain         mid          13.56 kg
  white flour    silo          42.7 kg
  water          water meter  29.15 kg
  salt           micro        1.005 kg
  ascorbic acid  by hand           2 g
  a              micro           502 g
  b              micro           502 g
  c              micro           502 g
  d              micro           502 g
  e              micro           502 g
  f              micro           502 g
  g              micro           502 g

Whole order         fresh  in starter       total      target
  white flour    213.6 kg   25.126 kg  238.726 kg  238.821 kg
  rye flour             -   12.563 kg   12.563 kg    12.57 kg
  water          145.8 kg   30.151 kg  175.951 kg  175.974 kg
  salt           5.027 kg           -    5.027 kg    5.028 kg
  ascorbic acid      10 g           -        10 g    10.055 g
  a              2.513 kg           -    2.513 kg    2.514 kg
  b              2.513 kg           -    2.513 kg    2.514 kg
  c              2.513 kg           -    2.513 kg    2.514 kg
  d              2.513 kg           -    2.513 kg    2.514 kg
  e              2.513 kg           -    2.513 kg    2.514 kg
  f              2.513 kg           -    2.513 kg    2.514 kg
  g              2.513 kg           -    2.513 kg    2.514 kg

The old reader sees the same on both writers' cards.
