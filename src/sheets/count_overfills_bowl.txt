COUNTRY: 639.9086 kg of dough in 5 batches
Short of levain: 97 kg instead of 97.229 kg

Batch 1: 128.0634 kg
  levain         mid       19.4 kg
  white flour    silo      61.2 kg
  rye flour      by hand     8.5 g
  water          silo      41.7 kg
  salt           micro    1.438 kg
  ascorbic acid  by hand     2.9 g
  a              micro       719 g
  b              micro       719 g
  c              micro       719 g
  d              micro       719 g
  e              micro       719 g
  f              micro       719 g

Batches 2 to 3: 127.9634 kg each
  levain         mid       19.4 kg
  white flour    silo      61.1 kg
  rye flour      by hand     8.5 g
  water          silo      41.7 kg
  salt           micro    1.438 kg
  ascorbic acid  by hand     2.9 g
  a              micro       719 g
  b              micro       719 g
  c              micro       719 g
  d              micro       719 g
  e              micro       719 g
  f              micro       719 g

Batch 4: 127.9622 kg
  levain         mid       19.4 kg
  white flour    silo      61.1 kg
  rye flour      by hand     8.4 g
  water          silo      41.7 kg
  salt           micro    1.437 kg
  ascorbic acid  by hand     2.8 g
  a              micro       719 g
  b              micro       719 g
  c              micro       719 g
  d              micro       719 g
  e              micro       719 g
  f              micro       719 g

Batch 5: 127.9562 kg
  levain         mid       19.4 kg
  white flour    silo      61.1 kg
  rye flour      by hand     8.4 g
  water          silo      41.7 kg
  salt           micro    1.437 kg
  ascorbic acid  by hand     2.8 g
  a              micro       718 g
  b              micro       718 g
  c              micro       718 g
  d              micro       718 g
  e              micro       718 g
  f              micro       718 g

Whole order         fresh  in starter       total      target
  white flour    305.6 kg    35.86 kg   341.46 kg  341.469 kg
  rye flour        42.3 g    17.93 kg   17.972 kg   17.972 kg
  water          208.5 kg   43.031 kg  251.531 kg  251.609 kg
  salt           7.188 kg           -    7.188 kg    7.189 kg
  ascorbic acid    14.3 g           -      14.3 g    14.377 g
  yeast                 -   179.297 g   179.297 g    179.72 g
  a              3.594 kg           -    3.594 kg    3.594 kg
  b              3.594 kg           -    3.594 kg    3.594 kg
  c              3.594 kg           -    3.594 kg    3.594 kg
  d              3.594 kg           -    3.594 kg    3.594 kg
  e              3.594 kg           -    3.594 kg    3.594 kg
  f              3.594 kg           -    3.594 kg    3.594 kg

The old reader sees the same on both writers' cards.
