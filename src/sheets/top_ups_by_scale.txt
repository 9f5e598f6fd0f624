COUNTRY: 449.8462 kg of dough in 3 batches
Short of levain: 60 kg instead of 70.748 kg
Low on malt: 0.221 g instead of 0.261 g

Batch 1: 150.0161 kg
  levain         mid         20 kg
  white flour    silo      75.4 kg
  rye flour      micro       662 g
  water          silo      52.2 kg
  salt           micro    1.744 kg
  ascorbic acid  by hand     3.5 g
  yeast          by hand     6.6 g

Batch 2: 149.9151 kg
  levain         mid         20 kg
  white flour    silo      75.4 kg
  rye flour      micro       662 g
  water          silo      52.1 kg
  salt           micro    1.743 kg
  ascorbic acid  by hand     3.5 g
  yeast          by hand     6.6 g

Batch 3: 149.915 kg
  levain         mid         20 kg
  white flour    silo      75.4 kg
  rye flour      micro       662 g
  water          silo      52.1 kg
  salt           micro    1.743 kg
  ascorbic acid  by hand     3.4 g
  yeast          by hand     6.6 g

Whole order         fresh  in starter       total      target
  white flour    226.2 kg   22.181 kg  248.381 kg  248.468 kg
  rye flour      1.986 kg   11.091 kg   13.077 kg   13.077 kg
  water          156.4 kg   26.617 kg  183.017 kg  183.082 kg
  salt            5.23 kg           -     5.23 kg    5.231 kg
  ascorbic acid    10.4 g           -      10.4 g    10.461 g
  yeast            19.8 g   110.905 g   130.705 g   130.772 g
  malt                  -     0.221 g     0.221 g     0.261 g

By scale
  silo     white flour    226.2 kg
  silo     water          156.4 kg
  mid      levain            60 kg
  micro    rye flour      1.986 kg
  micro    salt            5.23 kg
  by hand  ascorbic acid    10.4 g
  by hand  yeast            19.8 g

The old reader sees the same on both writers' cards.
