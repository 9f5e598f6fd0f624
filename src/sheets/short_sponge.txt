WHITE: 449.982 kg of dough in 3 batches
Short of sponge: 40 kg instead of 70.64 kg

Batch 1: 150.034 kg
  sponge       mid          13.34 kg
  white flour  silo          79.8 kg
  water        water meter   27.6 kg
  water        water meter  27.55 kg
  salt         micro        1.744 kg

Batch 2: 149.984 kg
  sponge       mid          13.34 kg
  white flour  silo          79.8 kg
  water        water meter  27.55 kg
  water        water meter  27.55 kg
  salt         micro        1.744 kg

Batch 3: 149.964 kg
  sponge       mid          13.32 kg
  white flour  silo          79.8 kg
  water        water meter  27.55 kg
  water        water meter  27.55 kg
  salt         micro        1.744 kg

Whole order        fresh  in starter       total      target
  white flour   239.4 kg   22.222 kg  261.622 kg  261.628 kg
  water        165.35 kg   17.778 kg  183.128 kg   183.14 kg
  salt          5.232 kg           -    5.232 kg    5.233 kg

By scale
  silo         white flour   239.4 kg
  water meter  water        165.35 kg
  mid          sponge           40 kg
  micro        salt          5.232 kg

The old reader sees the same on both writers' cards.
