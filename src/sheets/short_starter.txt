WHITE: 449.832 kg of dough in 3 batches
Short of levain: 60 kg instead of 70.64 kg

Batch 1: 150.044 kg
  levain       mid       20 kg
  white flour  silo    76.1 kg
  water        silo    52.2 kg
  salt         micro  1.744 kg

Batch 2: 149.944 kg
  levain       mid       20 kg
  white flour  silo    76.1 kg
  water        silo    52.1 kg
  salt         micro  1.744 kg

Batch 3: 149.844 kg
  levain       mid       20 kg
  white flour  silo      76 kg
  water        silo    52.1 kg
  salt         micro  1.744 kg

Whole order       fresh  in starter       total      target
  white flour  228.2 kg   33.333 kg  261.533 kg  261.628 kg
  water        156.4 kg   26.667 kg  183.067 kg   183.14 kg
  salt         5.232 kg           -    5.232 kg    5.233 kg

The old reader sees the same on both writers' cards.
