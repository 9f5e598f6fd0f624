SESAME: 297.5 kg of dough in 2 batches

Batches 1 to 2: 148.75 kg each
  white flour  silo          43.8 kg
  white flour  silo          43.7 kg
  water        water meter  26.25 kg
  water        water meter  26.25 kg
  salt         micro         1.75 kg
  sesame       by hand        3.5 kg
  sesame       by hand        3.5 kg

Whole order     fresh  in starter   total  target
  white flour  175 kg           -  175 kg  175 kg
  water        105 kg           -  105 kg  105 kg
  salt         3.5 kg           -  3.5 kg  3.5 kg
  sesame        14 kg           -   14 kg   14 kg

By scale
  silo         white flour  175 kg
  water meter  water        105 kg
  micro        salt         3.5 kg
  by hand      sesame        14 kg

The old reader sees the same on both writers' cards.
