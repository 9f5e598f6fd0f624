EDGE: 168.3 kg of dough in 1 batch
Low on levain: 900 g instead of 1.6 kg
Low on sugar: 1.8 kg instead of 2.001 kg

Batch 1: 168.3 kg
  levain  big    900 g
  flour   big    99 kg
  water   big  64.8 kg
  salt    big   1.8 kg
  sugar   big   1.8 kg

Whole order    fresh  in starter     total    target
  flour        99 kg       450 g  99.45 kg    100 kg
  water      64.8 kg       450 g  65.25 kg     66 kg
  salt        1.8 kg           -    1.8 kg      2 kg
  sugar       1.8 kg           -    1.8 kg  2.001 kg

The old reader sees the same on both writers' cards.
