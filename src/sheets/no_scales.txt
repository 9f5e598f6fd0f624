HAND-1: 17.2 kg of dough in 1 batch

Batch 1: 17.2 kg
  levain  by hand    2 kg
  flour   by hand  4.5 kg
  flour   by hand  4.5 kg
  water   by hand    6 kg
  salt    by hand   200 g

Whole order  fresh  in starter  total  target
  flour       9 kg        1 kg  10 kg   10 kg
  water       6 kg        1 kg   7 kg    7 kg
  salt       200 g           -  200 g   200 g

By scale
  by hand  levain   2 kg
  by hand  flour    9 kg
  by hand  water    6 kg
  by hand  salt    200 g

The old reader sees the same on both writers' cards.
