# Notes

## Open questions
- **What do the plant's real cards look like?** SPEC.md gives no layout, so legacy/card.h defines
  one. It has to be checked against a real mixer before a card is used.
- **Are "limited dosing steps" the lines on a card, or the count in each line?** Both are limited:
  a card has 12 dosing steps, and each counts up to 65,535 scale steps.
- **May any ingredient go on any scale?** SPEC.md speaks only of weight, so weight alone decides.
  That puts the example's water on the silo. A plant whose water can only go through one meter
  would need another rule.
- **What if an ingredient is too light even to weigh by hand?** The order is refused, since the
  alternative is a batch without it. So the example can't be made at 4 kg. A top-up of what's nearly
  all in the starter is refused too, though leaving it out would be within a step of its target.
- **Should an order for a whole number of bowls take that many batches?** It often takes one more,
  since the first batches get every ingredient's leftover steps. The example takes three at 320 kg,
  and two at 319.9 kg. The alternative is to spread those steps over different batches.
- **Is one step close enough when the step is coarse?** Totals are rounded down, on the scale that
  needs the fewest loads. So 1.9 kg of salt can become 1 kg on a scale with 1 kg steps, with no
  warning, though a finer scale could weigh it in two loads. The alternatives are the finest scale
  that fits the card, and rounding to the nearest step.
- **Is there a least batch that a mixer can mix?** None is set, so batches shrink until they fit a
  card. With only the silo and a hand step of 0.001 g, the example becomes 772 batches of 583 g, all
  by hand. The alternative is a least weight in the plant's file.
- **Do orders need thousands of ingredients?** Up to 4,095 are allowed. With nearly all of them in
  the starter, a contrived plant can take half a minute to plan. The alternative is a lower limit.
- **Should a blank or repeated name be refused?** Only codes have to differ, and the sheet shows only
  names, so two hand additions can look alike. The alternative is to refuse them, or print codes.

## Rules that must always hold
1. No batch is more than the bowl holds.
2. The flour and water in the starter count exactly once.
3. Over the whole order, I get each ingredient, and the starter itself, to within one scale step of
   what I asked for.
4. An ingredient is added by hand if it's too light for every scale, and only then.
5. No scale is asked for less or more than it can weigh, and no card has more steps than a mixer
   reads.
6. No card is saved unless the old reader sees the planned batch on it, just as on the old writer's.
   The file has each of the order's cards once, in order.

## Other rules
- Totals are rounded down, so an order never makes more dough than was asked for.
- The starter is rounded first, and what it really brings is deducted. An ingredient that's all in
  the starter isn't topped up. Anything may be in the starter, such as a poolish's yeast.
- Batches differ by at most one step of each ingredient, and the first ones get the extra steps.
- An order takes the fewest such batches that fit the bowl and a card, and at least its weight
  divided by the bowl's. So an order for exactly two bowls takes three if a leftover step would
  overfill the first.
- An ingredient has one scale for the whole order. Of those that it's heavy enough for, that's the
  one that needs the fewest loads, then the finest, then the first listed.
- A weight that's too much for one load is split into equal loads. Each load takes one of the card's
  dosing steps. So does a hand addition, whose loads are at most 65,535 hand steps.
- The starter is dosed first, and then the ingredients as the order lists them.
- An order is refused if it has over 12 things to dose, needs over 65,535 batches, or has a dose
  that's too light for every scale and less than one hand step.
- A scale's least and most are whole steps. Its most is at least twice its least, and at most 65,535
  steps.
- Weights are exact to the milligram and at most 1,000 tonnes, a step is at most 10 kg, and a
  percentage has four places and is at most 1,000. Other numbers are refused, as are unknown fields.
- A product code is 1 to 8 capitals, digits or dashes.
- `--out` replaces its file whole or not at all. It can't name an input, or where the sheet is
  printed, unless that's /dev/null. The sheet is printed after the cards are saved.
- The sheet's doses are exact. Its table of totals rounds kilograms to the gram.
