# Notes

## Open questions
- **What do the plant's real cards look like?** SPEC.md gives no layout, so legacy/card.h defines
  one. It has to be checked against a real mixer before a card is used.
- **Are "limited dosing steps" the lines on a card, or the count in each line?** Both are limited:
  a card has 12 dosing steps, and each counts up to 65,535 scale steps.
- **May any ingredient go on any scale?** SPEC.md speaks only of weight, so weight alone decides.
  A plant whose water can only go through one meter would need another rule.
- **What if an ingredient is too light even to weigh by hand?** The order is refused, since the
  alternative is a batch without it.

## Rules that must always hold
1. No batch is more than the bowl holds.
2. The flour and water in the starter count exactly once.
3. Over the whole order, I get each ingredient, and the starter itself, to within one scale step of
   what I asked for.
4. An ingredient is added by hand if it's too light for every scale, and only then.
5. No scale is asked for less or more than it can weigh, and no card has more steps than a mixer
   reads.
6. No card is saved unless the old reader sees the planned batch on it, just as on the old writer's.
   The file has each of the order's cards once, in order.

## Other rules
- Totals are rounded down, so an order never makes more dough than was asked for.
- The starter is rounded first, and what it really brings is deducted. An ingredient that's all in
  the starter isn't topped up. Anything may be in the starter, such as a poolish's yeast.
- Batches differ by at most one step of each ingredient, and the first ones get the extra steps.
- An order takes the fewest such batches that fit the bowl and a card, and at least its weight
  divided by the bowl's. So an order for exactly two bowls takes three if a leftover step would
  overfill the first.
- An ingredient has one scale for the whole order. Of those that it's heavy enough for, that's the
  one that needs the fewest loads, then the finest, then the first listed.
- A weight that's too much for one load is split into equal loads. Each load takes one of the card's
  dosing steps, and so does a hand addition.
- The starter is dosed first, and then the ingredients as the order lists them.
- An order is refused if it has over 12 things to dose, needs over 65,535 batches, or has a dose
  that's too light for every scale and less than one hand step.
- A scale's least and most are whole steps. Its most is at least twice its least, and at most 65,535
  steps.
- Weights are exact to the milligram and at most 1,000 tonnes, a step is at most 10 kg, and a
  percentage has four places and is at most 1,000. Other numbers are refused, as are unknown fields.
- A product code is 1 to 8 capitals, digits or dashes.
- `--out` replaces its file whole or not at all. It can't name an input, or where the sheet is
  printed, unless that's /dev/null. The sheet is printed after the cards are saved.
- The sheet's doses are exact. Its table of totals rounds kilograms to the gram.
