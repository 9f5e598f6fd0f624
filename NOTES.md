# Notes

## Rules that must always hold
1. No batch is more than the bowl holds.
2. The flour and water in the starter count exactly once.
3. Over the whole order, I get each ingredient, and the starter itself, to within one scale step of
   what I asked for. If we're short of starter, its target is `have_kg`, and the ingredients' stay.
4. An ingredient or the starter is added by hand if it's too light for every scale that may take it,
   which includes when none may, and only then.
5. No scale is asked for less or more than it can weigh, and no card has more steps than a mixer
   reads.
6. No card is saved unless the old reader sees the planned batch on it, just as on the old writer's.
   The file has each of the order's cards once, in order.
7. No card sends anything to a scale that may not take it. A scale takes nothing that its `only`
   leaves out, nothing in its `never`, and no starter that contains anything in its `never`.
8. No saved batch has more than `hand_max_kg` of one thing added by hand, or weighs less than
   `bowl_min_kg`.
9. An order's cards never call for more starter than `have_kg`.
10. An order with enough starter gives the same answers as one with no `have_kg`.
11. No ingredient's total is under nine tenths of its target without the sheet saying so.
12. An order is never refused for having too many top-ups in a count of batches that it couldn't
    have used anyway.

## Other rules
- The card's layout is legacy/card.h's own, since SPEC.md gives none. **It has to be checked against
  a real mixer before a card is used.** A card has 12 dosing steps, of up to 65,535 scale steps each.
- Totals are rounded down, so an order never makes more dough than was asked for.
- The starter is rounded first, and what it really brings is deducted. Anything may be in the
  starter, such as a poolish's yeast.
- We're short of starter if `have_kg` is below the recipe's weight, rounded down to the milligram.
  The sheet then says so, even if the doses come out the same. It rounds the recipe's weight as it
  does a total, but shows it to the milligram if it wouldn't then be above the dosed weight.
- An ingredient that's all in the starter is only topped up if the dosed starter is a step of its
  scale or more under the recipe's weight, which takes a shortage. Even then, a top-up that's too
  light to weigh is left out if, over the whole order, it's less than that step.
- A top-up is a dose like any other, so it can get the order refused: as a 13th thing to dose, over
  `hand_max_kg`, or as less than one hand step.
- Batches differ by at most one step of each ingredient, and the first ones get the extra steps.
- An order takes the fewest such batches that fit the bowl and a card, and at least its weight
  divided by the bowl's. So an order for exactly two bowls takes three if a leftover step would
  overfill the first.
- `hand_max_kg` and `bowl_min_kg` never change that plan. If it breaks one, the order is refused,
  even where more batches or fewer would have kept it. The message gives the batch that's furthest
  from the limit.
- `hand_max_kg` can't be 0. Any weight below one hand step forbids hand additions.
- An ingredient has one scale for the whole order. Of those that may take it and that it's heavy
  enough for, those that list it in `only` come first. Then it's the one that needs the fewest
  loads, then the finest, then the first listed.
- A weight that's too much for one load is split into equal loads. Each load takes one of the card's
  dosing steps. So does a hand addition, whose loads are at most 65,535 hand steps.
- The starter is dosed first, and then the ingredients as the order lists them.
- An order is refused if its recipe has over 12 things to dose, or it needs over 65,535 batches.
  It's also refused if, in any count of batches that's tried, a dose is too light for every scale
  that may take it and less than one hand step. That goes for a top-up too, and for a count that
  would have been passed over.
- A count is passed over if it overfills the bowl, top-ups included, or needs over 12 dosing steps
  even without them. In any other count, the order is refused if top-ups make over 12 things to
  dose, so batches aren't added just to lose a 13th thing. For a 13th load, the fewest batches that
  fit win, even if a top-up then becomes too light and is left out.
- An order may have up to 4,095 ingredients. Only their codes have to differ, so a name may be blank
  or repeated.
- A scale's least and most are whole steps. Its most is at least twice its least, and at most 65,535
  steps.
- Weights are exact to the milligram and at most 1,000 tonnes, a step is at most 10 kg, and a
  percentage has four places and is at most 1,000. Other numbers are refused, as are unknown fields.
- A list, a limit or a `have_kg` that's `null` counts as left out, so `"only": null` doesn't
  restrict a scale.
- A product code is 1 to 8 capitals, digits or dashes.
- `--out` replaces its file whole or not at all. It can't name an input, or where the sheet is
  printed, unless that's /dev/null. The sheet is printed after the cards are saved.
- The sheet's doses are exact, and so are their sums under `By scale`. Its table of totals rounds
  kilograms to the gram.
