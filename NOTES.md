# Notes
README.md explains the terms, and has the rules for the files' fields and for choosing a scale.

## Rules that must always hold
1. No batch is more than the bowl holds.
2. The flour and water in the starter count exactly once.
3. Over the whole order, I get each ingredient, and the starter itself, to within one scale step of
   what I asked for. If we're short of starter, its target is `have_kg`, and the ingredients' stay.
4. An ingredient or the starter is added by hand if it's too light for every scale that may take it,
   which includes when none may, and only then.
5. No scale is asked for less or more than it can weigh, and no card has more steps than a mixer
   reads.
6. No card is saved unless the old reader sees the planned batch on it, just as on the old writer's.
   The file has each of the order's cards once, in order.
7. No card sends anything to a scale that may not take it. A scale takes nothing that its `only`
   leaves out, nothing in its `never`, and no starter that contains anything in its `never`.
8. No saved batch has more than `hand_max_kg` of one thing added by hand, or weighs less than
   `bowl_min_kg`.
9. An order's cards never call for more starter than `have_kg`.
10. An order with enough starter gives the same answers as one with no `have_kg`.
11. No ingredient's total is under nine tenths of its target without the sheet saying so.
12. An order is never refused for having too many top-ups in a count of batches that it couldn't
    have used anyway.

## Other rules
- **Rounding.** Totals are rounded down, so an order never makes more dough than was asked for. The
  starter is rounded first, and what it really brings is deducted.
- **Doses.** The starter is dosed first, and then the ingredients as the order lists them. Each has
  one scale for the whole order. Batches differ by at most one step of each, and the first ones get
  the extra steps. A load by hand is at most 65,535 hand steps.
- **A shortage.** We're short of starter if `have_kg` is below the recipe's weight, rounded down to
  the milligram. The sheet then says so, even if the doses come out the same. It rounds the recipe's
  weight as it does a total, but shows it to the milligram if it wouldn't then be above the dosed
  weight.
- **Top-ups.** An ingredient that's all in the starter is only topped up if the dosed starter is a
  step of its scale or more under the recipe's weight, which takes a shortage. Even then, a top-up
  that's too light to weigh is left out if, over the whole order, it's less than that step. Any
  other top-up is a dose like the rest: it counts toward the bowl, the card and `hand_max_kg`.
- **The count of batches.** Counts are tried upward from the order's weight divided by the bowl's,
  and the first that fits the bowl and a card wins. So an order for exactly two bowls takes three if
  a leftover step would overfill the first. A batch may be added to lose a 13th load, even if a
  top-up then becomes too light and is left out.
- **Refusals.** An order is refused in each of these cases:
  - Its recipe has over 12 things to dose.
  - Top-ups make over 12 things to dose, in a count that fits the bowl and would fit a card without
    them (rule 12). So batches aren't added just to lose a 13th thing.
  - A dose, even a top-up, is too light for every scale that may take it and less than one hand
    step. That goes for any count that's tried, even one that wouldn't have fit.
  - It needs over 65,535 batches.
  - A batch breaks `hand_max_kg` or `bowl_min_kg`. The message gives the batch that's furthest from
    the limit.
- **The order's file.** It may have up to 4,095 ingredients, and any of them may be in the starter,
  such as a poolish's yeast. Only their codes have to differ, so a name may be blank or repeated. A
  product code is 1 to 8 capitals, digits or dashes.
- **The plant's file.** A scale's least and most are whole steps. Its most is at least twice its
  least, and at most 65,535 steps. `hand_max_kg` can't be 0, but any weight below one hand step
  forbids hand additions.
- **Both files.** Weights are exact to the milligram and at most 1,000 tonnes, a step is at most
  10 kg, and a percentage has four places and is at most 1,000. Other numbers are refused, as are
  unknown fields. A list, a limit or a `have_kg` that's `null` counts as left out, so `"only": null`
  doesn't restrict a scale.
- **Saving.** `--out` can't name an input, or where the sheet is printed, unless that's /dev/null.
  The sheet is printed after the cards are saved.
- **The sheet.** Its doses are exact, and its table of totals rounds kilograms to the gram.
