# Reviews

## 2027-01-06, at d776d9e: no bug found
Everything was tried through the built program.
- 5,000 random plants and orders against a separate planner in exact fractions, with the saved cards
  decoded separately too. All agreed: 1,675 short of starter, 1,842 with enough or none, and 1,483
  refused. So did the sheet's line about a shortage, and its table by scale.
- `have_kg` at the recipe's weight, a milligram and a step under it, tiny, huge, 0, `null`, given
  twice and not a number. A starter's name that's blank, not ASCII or has control characters.
- Inputs that are cut short, doubled, swapped or piped. `--out` as a link, a folder, an input and
  the sheet's own file. A full disk for the sheet, and 40 runs saving to one file at once.
- 65,364 batches took 0.7 s. With 4,094 ingredients and 15 full lists of codes, an order took 1.6 s.
  The slowest was contrived: 20 s to refuse 4,094 ingredients after trying every count of batches.

### For the owner to decide
None of these counts as a bug, but each could hurt a baker. The plant is examples/plant.json and the
order is examples/country.json, except as given.

1. **A short starter can leave out half the yeast, with exit 0.** Set `hand_step_g` to 1, and order
   450 kg of flour 100 (10 in the starter), water 70 (10) and yeast 0.002 (all in it), with `have_kg`
   25. The dough gets 2.499 g of yeast for a target of 5.294 g. What's missing is too light to weigh,
   and under the starter's 20 g step. Only the table of totals shows it, while a fresh dose that
   light would be refused. Should this be refused too, or get a warning?
2. **One step can be much of an ingredient.** With a single scale of 1 kg steps, from 1 to 100 kg, an
   order for 160 kg gets 1 kg of salt for a target of 1.86 kg. Should a large miss get a warning?
3. **A refused order leaves the earlier cards in `--out`.** Save the order's cards, and run it again
   with `have_kg` 0. It exits with 2, and the file still calls for 70.62 kg of levain. The other way
   round, if only the sheet fails (exit 3), the new cards are saved and nobody sees "Short of".
   Whatever takes the file to the mixer has to look at the exit code.
4. **A few grams of shortage can stop an order, or add batches.** See NOTES.md's open question.
   - Add 7 ingredients at 1% each. That takes 3 batches, but with `have_kg` 67.85, about 25 g short,
     it exits with 1: "13 ingredients have to be dosed". The message doesn't mention the shortage or
     the rye's top-up.
   - Add 6 such ingredients, in examples/dedicated.json. That takes 3 batches, but with `have_kg`
     68.2, 57 g short, it takes 5, to make room for about 2 g of rye in each.
5. **Two rules in NOTES.md can disagree.** In that last order, set `hand_step_g` to 2 and `have_kg`
   to 68.23. It takes 4 batches, which only fit a card because the rye's top-up is then too light,
   and is left out. That's the fewest that fit, but NOTES.md also says that "batches aren't added to
   make one so light that it's left out". That only holds for a 13th thing to dose, and not for a
   13th load. Which is wanted?
