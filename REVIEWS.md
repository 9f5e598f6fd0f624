# Reviews
The bug below has been fixed, and the owner has settled cases 1 to 7. README.md and NOTES.md say what
holds today.

## 2027-01-06, at d776d9e: no bug found
Everything was tried through the built program.
- 5,000 random plants and orders against a separate planner in exact fractions, with the saved cards
  decoded separately too. All agreed: 1,675 short of starter, 1,842 with enough or none, and 1,483
  refused. So did the sheet's line about a shortage, and its table by scale.
- `have_kg` at the recipe's weight, a milligram and a step under it, tiny, huge, 0, `null`, given
  twice and not a number. A starter's name that's blank, not ASCII or has control characters.
- Inputs that are cut short, doubled, swapped or piped. `--out` as a link, a folder, an input and
  the sheet's own file. A full disk for the sheet, and 40 runs saving to one file at once.
- 65,364 batches took 0.7 s. With 4,094 ingredients and 15 full lists of codes, an order took 1.6 s.
  The slowest was contrived: 20 s to refuse 4,094 ingredients after trying every count of batches.

### For the owner to decide
None of these counts as a bug, but each could hurt a baker. The plant is examples/plant.json and the
order is examples/country.json, except as given.

1. **A short starter can leave out half the yeast, with exit 0.** Set `hand_step_g` to 1, and order
   450 kg of flour 100 (10 in the starter), water 70 (10) and yeast 0.002 (all in it), with `have_kg`
   25. The dough gets 2.499 g of yeast for a target of 5.294 g. What's missing is too light to weigh,
   and under the starter's 20 g step. Only the table of totals shows it, while a fresh dose that
   light would be refused. Should this be refused too, or get a warning?
2. **One step can be much of an ingredient.** With a single scale of 1 kg steps, from 1 to 100 kg, an
   order for 160 kg gets 1 kg of salt for a target of 1.86 kg. Should a large miss get a warning?
3. **A refused order leaves the earlier cards in `--out`.** Save the order's cards, and run it again
   with `have_kg` 0. It exits with 2, and the file still calls for 70.62 kg of levain. The other way
   round, if only the sheet fails (exit 3), the new cards are saved and nobody sees "Short of".
   Whatever takes the file to the mixer has to look at the exit code.
4. **A few grams of shortage can stop an order, or add batches.** See NOTES.md's open question.
   - Add 7 ingredients at 1% each. That takes 3 batches, but with `have_kg` 67.85, about 25 g short,
     it exits with 1: "13 ingredients have to be dosed". The message doesn't mention the shortage or
     the rye's top-up.
   - Add 6 such ingredients, in examples/dedicated.json. That takes 3 batches, but with `have_kg`
     68.2, 57 g short, it takes 5, to make room for about 2 g of rye in each.
5. **Two rules in NOTES.md can disagree.** In that last order, set `hand_step_g` to 2 and `have_kg`
   to 68.23. It takes 4 batches, which only fit a card because the rye's top-up is then too light,
   and is left out. That's the fewest that fit, but NOTES.md also says that "batches aren't added to
   make one so light that it's left out". That only holds for a 13th thing to dose, and not for a
   13th load. Which is wanted?

## 2027-01-06, at d1f4d9d: one small bug
This review looked where the one above didn't, through the built program.
- 2,000 bakery-sized orders in variants of the example plants, against a build of 3509262, from
  before `have_kg`. With none, or exactly enough, the sheets, cards, messages and exit codes were the
  same. With a shortage, shuffling the ingredients and the scales changed no dose.
- Orders for an exact number of bowls, with a full card and a small shortage. That found the bug.
- An order that's all starter, a plant with no scales, and very fine hand steps.
- Numbers with exponents, hundreds of digits or quotes, or past 64 bits. Misspelled and repeated
  `never`s, a byte-order mark, other encodings, deep nesting, and names that imitate the sheet.
- Ways to write the arguments. `--out` as a hard link, a dangling link, a long name, and a named
  pipe, which is refused with 3. Closed standard streams, and the program started through a link.
- 150 runs sent a signal late in making 2 MB of cards. Each left the old file or all of the new.

### Bug: an order that fits is refused for a 13th thing that it wouldn't dose
It's rare, and no wrong card is saved.

**Input:** examples/plant.json, and this order, which is 229 g short of starter.

    {"product": "COUNTRY", "dough_kg": 640,
     "starter": {"code": 90, "name": "levain", "have_kg": 97},
     "ingredients": [
      {"code": 1, "name": "white flour", "flour": true, "percent": 95, "in_starter": 10},
      {"code": 2, "name": "rye flour", "flour": true, "percent": 5, "in_starter": 5},
      {"code": 10, "name": "water", "percent": 70, "in_starter": 12},
      {"code": 20, "name": "salt", "percent": 2},
      {"code": 30, "name": "ascorbic acid", "percent": 0.004},
      {"code": 31, "name": "yeast", "percent": 0.05, "in_starter": 0.05},
      {"code": 50, "name": "a", "percent": 1}, {"code": 51, "name": "b", "percent": 1},
      {"code": 52, "name": "c", "percent": 1}, {"code": 53, "name": "d", "percent": 1},
      {"code": 54, "name": "e", "percent": 1}, {"code": 55, "name": "f", "percent": 1}]}

**The right answer:** 639.9086 kg in 5 batches of 12 doses. NOTES.md says that an order takes the
fewest batches that fit the bowl and a card, and one more if a leftover step would overfill the
first. In 4 batches the first weighs 160.065 kg, so the bowl needs 5, with or without the yeast. In
5, the yeast's top-up of 0.423 g is too light to weigh and less than the starter's step, so it's left
out. The rule that "batches aren't added to make one so light that it's left out" doesn't apply,
since the fifth is added for the bowl. That's how this differs from cases 4 and 5 above.

**What it did:** it exited with 1: "13 ingredients have to be dosed, but a card has 12 dosing steps".
Yet it makes those 5 batches in a smaller bowl (`bowl_kg` 159), or for a gram more dough (`dough_kg`
640.001). The claim behind README.md's "It has over 12 things to dose" permits this refusal.

### For the owner to decide
The order is examples/country.json, except as given.

6. **A finer hand step can multiply the batches, with exit 0 and no reason given.** A load by hand
   is at most 65,535 hand steps, and each takes a dosing step. Add 6% of sesame (code 40), in
   examples/dedicated.json. That takes 3 batches, or 4 with `hand_step_g` 0.01. With 0.001 it's
   refused for `bowl_min_kg`, and without that limit it takes 34 batches of 13 kg in a 160 kg bowl.
   Should the sheet say when it's the card, and not the bowl, that sets the count?
7. **"Short of" can show more starter than the recipe's.** In examples/plant.json, give each scale
   `"never": [90]`, and order 6.373 kg with `have_kg` 1.0003. The sheet says "Short of levain:
   1.0003 kg instead of 1 kg". That follows the ticket, which rounds only the second weight, and it
   takes a shortage of under half a gram.
