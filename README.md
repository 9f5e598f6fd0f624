# Dough mixer batch cards

A bakery's dough mixers read batch cards, which tell them what to weigh into the bowl. `batchcards`
writes those cards for an order of dough, and prints a sheet that shows the baker what's on them.

The order gives each ingredient as a percentage of the total flour. The program splits it into
batches that fit the bowl, deducts what's already in the starter, and chooses a scale for each
ingredient. It replaces the older C writer in legacy/, and checks itself against that: the cards are
only saved if the old C reader sees the same on both writers' cards.

## Terms
- A **starter** is dough that was fermented earlier, such as a levain. It's weighed into each batch
  as one thing, and the flour, water and anything else in it count toward the recipe. The rest of
  each ingredient is weighed **fresh**.
- A **dose** is what one batch gets of the starter or of a fresh ingredient. One that's too light
  for every scale that may take it is added **by hand**.
- A **load** is one weighing. A dose that's too heavy for its scale is split into equal loads.
- A **scale's step** is its resolution, such as 20 g. Every load is a whole number of its scale's
  steps. Hand additions have a step too.
- A card's **dosing step** isn't a weight. It's one of the card's 12 places, and holds one load.
- A **top-up** is a fresh dose of an ingredient that the recipe has only in the starter. It makes up
  for what's missing when there's too little starter.
- A **target** is the weight of one thing that the whole order should get.

## Making an order's cards
You need Stet and a C compiler. From this folder, build the program, and give it a plant, an order
and a file for the cards:

    stet build
    tmp/main examples/plant.json examples/country.json --out tmp/country.cards

That order is for 450 kg of dough, and the plant's bowl holds 160 kg. The sheet begins like this,
with each load's ingredient, scale and weight:

    COUNTRY: 449.8624 kg of dough in 3 batches

    Batches 1 to 2: 149.9875 kg each
      levain         mid      23.54 kg
      white flour    silo      74.1 kg
      water          silo      50.6 kg
      salt           micro    1.744 kg
      ascorbic acid  by hand     3.5 g

After the batches, [the whole sheet](examples/country.txt) has a table that compares each
ingredient's total with its target. The file tmp/country.cards gets one 64-byte card for each batch.
Without `--out`, the program only prints the sheet. If you move it, keep tmp/main.foreign beside it.

**Check the card's layout against a real mixer before a card is used.** The spec gives none, so the
layout in [legacy/card.h](legacy/card.h) is this project's own.

A full card may add batches beyond what the bowl needs, with no line on the sheet to say why.

`--by-scale` adds a table of what to get ready: each scale's exact total of each thing that it
weighs, over the whole order. It doesn't change the cards. This command prints
[examples/country_by_scale.txt](examples/country_by_scale.txt):

    tmp/main examples/dedicated.json examples/country.json --by-scale

| Exit code | Meaning |
|-|-|
| 0 | The sheet was printed, and the cards were saved if you asked for them. |
| 1 | The order can't be made in this plant, or a batch would break one of its limits. |
| 2 | An argument or an input file is wrong. |
| 3 | The cards or the sheet couldn't be written. |
| 4 | The two writers' cards didn't match, so nothing was saved. |

**A refused order leaves the earlier cards in `--out`,** so whatever takes them to the mixer must
check the exit code.

## The plant's file
The plant ([example](examples/plant.json)) is a JSON file. It has the bowl's capacity `bowl_kg`, the
step of hand additions `hand_step_g`, and a list of `scales`. Each scale has a `number` from 1 to
15, a `name`, its step `step_g`, and the least and most that it weighs in one load, `min_kg` and
`max_kg`.

These fields are optional:

| Field | Of | Meaning |
|-|-|-|
| `only` | a scale | It takes nothing but these codes. It takes the starter only if the starter's own code is listed. An empty list takes nothing. |
| `never` | a scale | It takes none of these codes, nor a starter that contains any of them, even one that `only` lists. |
| `hand_max_kg` | the plant | No more than this of any one thing may be added by hand to one batch, all its loads together. |
| `bowl_min_kg` | the plant | No batch may weigh less than this. It can't be above `bowl_kg`. |

A listed code is from 1 to 4095, needn't be in the order, and can't be given twice on one scale. In
[this plant](examples/dedicated.json), the silo holds flours 1 and 2, the meter gives water (10),
and sesame (40) stays off the shared scales, so it's added by hand:

    {
      "bowl_kg": 160,
      "bowl_min_kg": 15,
      "hand_step_g": 0.1,
      "hand_max_kg": 7,
      "scales": [
        {"number": 1, "name": "silo", "step_g": 100, "min_kg": 10, "max_kg": 80, "only": [1, 2]},
        {"number": 4, "name": "water meter", "step_g": 50, "min_kg": 2, "max_kg": 30, "only": [10]},
        {"number": 2, "name": "mid", "step_g": 20, "min_kg": 1, "max_kg": 60, "never": [40]},
        {"number": 3, "name": "micro", "step_g": 1, "min_kg": 0.05, "max_kg": 3, "never": [40]}
      ]
    }

Of the scales that may take a thing and that it's heavy enough for, those that list it in `only`
come first, even if that takes more batches. So flour goes in its silo, unless it's too light for
that. Next comes the scale that needs the fewest loads, then the finest, and then the first listed.

`hand_max_kg` and `bowl_min_kg` never change the batches. If a batch breaks one, the order is
refused, even where more batches or fewer would have kept it.

## The order's file
The order ([example](examples/country.json)) is a JSON file too. It has a `product` code, the total
`dough_kg`, and a list of `ingredients`. Each ingredient has a `code` from 1 to 4095, a `name`, and
its `percent` of the total flour. Those marked `flour` add up to 100.

If there's a `starter`, give it a `code` and a `name`, and say how much of each ingredient is
`in_starter`. That's also a percentage of the total flour, and is part of `percent`. So with 20% of
a starter that's half water, flour and water each have `"in_starter": 10`.

## When the starter is short
If the starter's tub may hold less than the recipe calls for, give its contents as `have_kg`:

    "starter": {"code": 90, "name": "levain", "have_kg": 60},

With enough, nothing changes. With less, `have_kg` is the starter's target and the fresh doses grow,
so `dough_kg` and each `percent` stay as ordered. Such dough rises more slowly, so the sheet says
what's dosed and what the recipe calls for. With that line, the example order's sheet begins:

    COUNTRY: 449.9114 kg of dough in 3 batches
    Short of levain: 60 kg instead of 70.638 kg

That order's rye is all in the starter, so it then gets a top-up, which takes one of the card's
dosing steps. [NOTES.md](NOTES.md) says when a top-up is too slight to add. If top-ups make over 12
things to dose, the refusal names them:

    13 ingredients have to be dosed, but a card has 12 dosing steps: short of levain, topping up rye flour

## Low totals
One scale step can be much of an ingredient, and a top-up that's too slight to add can be much of a
trace such as yeast. So each ingredient whose total is under nine tenths of its target gets a line
at the top of the sheet, after any "Short of", as the order lists them:

    Low on salt: 1 kg instead of 1.86 kg

The weights are those in the table of totals, compared in whole milligrams. A starter with no "Short
of" line is judged likewise, against the recipe's weight, and comes first. The cards are still
saved, and the exit code is 0.

## What's proved and what's only tested
`stet prove` checks the proofs, which hold for every input. `stet test --scripts` runs the tests,
which try only some.

### Proved
The following is proved of any cards that are saved, for the plant and the order that were read.
Most of it is stated in [src/rules.stet](src/rules.stet).
- No batch weighs more than the bowl holds.
- Together they never call for more starter than `have_kg`.
- Each ingredient's order total is its target, or less than one scale step under it. That counts
  what's weighed fresh and what's in the dosed starter, once each. If none is weighed fresh, the
  step is that of the starter's scale, which can be more than the whole of a trace such as yeast.
- The starter's own total is also its target, or less than one step under it. If we're short, the
  target is `have_kg`.
- Nothing is dosed but the order's ingredients and its starter. With enough starter, nothing that's
  all in it is weighed fresh.
- Nothing is on a scale that may not take it. So no ingredient in a scale's `never` touches that
  scale, either fresh or in the starter.
- An ingredient or the starter is added by hand exactly when its average dose in a batch is below
  the least of every scale that may take it. An ingredient's dose is only what's weighed fresh.
- Each load is within its scale's range.
- No batch weighs less than `bowl_min_kg`, or has more than `hand_max_kg` of one thing added by hand.
- The bytes that are handed over to be saved are the order's cards, each once and in order, with
  nothing else. Each is laid out as legacy/card.h says, and is the very card that was compared.
- The C code is given the step of each of the plant's scales.

The following is proved of the plan, which is the choice of scales and of the number of batches.
- Each thing is on the best of the scales that may take it and that it's heavy enough for: one that
  lists it in `only`, then the one that needs the fewest loads, and then the finest.
- An ingredient that's all in the starter is topped up exactly when the dosed starter is a step or
  more under the recipe's weight, unless what's missing is both too light to weigh and less than
  that step.
- With those scales and even batches, no fewer batches would fit the bowl and a card, counting up
  from the order's weight divided by the bowl's. Other scales or uneven batches aren't considered.
- Batches aren't added just to lose a 13th thing to dose. With a short starter, no lower count that
  fits the bowl, and would fit a card without its top-ups, has over 12 things.
- An order gets no plan only for one of these reasons:
  - Its recipe has over 12 things to dose.
  - Top-ups make over 12 things, in a count of batches that fits the bowl and would fit a card
    without them, and fewer batches wouldn't fit.
  - No count of batches up to 65,535 fits.
  - A dose is too light for the hand and for every scale that may take it, and fewer batches
    wouldn't fit. The proof judges a recipe's fresh dose before it grows to make up for missing
    starter. It's only tested that a dose that has grown heavy enough is accepted.
- A plan is refused for a limit exactly when one of its batches breaks one, and for the hand's if
  both are broken.

### Limits of the proofs
The proofs start from the plant and the order once they've been decoded, and end at the bytes that
are handed over to be saved. They don't rule out a panic, and nothing is proved about the C code,
which runs in a sandbox.

### Checked on every run
The program checks that the old reader accepts both writers' cards, checksums included, and sees the
planned doses on them. It's proved that no saved card skips that check. A card's limits, of 12 loads
and 65,535 scale steps in each, are also checked as it's made.

### Only tested
- The files are read correctly.
- The cards do get saved, whole or not at all, and never in the same file as the sheet.
- The sheet is right, including its table by scale and its lines about a shortage and low totals.
- Enough starter gives the very same answers as no `have_kg`.
- The exit codes and the messages are right, including which thing and weight a limit's message
  gives, and which top-ups a refusal names.
- `hand_max_kg` and `bowl_min_kg` don't change the plan.
- The C code and the checksum are right.
- The first of two equally good scales is chosen, a card's doses are in order, and a dose's loads
  are equal.
- The largest orders don't panic.

Generated plants and orders try the rules on the cards' bytes through the old reader, and compare
them with a [plain model's](src/model.tests). They include scales with lists, blends of flour, cards
whose dosing steps run out, exact numbers of bowls, and limits and tubs that are met or missed by a
milligram. Their sheets are read back, and compared with the cards.
