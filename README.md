# Dough mixer batch cards

`batchcards` turns an order in bakers' percentages into the packed cards that the plant's mixers
read. It splits the order into batches, deducts what's already in the starter, and puts each
ingredient on a scale. The older C writer in legacy/ then writes the same batches, and the cards are
only saved if the old C reader sees the same on both.

Build it with `stet build`, which needs a C compiler. Keep tmp/main.foreign beside the program.

    tmp/main examples/plant.json examples/country.json --out tmp/country.cards

That prints the batch sheet in [examples/country.txt](examples/country.txt), and saves one 64-byte
card for each batch, laid out as [legacy/card.h](legacy/card.h) says. Without `--out`, it only prints.
**Check that layout against a real mixer before a card is used,** since the spec gives none.

`--by-scale` adds a table of what to get ready: each scale's exact total of each thing that it
weighs, over the whole order. It doesn't change the cards. This prints
[examples/country_by_scale.txt](examples/country_by_scale.txt):

    tmp/main examples/dedicated.json examples/country.json --by-scale

| Exit code | Meaning |
|-|-|
| 1 | The order can't be made in this plant, or a batch would break one of its limits |
| 2 | An argument or an input file is wrong |
| 3 | The cards or the sheet couldn't be written |
| 4 | The two writers' cards didn't match, so nothing was saved |

**A refused order leaves the earlier cards in `--out`,** so whatever takes them to the mixer must
check the exit code.

A card has 12 dosing steps, and each load takes one. So a full card may add batches beyond what the
bowl needs, with no line on the sheet to say why.

## The files
**The plant** ([example](examples/plant.json)) has the bowl's capacity `bowl_kg`, the resolution of
hand additions `hand_step_g`, and `scales`. Each has a `number` from 1 to 15, a `name`, its
resolution `step_g`, and the least and most that it weighs in one load, `min_kg` and `max_kg`.

These fields are optional:

| Field | Of | Meaning |
|-|-|-|
| `only` | a scale | It takes nothing but these codes. It takes the starter only if the starter's own code is listed. An empty list takes nothing. |
| `never` | a scale | It takes none of these codes, nor a starter that contains any of them, even one that `only` lists. |
| `hand_max_kg` | the plant | The most of any one thing that's added by hand to one batch, all its loads together. |
| `bowl_min_kg` | the plant | The least that a batch may weigh. It can't be above `bowl_kg`. |

A listed code is from 1 to 4095, needn't be in the order, and can't be given twice on one scale. In
[this plant](examples/dedicated.json), the silo holds flours 1 and 2, the meter gives water (10),
and sesame (40) stays off the shared scales, so it's added by hand:

    {
      "bowl_kg": 160,
      "bowl_min_kg": 15,
      "hand_step_g": 0.1,
      "hand_max_kg": 7,
      "scales": [
        {"number": 1, "name": "silo", "step_g": 100, "min_kg": 10, "max_kg": 80, "only": [1, 2]},
        {"number": 4, "name": "water meter", "step_g": 50, "min_kg": 2, "max_kg": 30, "only": [10]},
        {"number": 2, "name": "mid", "step_g": 20, "min_kg": 1, "max_kg": 60, "never": [40]},
        {"number": 3, "name": "micro", "step_g": 1, "min_kg": 0.05, "max_kg": 3, "never": [40]}
      ]
    }

Of the scales that may take a thing and that it's heavy enough for, those that list it in `only`
come first, even if that takes more batches. So flour goes in its silo, unless it's too light for
that. The two limits don't change the plan. If a batch breaks one, the order is refused.

**The order** ([example](examples/country.json)) has a `product` code, the total `dough_kg`, and
`ingredients`. Each has a `code` from 1 to 4095, a `name`, and its `percent` of the total flour.
Those marked `flour` add up to 100. If there's a `starter`, give it a `code` and a `name`, and say
how much of each ingredient is `in_starter`. That's also a percentage of the total flour, and is
part of `percent`. So with 20% of a starter that's half water, flour and water each have
`"in_starter": 10`.

If the tub may hold less than the order calls for, give the starter a `have_kg`, a weight like
`dough_kg`:

    "starter": {"code": 90, "name": "levain", "have_kg": 60},

With enough, nothing changes. With less, `have_kg` is the starter's target and the fresh doses grow,
so `dough_kg` and each `percent` stay as ordered. Such dough rises more slowly, so the sheet says
what's dosed and what the recipe calls for. With that line, the example order's sheet begins:

    COUNTRY: 449.9114 kg of dough in 3 batches
    Short of levain: 60 kg instead of 70.638 kg

An ingredient that's all in the starter, like that order's rye, is then topped up with a fresh dose,
which takes one of the card's dosing steps. [NOTES.md](NOTES.md) says when one is too slight to add.
If top-ups make over 12 things to dose, the refusal names them:

    13 ingredients have to be dosed, but a card has 12 dosing steps: short of levain, topping up rye flour

## Low totals
One scale step can be much of an ingredient, and a top-up that's too slight to add can be much of a
trace such as yeast. So each ingredient whose total is under nine tenths of its target gets a line
at the top of the sheet, after any "Short of", as the order lists them:

    Low on salt: 1 kg instead of 1.86 kg

The weights are those in the table of totals, compared in whole milligrams. A starter with no "Short
of" line is judged likewise, against the recipe's weight, and comes first. The cards are still
saved, and the exit code is 0.

## What's proved
**Of any cards that are saved** ([src/rules.stet](src/rules.stet)), for the plant and the order that
were read:
- No batch weighs more than the bowl holds.
- Together they never call for more starter than `have_kg`.
- Each ingredient's order total is its target, or less than one scale step under it. That counts
  what's weighed fresh and what's in the dosed starter, once each. If none is weighed fresh, the
  step is that of the starter's scale, which can be more than the whole of a trace such as yeast.
- The starter's own total is also its target, or less than one step under it. If we're short, the
  target is `have_kg`.
- Nothing is dosed but the order's ingredients and its starter. With enough starter, nothing that's
  all in it is weighed fresh.
- Nothing is on a scale that may not take it. So no ingredient in a scale's `never` touches that
  scale, either fresh or in the starter.
- An ingredient or the starter is added by hand exactly when its average dose in a batch is below
  the least of every scale that may take it. An ingredient's dose is only what's weighed fresh.
- Each load is within its scale's range.
- No batch weighs less than `bowl_min_kg`, or has more than `hand_max_kg` of one thing added by hand.
- The bytes that are handed over to be saved are the order's cards, each once and in order, with
  nothing else. Each is laid out as legacy/card.h says, and is the very card that was compared.
- The C code is given the plant's resolutions.

**Of the plan:**
- Each thing is on the best of the scales that may take it and that it's heavy enough for: one that
  lists it in `only`, then the one that needs the fewest loads, and then the finest.
- An ingredient that's all in the starter is topped up exactly when the dosed starter is a step or
  more under the recipe's weight, unless what's missing is both too light to weigh and less than
  that step.
- With those scales and even batches, no fewer batches would fit the bowl and a card, counting up
  from the order's weight divided by the bowl's. Other scales or uneven batches aren't considered.
- Batches aren't added just to lose a 13th thing to dose. With a short starter, no lower count that
  fits the bowl, and would fit a card without its top-ups, has over 12 things.
- An order gets no plan only for one of these reasons:
  - Its recipe has over 12 things to dose.
  - Top-ups make over 12 things, in a count of batches that fits the bowl and would fit a card
    without them, and fewer batches wouldn't fit.
  - No count of batches up to 65,535 fits.
  - A dose is too light for the hand and for every scale that may take it, and fewer batches
    wouldn't fit. The proof judges a recipe's fresh dose before it grows to make up for missing
    starter. It's only tested that a dose that has grown heavy enough is accepted.
- A plan is refused for a limit exactly when one of its batches breaks one, and for the hand's if
  both are broken.

The proofs start from the plant and the order once they've been decoded, and end at the bytes that
are handed over to be saved. They don't rule out a panic, and nothing is proved about the C code,
which runs in a sandbox.

**Checked on every run:** the old reader accepts both writers' cards, checksums included, and sees
the planned doses on them. It's proved that no saved card skips that check. A card's limits, of 12
doses and 65,535 steps in each, are also checked as it's made.

**Only tested:**
- Reading the files.
- That the cards do get saved, whole or not at all, and never in the same file as the sheet.
- The sheet, with its table by scale and its lines about a shortage and low totals.
- That enough starter gives the very same answers as no `have_kg`.
- The exit codes and the messages, including which thing and weight a limit's message gives, and
  which top-ups a refusal names.
- That the limits don't change the plan.
- The C code, and the checksum.
- Which of two equally good scales is chosen, the order of a card's doses, and that an ingredient's
  loads are equal.
- That the largest orders don't panic.

Generated plants and orders try the rules on the cards' bytes through the old reader, and compare
them with a [plain model's](src/model.tests). They include scales with lists, blends of flour, cards
whose dosing steps run out, exact numbers of bowls, and limits and tubs that are met or missed by a
milligram. Their sheets are read back, and compared with the cards.
