# Dough mixer batch cards

`batchcards` turns an order in bakers' percentages into the packed cards that the plant's mixers
read. It splits the order into batches, deducts what's already in the starter, and puts each
ingredient on a scale. The older C writer in legacy/ then writes the same batches, and the cards are
only saved if the old C reader sees the same on both.

Build it with `stet build`, which needs a C compiler. Keep tmp/main.foreign beside the program.

    tmp/main examples/plant.json examples/country.json --out tmp/country.cards

That prints the batch sheet in [examples/country.txt](examples/country.txt), and saves one 64-byte
card for each batch, laid out as [legacy/card.h](legacy/card.h) says. Without `--out`, it only prints.

| Exit code | Meaning |
|-|-|
| 1 | The order can't be made in this plant |
| 2 | An argument or an input file is wrong |
| 3 | The cards or the sheet couldn't be written |
| 4 | The two writers' cards didn't match, so nothing was saved |

## The files
**The plant** ([example](examples/plant.json)) has the bowl's capacity `bowl_kg`, the resolution of
hand additions `hand_step_g`, and `scales`. Each has a `number` from 1 to 15, a `name`, its
resolution `step_g`, and the least and most that it weighs in one load, `min_kg` and `max_kg`.

**The order** ([example](examples/country.json)) has a `product` code, the total `dough_kg`, and
`ingredients`. Each has a `code` from 1 to 4095, a `name`, and its `percent` of the total flour.
Those marked `flour` add up to 100. If there's a `starter`, give it a `code` and a `name`, and say
how much of each ingredient is `in_starter`. That's also a percentage of the total flour, and is
part of `percent`. So with 20% of a starter that's half water, flour and water each have
`"in_starter": 10`.

## What's proved
For every order that's accepted:
- No planned batch weighs more than the bowl holds.
- Each ingredient's order total, counting what's weighed fresh and what's in the dosed starter once
  each, is its target or less than one scale step under it. For an ingredient that's all in the
  starter, that's a step of the starter's scale.
- An ingredient is added by hand exactly when its average weight in a batch is below every scale's
  least. Each load is within its scale's range.
- The batches' shares add up to the order's total, and before a card is packed, its doses add up to
  its batch's share of each ingredient.
- Nothing is saved but a deck that the comparison returned.

**Checked on every run:** the old reader sees the intended doses on both writers' cards, and a card
has at most 12 of them. Nothing is proved about the C code, which runs in a sandbox, or about how
the new writer packs the bytes.

**Only tested:** that a possible order is accepted, in the fewest batches and on the best scales;
reading the files; putting the compared cards together in the deck; the resolutions that the C code
is given; and the sheet. Generated plants and orders also try the proved rules on the old reader's view.
