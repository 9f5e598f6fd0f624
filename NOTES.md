# Notes

## Open questions
- **What do the plant's real cards look like?** SPEC.md gives no layout, so legacy/card.h defines
  one. It has to be checked against a real mixer before a card is used.
- **Are "limited dosing steps" the lines on a card, or the count in each line?** Both are limited:
  a card has 12 dosing steps, and each counts up to 65,535 scale steps.
- **May any ingredient go on any scale?** SPEC.md speaks only of weight, so weight alone decides.
  A plant whose water can only go through one meter would need another rule.
- **What if an ingredient is too light even to weigh by hand?** The order is refused, since the
  alternative is a batch without it.

## Rules that must always hold
1. No batch is more than the bowl holds.
2. The flour and water in the starter count exactly once.
3. Over the whole order, I get each ingredient to within one scale step of what I asked for.
4. An ingredient is added by hand if it's too light for every scale, and only then.
5. No scale is asked for less or more than it can weigh, and no card has more steps than a mixer
   reads.
6. No card is saved unless the old reader sees the planned batch on it, just as on the old writer's.
