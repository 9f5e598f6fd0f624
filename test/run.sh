#!/bin/sh
# Runs the built program, $PROGRAM, with the real C code. It starts in an empty folder.
set -eu
examples=$(dirname "$0")/../examples

"$PROGRAM" "$examples/plant.json" "$examples/country.json" --out cards > sheet
diff "$examples/country.txt" sheet
[ "$(wc -c < cards)" -eq 192 ]

# These bytes were worked out from legacy/card.h, with neither writer.
od -An -v -tx1 cards | tr -d ' \n' | fold -w 64 > hex
echo >> hex
diff - hex <<END
4215434f554e545259200001000305a20499001102e500a101fa014306d001e0
00230000000000000000000000000000000000000000000000000000000006a2
4215434f554e545259200002000305a20499001102e500a101fa014306d001e0
002300000000000000000000000000000000000000000000000000000000ca37
4215434f554e545259200003000305a20499001102e500a101f9014306d001e0
002200000000000000000000000000000000000000000000000000000000725e
END

# Prints an order of flour and as many other ingredients as $1 says, which fills 65,535 bowls.
large_order() {
  printf '{"product": "LARGE", "dough_kg": 727438.5, "ingredients": ['
  for code in $(seq "$1"); do printf '{"code": %d, "name": "extra", "percent": 1},' "$code"; done
  printf '{"code": 4095, "name": "flour", "percent": 100, "flour": true}]}'
}

# The most batches, with every dosing step in use.
sed 's/"bowl_kg": 160/"bowl_kg": 11.1/' "$examples/plant.json" > small_bowl
large_order 11 > order
"$PROGRAM" small_bowl order --out cards > sheet
head -n 1 sheet | grep -F 'in 65,535 batches'
[ "$(wc -c < cards)" -eq $((65535 * 64)) ]

# The most ingredients.
large_order 4094 > order
code=0
"$PROGRAM" small_bowl order 2> errors || code=$?
[ "$code" -eq 1 ]
grep -F '4095 ingredients have to be dosed, but a card has 12 dosing steps' errors

# The longest lists, with the most batches. Only the last scale takes anything, and no scale takes
# the flour.
codes=$(seq -s , 4094)
{
  printf '{"bowl_kg": 11.1, "bowl_min_kg": 11.1, "hand_step_g": 1, "hand_max_kg": 10, "scales": ['
  scale='{"number": %d, "name": "scale %d", "step_g": 1, "min_kg": 0.05, "max_kg": 20, "%s": [%s]}'
  for number in $(seq 14); do printf "$scale," "$number" "$number" never "$codes,4095"; done
  printf "$scale]}" 15 15 only "$codes"
} > long_lists
large_order 11 > order
"$PROGRAM" --by-scale long_lists order --out cards > sheet
[ "$(wc -c < cards)" -eq $((65535 * 64)) ]
[ "$(grep -cxF '  scale 15  extra  6553.5 kg' sheet)" -eq 11 ]
grep -xF '  by hand   flour  655350 kg' sheet

# Prints an order with the most ingredients, all but the flour wholly in the starter, and $1 kg in
# the tub. Its recipe calls for 68,037.239 kg, with 654 g of each trace.
traces_order() {
  printf '{"product": "TRACES", "dough_kg": 656295, "ingredients": ['
  for code in $(seq 4093); do
    printf '{"code": %d, "name": "trace", "percent": 0.0001, "in_starter": 0.0001},' "$code"
  done
  printf '{"code": 4094, "name": "flour", "percent": 100, "in_starter": 10, "flour": true}],'
  printf '"starter": {"code": 4095, "name": "levain", "have_kg": %s}}' "$1"
}

# A little short, in tens of thousands of batches, so every top-up is too light and is left out.
# It takes 59,185 for the flour's 29,414,676 steps of 20 g to come to 497 a batch, which just fits.
traces_order 68000 > order
"$PROGRAM" small_bowl order --out cards > sheet
grep -xF 'Short of levain: 68000 kg instead of 68037.239 kg' sheet
[ "$(wc -c < cards)" -eq $((59185 * 64)) ]

# One bowl would hold it, but it takes 736 batches for the flour to come to 10 loads beside the
# starter's 2. The top-ups can't refuse the order before that, and by then they're too light.
sed 's/"bowl_kg": 160/"bowl_kg": 1000000/' "$examples/plant.json" > large_bowl
"$PROGRAM" large_bowl order > sheet
head -n 1 sheet | grep -F 'in 736 batches'

# With a silo to match it's one batch. Every top-up can be weighed, and they're too many for a card.
sed 's/"step_g": 100, "min_kg": 10, "max_kg": 80/"step_g": 10000, "min_kg": 10, "max_kg": 600000/' \
  large_bowl > large_silo
code=0
"$PROGRAM" large_silo order 2> errors || code=$?
[ "$code" -eq 1 ]
{
  printf 'batchcards: 4095 ingredients have to be dosed, but a card has 12 dosing steps: '
  printf 'short of levain, topping up trace'
  for _ in $(seq 4092); do printf ', trace'; done
  echo
} | cmp - errors
