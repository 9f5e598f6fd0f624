#!/bin/sh
# Tries where the cards and the sheet end up, with real pipes, links and redirections.
set -eu
examples=$(dirname "$0")/../examples
refusal="batchcards: --out can't be where the sheet is printed"

# Runs the sample order with $1 as --out. The exit code goes in a file, to get it out of a pipeline.
run() {
  code=0
  "$PROGRAM" "$examples/plant.json" "$examples/country.json" --out "$1" || code=$?
  echo "$code" > code
}

# Takes what's being checked, what was found and what's right. A failure doesn't stop later checks.
failures=0
check() {
  [ "$2" = "$3" ] && return
  echo "$1 is '$2', not '$3'"
  failures=$((failures + 1))
}

# A mixer at the end of a pipe is never sent the sheet.
run /dev/stdout 2> errors | cat > piped
check "piped: the exit code" "$(cat code)" 2
check "piped: the size" "$(($(wc -c < piped)))" 0
check "piped: the message" "$(cat errors)" "$refusal"

[ "$failures" -eq 0 ]
