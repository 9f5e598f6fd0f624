#!/bin/sh
# Tries where the cards and the sheet end up, with real pipes, links and redirections.
set -eu
examples=$(dirname "$0")/../examples
right_sheet=$examples/country.txt
refusal="batchcards: --out can't be where the sheet is printed"

# Runs the sample order with $1 as --out. The exit code goes in a file, to get it out of a pipeline.
run() {
  code=0
  "$PROGRAM" "$examples/plant.json" "$examples/country.json" --out "$1" || code=$?
  echo "$code" > code
}

# Takes what's being checked, what was found and what's right. A failure doesn't stop later checks.
failures=0
check() {
  [ "$2" = "$3" ] && return
  echo "$1 is '$2', not '$3'"
  failures=$((failures + 1))
}

# run.sh checks these cards byte by byte.
run right_cards > /dev/null

# Checks a run that was given $1 as --out, when that led to the file $2 and the sheet to the file $3.
# Each output has to arrive whole and by itself. If they'd share a file, nothing may be written.
check_outputs() {
  what="with --out $1, the cards in $2 and the sheet in $3"
  if [ "$2" = "$3" ] && [ "$2" != /dev/null ]; then
    check "$what, the exit code" "$(cat code)" 2
    check "$what, the message" "$(cat errors)" "$refusal"
    check "$what, the file" "$(cksum < "$2")" "$(cksum < /dev/null)"
    return
  fi

  check "$what, the exit code" "$(cat code)" 0
  check "$what, the message" "$(cat errors)" ""
  [ "$2" = /dev/null ] || check "$what, the cards" "$(cksum < "$2")" "$(cksum < right_cards)"
  [ "$3" = /dev/null ] || check "$what, the sheet" "$(cksum < "$3")" "$(cksum < "$right_sheet")"
}

# Every way to name the cards' file, with every place for the sheet.
ln -s cards link
for sheet_file in cards sheet /dev/null; do
  for out in cards ./cards link /dev/fd/3 /dev/stdout /dev/fd/1 /dev/null; do
    case $out in
      /dev/stdout | /dev/fd/1) cards_file=$sheet_file ;;
      /dev/null) cards_file=/dev/null ;;
      *) cards_file=cards ;;
    esac

    rm -f cards sheet
    run "$out" 3> cards > "$sheet_file" 2> errors
    check_outputs "$out" "$cards_file" "$sheet_file"
  done
done

# A mixer at the end of a pipe is never sent the sheet.
for out in /dev/stdout /dev/fd/1 /dev/fd/3; do
  run "$out" 3>&1 2> errors | cat > piped
  check_outputs "$out" piped piped
done

rm -f cards
run cards 2> errors | cat > piped
check_outputs cards cards piped

[ "$failures" -eq 0 ]
