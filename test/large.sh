#!/bin/sh
# Runs long, wide and deep jobs through the built program, $PROGRAM. The expressions are close to
# the 128 KiB that Linux allows for one argument.
set -eu
. "$(dirname "$0")/helpers.sh"

printf 'upper = plain\nlower = plain\ncard = card\n' > trays

# Checks the last row of the plan for an expression, apart from its spacing. Options may follow.
expect_last_row() {
  expression=$1
  expected=$2
  shift 2
  { "$PROGRAM" "$expression" --pages 1000 --trays trays "$@" && touch finished; } | tail -n 1 > row
  rm finished
  row=$(tr -s ' ' < row | sed 's/^ //')
  [ "$row" = "$expected" ] || { echo "expected '$expected', but got '$row'"; exit 1; }
}

repeated() { yes "$1" | head -n "$2" | tr -d '\n'; }

# Ten million pages, on 501 sheets for each copy.
expect_last_row '(1-999, last@card)*10000' '5010000 card 1000 blank card'

# No claim covers the last step to standard output, so this compares every row of a plan that fills
# the output's buffer many times, and goes past sheet 99,999.
"$PROGRAM" '1-last' --pages 300000 --trays trays > plan
awk 'BEGIN {
  print "Sheet  Tray    Front    Back  Paper"
  for (n = 1; n <= 150000; n++) printf "%5d  upper  %6d  %6d  plain\n", n, 2 * n - 1, 2 * n
}' | cmp - plan

# Wide and deep jobs.
expect_last_row "$(repeated '1,' 65000)2@lower" '32501 lower 2 blank plain'
expect_last_row "$(repeated '(' 65000)1-2$(repeated ')' 65000)" '1 upper 1 2 plain'
expect_last_row "$(repeated '(' 32000)1$(repeated ',2)' 32000)" '16001 upper 2 blank plain'
expect_last_row "1$(repeated '*1' 65000)" '1 upper 1 blank plain'

# Every comma here could be a thousands comma, but only the last makes a page of the document.
expect_last_row "$(repeated '200,' 32000)300" '16001 upper 300 blank plain'
expect_exit 1 "$PROGRAM" "$(repeated '200,' 32000)1,200" --pages 1500 --trays trays
diff /dev/null out
[ "$(tail -n 1 err)" = "  $(repeated ' ' 128001)^" ]

# This compares every row of a plan that has sets, and goes past set 99,999.
"$PROGRAM" '([1-2], blank/simplex)*110000' --pages 2 --trays trays > plan
awk 'BEGIN {
  print "Sheet    Set  Tray   Front   Back  Paper"
  for (n = 1; n <= 110000; n++) {
    printf "%5d  %5d  upper      1      2  plain\n", 2 * n - 1, n
    printf "%5d      -  upper  blank  blank  plain\n", 2 * n
  }
}' | cmp - plan

# Wide and deep jobs with sets.
expect_last_row "$(repeated '[' 65000)1-2$(repeated ']' 65000)*3" '3 3 upper 1 2 plain'
expect_last_row "$(repeated '[(' 21000)1$(repeated '),2]' 21000)" '21000 1 upper 2 blank plain'
expect_last_row "$(repeated '[1],' 32000)2" '32001 - upper 2 blank plain'
expect_last_row "$(repeated '(' 13000)1-2$(repeated ')/simplex' 13000)" '2 upper 2 blank plain'

# Long and deep jobs with trays down.
expect_last_row '(1@card, 2-last)*10000' '5010000 lower 1000 blank plain' --down upper
expect_last_row "$(repeated '[(' 21000)1$(repeated '),2]' 21000)" '21000 1 lower 2 blank plain' --down upper
expect_last_row "$(repeated '(' 18000)1@upper$(repeated ')@card' 18000)" '1 upper 1 blank plain' --down card

# A sheet with no tray is found at once, though it would take forever to reach.
expect_exit 1 "$PROGRAM" '1-last*9223372036854775807, 1@card' --pages 1000 --trays trays --down card
diff /dev/null out
expect_text err 'tray card is down'

# Half of 100,000 trays are down, and each sheet's stand-in is the first of the others.
seq 100000 | sed 's/.*/t& = plain/' > trays
expect_last_row '1-last*1000' '500000 t50001 999 1000 plain' $(seq 50000 | sed 's/^/--down=T/')

seq 100000 | sed 's/.*/t& = paper &/' > trays
expect_last_row '1, 2@t100000' '2 t100000 2 blank paper 100000'

# A job that could never fit in memory starts to print at once.
"$PROGRAM" '1-last*9223372036854775807' --pages 9223372036854775807 --trays trays | head -n 3 > out
[ "$(wc -l < out)" -eq 3 ]

# So does one whose first set is that far off, and it has the Set column from the start.
"$PROGRAM" '1*9223372036854775807, [1]' --pages 1 --trays trays | head -n 1 | grep -q '^Sheet    Set '
"$PROGRAM" '[1]*9223372036854775807' --pages 1 --trays trays | head -n 3 | grep -q '^    2      2 '
