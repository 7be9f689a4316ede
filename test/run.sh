#!/bin/sh
# Tests the output and exit codes of the built program, $PROGRAM. It runs in an empty folder.
set -eu
. "$(dirname "$0")/helpers.sh"

printf 'upper = plain\ncard = card stock\n' > trays
cat > expected <<'END'
Sheet  Tray   Front   Back  Paper
    1  card       1  blank  card stock
    2  upper      3      2  plain
END
expect_exit 0 "$PROGRAM" '1@card, last-2' --pages 3 --trays trays
diff expected out

expect_exit 1 "$PROGRAM" '1, 4' --pages 3 --trays trays
expect_text err "there's no page 4"
diff /dev/null out

expect_exit 2 "$PROGRAM" 1 --pages 3 --trays missing
expect_text err 'no such file or folder'

# A color code in a file's name doesn't reach the terminal.
colored=$(printf '\033[31mtrays')
: > "$colored"
expect_exit 1 "$PROGRAM" 1 --pages 3 --trays "$colored"
expect_text err "sheetplan: $(printf '\357\277\275')[31mtrays: no trays are listed"

expect_exit 3 sh -c '"$PROGRAM" "1*9223372036854775807" --pages 3 --trays trays > /dev/full'
expect_text err 'the plan is incomplete'
