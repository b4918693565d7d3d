#!/bin/sh
# Runs each command on a hall far larger than any wedding: 400 tables, 3,200 guests, 2,000 wishes.
set -eu

awk -v side="${SIDE:-20}" 'BEGIN {
  print "[Stage]"
  for (row = 0; row < side; row++) for (line = 0; line < 6; line++) {
    for (column = 0; column < side; column++) {
      n = sprintf("%04d", row * side + column)
      if (line == 0) text = " A" n "  B" n "  C" n "  D" n
      if (line == 1 || line == 3) text = "+--------------------------+"
      if (line == 2) text = "|           " n "           |"
      if (line == 4) text = " H" n "  G" n "  F" n "  E" n
      if (line == 5) text = ""
      printf "%-34s", text
    }
    print ""
  }
  for (table = 0; table < side * side; table++) {
    n = sprintf("%04d", table)
    far = sprintf("%04d", (table * 7 + 3) % (side * side))
    print "A" n " beside B" n "\nC" n " not with D" n "\nE" n " beside G" far > "wishes"
    print "H" n " opposite A" n "\nF" n " sees the stage" > "wishes"
  }
}' > hall

guests=$(grep -o '[A-H][0-9]' hall | wc -l)
"$PROGRAM" seats hall > seats
test "$(grep -c 'beside.*opposite' seats)" -eq "$guests"

"$PROGRAM" cards hall > cards
test "$(grep -c '[0-9]\.  [A-H]' cards)" -eq "$guests"

code=0
"$PROGRAM" check hall wishes > checked || code=$?
test "$code" -eq 1
test "$(grep -c '^  Swap ' checked)" -ge $((guests / 8))

# Each D guest also wishes to be beside any of six guests at other tables.
awk -v tables=$((guests / 8)) 'BEGIN {
  for (table = 0; table < tables; table++) {
    printf "D%04d beside", table
    for (i = 1; i <= 6; i++) printf "%s C%04d", (i > 1 ? " or" : ""), (table + i) % tables
    print ""
  }
}' > choices
code=0
"$PROGRAM" check hall choices > checked || code=$?
test "$code" -eq 1
test "$(grep -c '^  NOT MET' checked)" -eq $((guests / 8))
grep -q '^    grants: D0000 beside C0001 or ' checked

# With the A and E guests' names cut short, swaps also change how a chair is typed.
shorten='s/\([AE]\)0\([0-9]\{3\}\)/\1\2'
sed "$shorten /g" hall > uneven
sed "$shorten/g" wishes > uneven_wishes
code=0
"$PROGRAM" check uneven uneven_wishes > checked || code=$?
test "$code" -eq 1
test "$(grep -c '^  Swap ' checked)" -ge $((guests / 8))

# A door's name may be any length.
awk 'BEGIN { printf "----[Door "; for (i = 0; i < 400000; i++) printf "x"; print "]" }' > door
code=0
"$PROGRAM" seats door > seats || code=$?
test "$code" -eq 1
