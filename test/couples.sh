#!/bin/sh
# Checks a wedding of 304 guests in couples, with 30 unmet wishes, and allows it a few seconds.
set -eu

awk 'BEGIN {
  for (table = 0; table < 38; table++) {
    n = sprintf("%02d", table)
    print "  A" n "  B" n "  C" n "  D" n "\n+--------------------+\n|         " n "         |"
    print "+--------------------+\n  H" n "  G" n "  F" n "  E" n "\n\n"
    print "A" n " beside B" n "\nC" n " beside D" n > "couples"
    print "E" n " beside F" n "\nG" n " beside H" n > "couples"
    if (table >= 30) continue

    # These are for tables whose own guests ask for nothing, so that all can be granted at once.
    if (table < 15) print "A" n " and E" n " at Table " (table + 20) > "possible"

    # Each of these would part a couple, so that the whole search is in vain.
    against = table % 3 == 0 ? "apart from" : table % 3 == 1 ? "opposite" : "back to back with"
    print "A" n " " against " B" n > "impossible"

    # Any of six guests at other tables would do, but each has to bring a partner.
    wish = "A" n " and E" n " with"
    for (i = 0; i < 6; i++) wish = wish (i > 0 ? " or G" : " G") (table + 15 + i)
    if (table < 15) print wish > "choices"
  }
}' > hall

check() {
  cat couples "$1" > wishes
  code=0
  timeout 5 "$PROGRAM" check hall wishes > checked || code=$?
  test "$code" -eq 1
  test "$(grep -c '^  NOT MET' checked)" -eq 30
}

check possible
test "$(grep '^    grants: ' checked | sort -u | wc -l)" -eq 30

check impossible
grep -qx 'No swap or group move helps without putting another wish at risk.' checked

check choices
test "$(grep '^    grants: ' checked | sort -u | wc -l)" -eq 30
