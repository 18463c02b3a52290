#!/bin/sh
# Runs a jam of 2,000 entries and 100,000 ballots, and checks that the same seed gives the same
# output when the rows are reversed.
set -eu

awk 'BEGIN {
  print "entry,team"
  for (e = 0; e < 2000; e++) printf "Game %d,v%d\n", e, e
}' > entries.csv

# Each of 5,000 voters rates 20 different entries. The first 2,000 start with their own.
awk 'BEGIN {
  srand(1)
  for (v = 0; v < 5000; v++) for (k = 0; k < 20; k++) {
    e = (v + 97 * k) % 2000
    printf "v%d,Game %d,2027-01-03T10:00:00Z,%d,%d,%s\n", v, e,
      1 + e % 3 + int(rand() * 3), 1 + int(rand() * 5), k % 2 ? "" : 1 + int(rand() * 5)
  }
}' > rows

header=voter,entry,time,fun,art,theme
{ echo $header; cat rows; } > forward.csv
{ echo $header; sed -n '=;p' rows | paste - - | sort -rn | cut -f2; } > backward.csv

"$PROGRAM" forward.csv entries.csv --seed 9 -o forward > forward.txt
"$PROGRAM" backward.csv entries.csv --seed 9 -o backward > backward.txt
cmp forward.txt backward.txt
diff -r forward backward

grep -qF "100,000 ballots: 98,000 counted, 0 replaced by a later one, 2,000 for the" forward.txt
for category in fun art theme; do
  test "$(grep -c '<circle' forward/$category.svg)" = 2000
done
