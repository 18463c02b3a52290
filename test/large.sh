#!/bin/sh
# Runs a jam of 2,000 entries and 100,000 ballots, and checks that the same seed gives the same
# output when the rows are reversed.
set -eu

awk 'BEGIN {
  print "entry,team"
  for (e = 0; e < 2000; e++) printf "Game %d,v%d\n", e, e
}' > entries.csv

# Each of 5,000 voters rates 20 different entries. The first 2,000 start with their own.
awk 'BEGIN {
  srand(1)
  for (v = 0; v < 5000; v++) for (k = 0; k < 20; k++) {
    e = (v + 97 * k) % 2000
    printf "v%d,Game %d,2027-01-03T10:00:00Z,%d,%d,%s\n", v, e,
      1 + e % 3 + int(rand() * 3), 1 + int(rand() * 5), k % 2 ? "" : 1 + int(rand() * 5)
  }
}' > rows

header=voter,entry,time,fun,art,theme
{ echo $header; cat rows; } > forward.csv
{ echo $header; sed -n '=;p' rows | paste - - | sort -rn | cut -f2; } > backward.csv

"$PROGRAM" forward.csv entries.csv --seed 9 --overall theme,fun=3 -o forward > forward.txt
"$PROGRAM" backward.csv entries.csv --seed 9 --overall theme,fun=3 -o backward > backward.txt
cmp forward.txt backward.txt
diff -r forward backward

grep -qF "100,000 ballots: 98,000 counted, 0 replaced by a later one, 2,000 for the" forward.txt
for category in fun art theme overall; do
  test "$(grep -c '<circle' forward/$category.svg)" = 2000
done

# Every other ballot of 1,000 voters has a typo, which the renames have to undo.
{ echo $header; awk 'NR <= 20000 && NR % 2 { printf "typo-" } { print }' rows; } > typos.csv
pairs=$(awk 'BEGIN { for (v = 0; v < 1000; v++) printf "%stypo-v%d=v%d", v ? "," : "", v, v }')
"$PROGRAM" typos.csv entries.csv --seed 9 --overall theme,fun=3 --rename "$pairs" -o renamed \
  > renamed.txt 2> warnings.txt
test ! -s warnings.txt
cmp forward.txt renamed.txt
diff -r forward renamed

# Each of 1,000 mistyped new names is reported.
"$PROGRAM" typos.csv entries.csv --resamples 1 --rename "$(echo "$pairs" | sed 's/=v/=w/g')" \
  > /dev/null 2> warnings.txt
test "$(grep -c 'no voter or member matches "w' warnings.txt)" = 1000

# Ten categories at the largest pull and weights need scores of some 400 bits. Each holds the fun
# ratings, so their overall has to have one category's rows, with the same ties and ranges.
categories=a,b,c,d,e,f,g,h,i,j
{
  echo voter,entry,time,$categories
  awk -F, -v OFS=, '{ print $1, $2, $3, $4, $4, $4, $4, $4, $4, $4, $4, $4, $4 }' rows
} > ten.csv
"$PROGRAM" ten.csv entries.csv --pull 1000000 --resamples 100 --categories $categories \
  --overall a=100,b=99,c=98,d=97,e=96,f=95,g=94,h=93,i=92,j=91 > ten.txt
sed -n '/^j (/,/^$/p' ten.txt | grep Game > category.txt
sed -n '/^Overall (/,$p' ten.txt | grep Game > overall.txt
test "$(grep -c Game overall.txt)" = 2000
cmp category.txt overall.txt
