#!/bin/sh
# Runs the built program, $PROGRAM, at the most histories, at the most hours, and on a large fleet.
set -eu

example="$(dirname "$0")/../examples/bonny.txt"

# The four printed averages add up to the spill, apart from the rounding of the five figures.
expect_balance() {
  tr -d , < "$1" | awk '
    /^(Floating|Evaporated|Dispersed|Recovered) / { total += $5 }
    /^Spilled / { spilled = $5 }
    END { exit !(spilled > 0 && total - spilled <= 2.5 && spilled - total <= 2.5) }
  ' || { echo "the oil in $1 doesn't add up:"; cat "$1"; exit 1; }
}

"$PROGRAM" "$example" --histories 1000000 > many
expect_balance many

"$PROGRAM" "$example" --hours 8760 > long
expect_balance long

grep -E '^(oil|weather) ' "$example" > fleet.txt
awk 'BEGIN {
  print "spill amount=100000..400000bbl"
  split("disc rope_mop drum weir suction brush belt", kinds, " ")
  for (i = 0; i < 20; i++)
    printf "skimmer name=S%d kind=%s arrives=%dh rate=%dm3/h swath=%dm\n",
      i, kinds[i % 7 + 1], i * 7 % 30, 15 + i * 13 % 80, 10 + i * 11 % 40
  for (i = 0; i < 12; i++)
    printf "tank name=T%d arrives=%dh capacity=%dm3 turnaround=%dh\n",
      i, i * 5 % 24, 100 + i * 170 % 900, 2 + i % 6
}' >> fleet.txt
"$PROGRAM" fleet.txt > fleet
expect_balance fleet

# However the work falls among the cores, the report is the same.
"$PROGRAM" fleet.txt | cmp - fleet
for cores in 1 3; do STET_CORES=$cores "$PROGRAM" fleet.txt | cmp - fleet; done
STET_CORES=1 "$PROGRAM" "$example" --histories 1000000 | cmp - many

# Ten standby tanks are the most, and without a budget all 1,024 sets of them are searched.
cat "$example" "$(dirname "$0")/../examples/standby.txt" > standby.txt
"$PROGRAM" standby.txt > unlimited
expect_balance unlimited
grep -q '^Calling costs 11,600 and adds 881 bbl' unlimited

"$PROGRAM" standby.txt --budget 6000 > limited
grep -q '^Calling costs 5,000 and adds 759 bbl' limited
for cores in 1 3; do STET_CORES=$cores "$PROGRAM" standby.txt --budget 6000 | cmp - limited; done
