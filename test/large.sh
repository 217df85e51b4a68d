#!/bin/sh
# Costs a sheet far larger than any carcass needs: a chain of 100,000 cuts, each of which leaves a
# product, a scrap and some drip, and then one grind of all the scraps.
set -eu

awk -v n=100000 'BEGIN {
  print "purchase:\nunit = kg\nweight = " n "\ncost = 1000000.01"
  for (i = 1; i <= n; i++) {
    print "cut carcass:\ncarcass = " (n - i) "\nsteak " i " = 0.7\nscrap " i " = 0.2\ndrip = 0.06"
  }
  printf "grind scrap 1"
  for (i = 2; i <= n; i++) printf " + scrap %d", i
  print ":\nmince = " n / 5 "\nprices:\ncarcass = discard\nmince = 5"
  for (i = 1; i <= n; i++) print "steak " i " = " (i % 97) ".99"
}' > sheet

"$PROGRAM" sheet > out

cents=$(awk '/^(steak|mince) / { sub(/\./, "", $(NF - 1)); sum += $(NF - 1) } END { printf "%d", sum }' out)
test "$cents" = 100000001
grep -Eq '^Products +90000.000 +90.0%$' out
grep -Eq '^Drip +6000.000 +6.0%$' out
grep -Eq '^Unexplained +4000.000 +4.0%$' out
