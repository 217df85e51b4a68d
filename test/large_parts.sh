#!/bin/sh
# Costs a sheet with 200,000 parts. Each of 100,000 cuts takes 1 kg of a brined side, and one grind
# then takes half of every scrap. The other halves are discarded, so they take none of the brine.
set -eu

awk -v n=100000 'BEGIN {
  print "purchase:\nunit = kg\nweight = " n "\ncost = 1000000.01"
  print "cut carcass:\n+ brine = 0 for " n "\nside = " n
  for (i = 1; i <= n; i++) print "cut 1 of side:\nsteak " i " = 0.8\nscrap " i " = 0.2"
  printf "grind 0.1 of scrap 1"
  for (i = 2; i <= n; i++) printf " + 0.1 of scrap %d", i
  print ":\nmince = " n / 10 "\nprices:\nmince = 5"
  for (i = 1; i <= n; i++) print "steak " i " = " (i % 97) ".99\nscrap " i " = discard"
}' > sheet

"$PROGRAM" sheet > out

grep -Eq '^Total +90000.000 +[0-9.]+ +1000000.01 +100000.00 +1100000.01$' out
grep -Eq '^mince +10000.000 +5.00 +50000.00 +[0-9.]+ +11000.00 ' out
test "$(grep -c 'shared by all' out)" = 0
test "$(grep -Ec '^Waste: scrap [0-9]+ +0.100 ' out)" = 100000
test "$(grep -c ' cut 1.000 of side$' out)" = 100000
grep -Eq '^Total +100000.000 +100.0%$' out
