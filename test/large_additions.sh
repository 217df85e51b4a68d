#!/bin/sh
# Costs a chain of 100,000 cuts that each have an addition, whose cost passes down the chain and into
# the scraps. One grind then pools them all. The scraps are marked discard, but are used.
set -eu

awk -v n=100000 'BEGIN {
  print "purchase:\nunit = kg\nweight = " n "\ncost = 1000000.01"
  for (i = 1; i <= n; i++) {
    print "cut carcass:\n+ brine = 0.1 at 12.35\ncarcass = " (n - i)
    print "steak " i " = 0.7\nscrap " i " = 0.2\nbone = 0.1\ndrip = 0.06"
  }
  printf "grind scrap 1"
  for (i = 2; i <= n; i++) printf " + scrap %d", i
  print ":\nmince = " n / 5 "\nprices:\ncarcass = discard\nbone = discard\nmince = 5"
  for (i = 1; i <= n; i++) print "steak " i " = " (i % 97) ".99\nscrap " i " = discard"
}' > sheet

"$PROGRAM" sheet > out

# Adds up a column of the products, counted back from the last, in cents.
cents() {
  awk -v back="$1" '/^(steak|mince) / { sub(/\./, "", $(NF - back)); sum += $(NF - back) }
    END { printf "%d", sum }' out
}

grep -Eq '^Added 10000.000 kg for 124000.00$' out
test "$(cents 3)" = 100000001
test "$(cents 2)" = 12400000
test "$(cents 1)" = 112400001
grep -Eq '^Products +90000.000 +81.8%$' out
grep -Eq '^Waste: bone +10000.000 +9.1%$' out
grep -Eq '^Unexplained +4000.000 +3.6%$' out
grep -Eq '^Total +110000.000 +100.0%$' out
test "$(grep -c ' 0.100  1.24  brine$' out)" = 100000
