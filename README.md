# Carcass Yield Coster

Spreads a carcass's purchase cost across its retail cuts by sales value (weight times selling
price), and accounts for all of its weight exactly once.

    stet build
    tmp/main examples/lamb.txt

Give `-` as the file to read standard input. The exit code is 0 for a report, even one with
unexplained weight, 1 for a mistake in the sheet, 2 for a wrong argument or a file that can't be
read, and 3 if the report couldn't be written. A closed pipe ends it quietly with 141.

## The sheet
This is examples/lamb.txt:

```
# One lamb. Weights are in the purchase's unit, and prices are for one of that unit.
purchase:
  unit = kg
  weight = 22.4
  cost = 190.40

cut carcass:
  shoulder = 7.6
  middle = 7.1
  leg = 7.3
  drip = 0.25

cut shoulder:
  rolled shoulder = 4.7
  trim = 1.2
  bone = 1.65
  drip = 0.05

cut middle:
  rack = 1.9
  loin chops = 2.6
  trim = 1.4
  fat = 0.7
  gristle = 0.35

grind trim + fat:
  ground lamb = 3.2
  drip = 0.1

prices:
  rack = 38.00
  loin chops = 27.50
  leg = 16.00
  shoulder = 13.00  # Not used this time, since the shoulder was divided.
  rolled shoulder = 19.00
  ground lamb = 14.00
  bone = 2.00
  gristle = discard
```

- `purchase:` gives the `unit` (`kg` or `lb`), the `weight` and the `cost`. What you bought is
  called `carcass`.
- `cut NAME:` and `grind NAME + NAME:` use up all of the named pieces, and list what came from them.
  Steps are taken from top to bottom. `drip` is the weight that a step lost as moisture.
- Pieces with the same name are pooled, as the two lots of `trim` are above. To cut two loins in
  separate steps, give them different names. To use only part of a piece, list the rest among the
  step's pieces, under the same name if you like.
- `prices:` gives each finished piece a price per kg or lb, or `discard` if it is waste.
- Weights have up to three decimals and money up to two, with no sign, currency symbol or commas.
  Extra zeros after the point are allowed, so `1.200` is 1.20 and never twelve hundred.
- `#` starts a comment. Capitals and indentation don't matter.

## The report

```
Bought 22.400 kg for 190.40

Product              kg  Price/kg  Sales value    Cost  Cost/kg
rack              1.900     38.00        72.20   34.55    18.18
loin chops        2.600     27.50        71.50   34.21    13.16
leg               7.300     16.00       116.80   55.89     7.66
rolled shoulder   4.700     19.00        89.30   42.73     9.09
ground lamb       3.200     14.00        44.80   21.44     6.70
bone              1.650      2.00         3.30    1.58     0.96
Total            21.350                 397.90  190.40

Weight              kg   Yield
Products        21.350   95.3%
Waste: gristle   0.350    1.6%
Drip             0.400    1.8%
Unexplained      0.300    1.3%
Total           22.400  100.0%

Line  Source  Pieces   Drip  Unexplained  Step
   7  22.400  22.000  0.250        0.150  cut carcass
  13   7.600   7.550  0.050        0.000  cut shoulder
  19   7.100   6.950  0.000        0.150  cut middle
  26   3.300   3.200  0.100        0.000  grind trim + fat

Prices not used: shoulder
```

Each cost is rounded down to the cent. The spare cents go to the products that lost most by that,
and in a tie to the first in the price list. Sales values, costs per kg or lb and yields are rounded
half up, only for display, so the yields may not add up to exactly 100.0%.

## What is proved, and what is tested
Proved for every sheet, from its steps and prices as they were read to the figures to be printed
(`settle` in src/account.stet):
- The products and the waste are exactly the pieces that the steps leave, each listed once, at its
  weight, and at the sheet's price or as discarded. A section that was divided or ground is not
  sold, discarded or used again, unless that step or a later one makes a new piece of that name.
- Products, waste, drip and unexplained weight add up to the purchase weight.
- Each step's balance gives that step's own sources, pieces and drip, and the rest as unexplained.
  The total drip and unexplained weight are the sums of these.
- The products' costs add up to the purchase cost, to the cent. Waste has no cost.
- Each product's cost is less than a cent from its exact share by sales value. One with no weight or
  a price of 0 costs nothing.
- A sheet is costed unless one of these holds, and is refused if one does:
  - A step's source isn't on hand or is named twice, or its pieces and drip outweigh its sources.
    The line given is that of the first such step.
  - A finished piece has neither a price nor `discard`.
  - Nothing has any sales value.
  - One product's sales value is above about 92 trillion, which 64-bit arithmetic can't hold.

Proved of the rest:
- A weight or a sum of money is read exactly or refused, and is never rounded.
- No file makes reading, costing or laying out the sheet crash, unless memory runs out.
- A sheet that is refused prints no report, and exits with 1. Once a sheet has been read, an exit
  code of 0 means that its whole report was printed.
- All that is read is passed on to be costed. Apart from a wrong command line, it exits with 2 only
  if opening or reading the file failed, and with 3 only if writing the report failed.

Where the proofs stop, so that this is only tested:
- Opening the right file and reading its lines: where a line or a comment ends, which number belongs
  to which piece, which spellings are one name, and which lines are accepted. So it is only tested
  that no line is lost, and that a valid *file* gets a report.
- Who gets the spare cents, and the order of the products and the waste.
- The report's text: that each figure is in its place, the table's totals, the rounded sales values,
  costs per kg or lb and yields, and "Prices not used".
- The wording of messages, the lines given for other mistakes, the escaping of control characters,
  and that a failure to read always exits with 2, and a failure to write with 3.

The tests compare the whole report, or the message and its line, with a separate model on generated
sheets. Those have up to five names in several spellings, pieces without a price, wrong steps, and
sections in different orders. Other tests mix every kind of line break, and put invisible marks at
every place in a sheet. Badly written lines are tested by examples and by damaging a valid sheet. A
script costs a sheet of 100,000 cuts.

Checked at run time: if the total sales value or a cost per kg or lb is too large for 64-bit
arithmetic, the sheet is refused with a message even though it was costed. So is a step whose drip
lines are too large to add up.
