# Carcass Yield Coster

Spreads a carcass's purchase cost across its retail cuts by sales value (weight times selling
price), and accounts for all of its weight exactly once. What is added along the way, such as rusk
or cure, is charged to the meat that it went into.

    stet build
    tmp/main examples/lamb.txt

Give `-` as the file to read standard input. The exit code is 0 for a report, even one with
unexplained weight, 1 for a mistake in the sheet, 2 for a wrong argument or a file that can't be
read, and 3 if the report couldn't be written. A closed pipe ends it quietly with 141.

## The sheet
This is examples/lamb.txt:

```
# One lamb. Weights are in the purchase's unit, and prices are for one of that unit.
purchase:
  unit = kg
  weight = 22.4
  cost = 190.40

cut carcass:
  shoulder = 7.6
  middle = 7.1
  leg = 7.3
  drip = 0.25

cut shoulder:
  rolled shoulder = 4.7
  trim = 1.2
  bone = 1.65
  drip = 0.05

cut middle:
  rack = 1.9
  loin chops = 2.6
  trim = 1.4
  fat = 0.7
  gristle = 0.35

grind trim + fat:
  ground lamb = 3.2
  drip = 0.1

prices:
  rack = 38.00
  loin chops = 27.50
  leg = 16.00
  shoulder = 13.00  # Not used this time, since the shoulder was divided.
  rolled shoulder = 19.00
  ground lamb = 14.00
  bone = 2.00
  gristle = discard
```

- `purchase:` gives the `unit` (`kg` or `lb`), the `weight` and the `cost`. What you bought is
  called `carcass`.
- `cut NAME:` and `grind NAME + NAME:` use up all of the named pieces, and list what came from them.
  Steps are taken from top to bottom. `drip` is the weight that a step lost as moisture.
- Pieces with the same name are pooled, as the two lots of `trim` are above. To cut two loins in
  separate steps, give them different names, or take part of the pool, as shown below.
- `prices:` gives each finished piece a price per kg or lb, or `discard` if it is waste.
- Weights have up to three decimals and money up to two, with no sign, currency symbol or commas.
  Extra zeros after the point are allowed, so `1.200` is 1.20 and never twelve hundred.
- A heading needs a line of its own. A line that begins with the word `cut`, `grind`, `purchase` or
  `prices`, and has a `:` before its `=`, is a mistake. `mince 80:20` and `cut ham` are just names.
- `#` starts a comment. If a line's first `#` has a digit directly on each side, as in `leg = 2#50`,
  that's a mistake.
- Capitals and indentation don't matter.
- Save the sheet as UTF-8. Otherwise it's refused, with the line of the first byte that isn't valid,
  even if that's in a comment.

## The report

```
Bought 22.400 kg for 190.40

Product              kg  Price/kg  Sales value    Cost  Cost/kg
rack              1.900     38.00        72.20   34.55    18.18
loin chops        2.600     27.50        71.50   34.21    13.16
leg               7.300     16.00       116.80   55.89     7.66
rolled shoulder   4.700     19.00        89.30   42.73     9.09
ground lamb       3.200     14.00        44.80   21.44     6.70
bone              1.650      2.00         3.30    1.58     0.96
Total            21.350                 397.90  190.40

Weight              kg   Yield
Products        21.350   95.3%
Waste: gristle   0.350    1.6%
Drip             0.400    1.8%
Unexplained      0.300    1.3%
Total           22.400  100.0%

Line  Source  Pieces   Drip  Unexplained  Step
   7  22.400  22.000  0.250        0.150  cut carcass
  13   7.600   7.550  0.050        0.000  cut shoulder
  19   7.100   6.950  0.000        0.150  cut middle
  26   3.300   3.200  0.100        0.000  grind trim + fat

Prices not used: shoulder
```

Each cost is rounded down to the cent. The spare cents go to the products that lost most by that,
and in a tie to the first in the price list. Sales values, costs per kg or lb and yields are rounded
half up, only for display, so the yields may not add up to exactly 100.0%.

## Taking part of a piece
Any source of a `cut` or a `grind` may be a weight, `of`, and a name. This uses all of the trim, but
only 8 kg or lb of the fat:

```
grind trim + 8 of fat:
  ground beef = 47.5
  drip = 0.2
```

- Write the weight with no unit, and a space before `of`. `8 kg of fat`, `8of fat` and `8,5 of fat`
  are taken for names, and if there's no such piece, the message says how to write a part.
- The step's pieces and drip are checked against just what it takes. The table of steps counts that
  as `Source`, and shows the step as `grind trim + 8.000 of fat`.
- The rest stays on hand under its name, and pools with any more of it, even from the same step. A
  later step may use it. Otherwise it's sold or discarded as the price list says. If you take
  exactly all that there is, nothing is left, so it needs no price.
- A part can't be 0, or more than is on hand. A step names each piece only once, whole or in part.
- A source that begins with a number and the word `of` is always a part. `eye of round` and
  `109 rib` are just names, and you can take `2.5 of eye of round`.

## Sausages, bacon and other additions
Any step may have additions, anywhere among its lines. This batch of sausages is from
examples/pig.txt:

```
grind trim:
  + rusk = 1.1 at 2.35
  + water = 1.3 for 0
  + seasoning = 0.25 for 3.10
  + casings = 0.15 for 9.80
  sausages = 9.7
  drip = 0.2
```

- Write a weight, and then `for` its whole cost or `at` its price per kg or lb, which gives a cost
  rounded half up to the cent. Either number may be 0, as for labour or water.
- The name is only a label. It may repeat, needs no price, can't be a source and never pools with a
  piece.
- The step's pieces and drip are checked against its sources plus its additions.

**To hold meat back from a batch, take just the part that goes into it.** If there is 7.2 kg of
trim, this leaves 2 kg as trim, which pays for none of the rusk. Listed beside the sausages, it
would take some of the batch's cost.

```
grind 5.2 of trim:
  + rusk = 0.8 at 2.35
  sausages = 6
```

A product's cost then has two parts:
- **Own.** Added cost follows the meat. A step splits its additions' cost, and any added cost that
  its sources carry, among its pieces by weight. Spare cents go to the pieces that lost most by
  rounding down, and in a tie to the first in the step. Drip, unexplained weight and waste take
  none. A part of a piece takes its share by weight of the piece's added cost, rounded half up to
  the cent, and the rest keeps what remains.
- **Shared.** This is the purchase cost, plus the added cost of any spoiled batch, which is a step
  that makes no weight that's sold or used. Products share it by sales value less own cost, or 0
  where that's negative. If that gives 0 for every product, they share it by plain sales value.

**On a sheet that loses money, a product whose own cost nears its sales value leaves the shared cost
to the others.** It may then seem to break even, while a cheap by-product such as bone is charged
for most of the carcass. The report gives no warning, so compare the total cost with the total sales
value.

Weight that you throw away takes no added cost. So for a piece marked `discard`:
- When a step splits added cost, the piece counts only for the weight that later steps use of it.
  Say that a cure of 50.00 goes into 10 kg of ham and 10 of bone, and you then `cut 0.5 of bone:`
  for marrow. The ham carries 47.62, and the marrow 2.38.
- A part takes its share out of just the weight on hand that this step and later ones use, so the
  last part takes all the cost that remains.
- **If several steps made it, the earliest weight is used first.** The sheet can't say which lot you
  really took. So a step whose only piece is a later lot, which no step reaches, is a spoiled batch.
  To use a later lot, give it a name of its own.

This is the report on examples/pig.txt. If there had been a spoiled batch with added cost, a line
`Added cost shared by all:` would follow the additions.

```
Bought 42.500 kg for 178.50
Added 3.000 kg for 28.78

Product       kg  Price/kg  Sales value  Shared    Own    Cost  Cost/kg
bacon      4.600     16.00        73.60   28.00  12.23   40.23     8.75
chops      7.400     12.50        92.50   42.19   0.00   42.19     5.70
leg       10.200      9.50        96.90   44.20   0.00   44.20     4.33
shoulder   6.300      8.00        50.40   22.99   0.00   22.99     3.65
sausages   9.700     11.00       106.70   41.12  16.55   57.67     5.95
Total     38.200                 420.10  178.50  28.78  207.28

Weight           kg   Yield
Products     38.200   84.0%
Waste: bone   5.200   11.4%
Waste: rind   0.500    1.1%
Drip          1.300    2.9%
Unexplained   0.300    0.7%
Total        45.500  100.0%

Line  Source  Added  Pieces   Drip  Unexplained  Step
   6  42.500  0.000  41.900  0.400        0.200  cut carcass
  14   6.000  0.200   5.500  0.700        0.000  cut belly
  21   7.200  2.800   9.700  0.200        0.100  grind trim

Line     kg   Cost  Addition
  15  0.200   1.29  cure
  16  0.000  12.00  smoking
  22  1.100   2.59  rusk
  23  1.300   0.00  water
  24  0.250   3.10  seasoning
  25  0.150   9.80  casings
```

## What is proved, and what is tested
These are proved for every sheet, from its steps and prices as they were read to the figures to be
printed (`settle` in src/account.stet).

Weight:
- Products, waste, drip and unexplained weight add up to the weight that was bought and added.
- The products and the waste are exactly the pieces that the steps leave. Each is listed once, at
  its weight, and is priced or discarded as the sheet says.
- A section that was all divided or ground is not sold, discarded or used again, unless that step or
  a later one makes a new piece of that name.
- A part is never more than is on hand. What's left is exactly what was there less the part, plus
  any more that the step makes. Taking all of it leaves no rest.
- All the parts taken of a piece, plus what's left, never outweigh all that there was of it.
- Each step has the right weights for its sources, additions, pieces and drip, and what's missing is
  unexplained. The sheet's added weight, drip and unexplained weight are the sums over its steps.

Cost:
- The products' costs add up to the purchase plus all additions, to the cent. Waste has no cost.
- Each product's shared cost is less than a cent from its exact share, by the rule under **Shared**
  above. A product with no weight costs nothing, and one with a price of 0 has only its own cost.
- Every cent of added cost is either some product's own, or shared by all. It is shared by all only
  if some step makes no weight that's sold or used.
- A product's own cost is never more than the additions of the steps that its meat went through. If
  meat from one step reaches it by two routes, this limit counts that step twice.
- Without additions, no product has an own cost, and just the purchase cost is shared.

A sheet that has been read is refused if any of these holds, and is costed otherwise:
- A step is wrong: a source isn't on hand or is named twice, a part is more than is on hand, or the
  pieces and drip outweigh what it takes plus its additions. The first such step's line is given.
- A finished piece has neither a price nor `discard`.
- Nothing has any sales value.
- A figure is too large to hold. The limits are about 92 trillion for one product's sales value,
  92,000 trillion for the cost bought and added, and 9,200 trillion for the weight.

Proved of single calculations, and of the command:
- A weight or a sum of money is read exactly or refused, and is never rounded.
- The cost of a weight at a price is rounded half up to the cent, and refused only if it's too
  large.
- A part takes its share by weight of the piece's added cost, rounded half up to the cent, and the
  rest keeps what remains. For a piece marked `discard`, that's out of the weight on hand that this
  step and later ones use.
- When a step splits added cost, each of its pieces takes its share, to within a cent, by the weight
  of it that's sold or used, earliest weight first. Nothing else gains any.
- No file makes reading, costing or laying out the sheet crash, unless memory runs out.
- All that is read from the file is passed on to be costed. If a refusal comes back, the command
  prints no report and exits with 1. If a report comes back, exit code 0 means that it was all
  printed.
- Apart from a wrong command line, it exits with 2 only if opening or reading the file failed, and
  with 3 only if writing the report failed.

Where the proofs stop, so that this is only tested:
- Opening the right file and reading its lines: where a line or a comment ends, which number belongs
  to which piece or addition, what `for`, `at` and `of` mean, which spellings are one name, and
  which lines are accepted. So it is only tested that no line is lost, that a part of 0 is refused
  on its line, and that a valid *file* gets a report.
- That reading, costing and layout are joined up rightly, so that each refusal comes back to the
  command as a refusal, and each report as a report.
- That the steps' splits are put together rightly. So each product's exact own cost is only tested,
  and so is the amount of "Added cost shared by all" when there is any.
- Who gets the spare cents, and the order of the products and the waste.
- The report's text: that each figure is in its place, the table's totals, the rounded sales values,
  costs per kg or lb and yields, the table of additions, and "Prices not used". So it is only tested
  that a sheet without additions, or without parts, is laid out as it always was.
- The wording of messages, the lines given for other mistakes, the escaping of control characters,
  and that a failure to read always exits with 2, and a failure to write with 3.

The tests compare the whole report, or the message and its line, with a separate model on generated
sheets, each with and without additions and parts. Those have up to five names in several spellings,
pieces without a price, wrong steps, and sections in different orders. Other tests mix every kind of
line break, also above a byte that isn't UTF-8. They put invisible marks, and a heading with an
entry on its line, at every place in a sheet, and a `#` at every place in a line. Other badly
written lines are tested by examples and by damaging valid sheets. Scripts cost sheets of 100,000
cuts: plain, with additions and with parts.

Checked at run time: if the total sales value or a cost per kg or lb is too large for 64-bit
arithmetic, the sheet is refused with a message even though it was costed. So is a step whose drip
lines are too large to add up.
