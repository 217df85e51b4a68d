# Carcass Yield Coster

This is a terminal command for a butcher who buys a whole carcass and wants to know what each cut
cost. You write a sheet that says what you paid, how you cut the carcass up and what each piece
sells for. The command spreads the cost across the products by sales value, which is weight times
selling price, and shows where all of the weight went.

## Costing a carcass
Build the command, and give it a sheet. Run these from the project's folder:

    stet build
    tmp/main examples/lamb.txt

This is that sheet, which you can copy to start your own:

```
# One lamb. Weights are in the purchase's unit, and prices are for one of that unit.
purchase:
  unit = kg
  weight = 22.4
  cost = 190.40

cut carcass:
  shoulder = 7.6
  middle = 7.1
  leg = 7.3
  drip = 0.25

cut shoulder:
  rolled shoulder = 4.7
  trim = 1.2
  bone = 1.65
  drip = 0.05

cut middle:
  rack = 1.9
  loin chops = 2.6
  trim = 1.4
  fat = 0.7
  gristle = 0.35

grind trim + fat:
  ground lamb = 3.2
  drip = 0.1

prices:
  rack = 38.00
  loin chops = 27.50
  leg = 16.00
  shoulder = 13.00  # Not used this time, since the shoulder was divided.
  rolled shoulder = 19.00
  ground lamb = 14.00
  bone = 2.00
  gristle = discard
```

The command prints this report:

```
Bought 22.400 kg for 190.40

Product              kg  Price/kg  Sales value    Cost  Cost/kg
rack              1.900     38.00        72.20   34.55    18.18
loin chops        2.600     27.50        71.50   34.21    13.16
leg               7.300     16.00       116.80   55.89     7.66
rolled shoulder   4.700     19.00        89.30   42.73     9.09
ground lamb       3.200     14.00        44.80   21.44     6.70
bone              1.650      2.00         3.30    1.58     0.96
Total            21.350                 397.90  190.40

Weight              kg   Yield
Products        21.350   95.3%
Waste: gristle   0.350    1.6%
Drip             0.400    1.8%
Unexplained      0.300    1.3%
Total           22.400  100.0%

Line  Source  Pieces   Drip  Unexplained  Step
   7  22.400  22.000  0.250        0.150  cut carcass
  13   7.600   7.550  0.050        0.000  cut shoulder
  19   7.100   6.950  0.000        0.150  cut middle
  26   3.300   3.200  0.100        0.000  grind trim + fat

Prices not used: shoulder
```

The first table gives each product's cost, and the second says where the weight went. The third
shows the steps, so you can see that 0.150 kg went missing on line 7, and as much again on line 19.

Each cost is rounded down to the cent. The spare cents go to the products that lost most by that,
and in a tie to the first in the price list. Sales values, costs per kg or lb and yields are rounded
half up, only for display, so the yields may not add up to exactly 100.0%.

## Writing a sheet
- `purchase:` gives the `unit` (`kg` or `lb`), the `weight` and the `cost`. What you bought is
  called `carcass`.
- `cut NAME:` and `grind NAME + NAME:` are steps, which are taken from top to bottom. A step uses up
  its sources, and lists the pieces that came from them. `drip` is the weight lost as moisture.
- Pieces with the same name are pooled, as the two lots of `trim` are above. To cut two loins in
  separate steps, give them different names, or take part of the pool.
- `prices:` gives each finished piece a price per kg or lb, or `discard` if it is waste. You can
  keep one list for every carcass, since the report just names the prices that it didn't use.
- Weights have up to three decimals and money up to two, with no sign, currency symbol or commas.
  Extra zeros after the point are allowed, so `1.200` is 1.20 and never twelve hundred.
- A heading needs a line of its own. A line that begins with the word `cut`, `grind`, `purchase` or
  `prices`, and has a `:` before its `=`, is a mistake. `mince 80:20` and `cut ham` are just names.
- `#` starts a comment. If a line's first `#` has a digit directly on each side, as in `leg = 2#50`,
  that's a mistake.
- Capitals and indentation don't matter. Save the sheet as UTF-8, or it's refused with the line of
  the first byte that isn't valid, even if that's in a comment.

### Taking part of a piece
A source that begins with a number and the word `of` is a part. This step uses all of the trim, but
only 8 kg or lb of the fat:

```
grind trim + 8 of fat:
  ground beef = 47.5
  drip = 0.2
```

- Write the weight with no unit, and a space before `of`. `8 kg of fat` and `8of fat` are taken for
  names, as `eye of round` and `109 rib` are.
- A part can't be 0, or more than is on hand. A step names each piece only once, whole or in part.
- The rest stays on hand under its name, and pools with any more of it. If no later step uses it,
  it's sold or discarded as the price list says. If nothing is left, it needs no price.

### Adding rusk, cure or labour
A line that begins with `+`, anywhere in a step, is an addition. This batch is from
examples/pig.txt:

```
grind trim:
  + rusk = 1.1 at 2.35
  + water = 1.3 for 0
  + seasoning = 0.25 for 3.10
  + casings = 0.15 for 9.80
  sausages = 9.7
  drip = 0.2
```

Write a weight, and then `for` its whole cost or `at` its price per kg or lb, which gives a cost
rounded half up to the cent. Either number may be 0, as for labour or water. The name is only a
label, so it may repeat, needs no price, can't be a source and never pools with a piece.

The report then lists the additions, and divides each product's cost in two. The one from
`tmp/main examples/pig.txt` begins like this:

```
Bought 42.500 kg for 178.50
Added 3.000 kg for 28.78

Product       kg  Price/kg  Sales value  Shared    Own    Cost  Cost/kg
bacon      4.600     16.00        73.60   28.00  12.23   40.23     8.75
chops      7.400     12.50        92.50   42.19   0.00   42.19     5.70
leg       10.200      9.50        96.90   44.20   0.00   44.20     4.33
shoulder   6.300      8.00        50.40   22.99   0.00   22.99     3.65
sausages   9.700     11.00       106.70   41.12  16.55   57.67     5.95
Total     38.200                 420.10  178.50  28.78  207.28
```

- **Own cost** follows the meat. A step splits its additions' cost, and any added cost that its
  sources carry, among its pieces by weight. Spare cents go to the pieces that lost most by rounding
  down, and in a tie to the first in the step. Drip, unexplained weight and waste take none. A part
  takes its share by weight of a piece's added cost, rounded half up, and the rest keeps what
  remains.
- **Shared cost** is the purchase cost, plus the added cost that went into any spoiled batch, which
  is a step that makes no weight that's sold or used. The report shows that added cost on a line
  of its own. Products share the total by sales value less own cost, or 0 where that's negative. If
  that gives 0 for every product, they share it by plain sales value.

To hold meat back from a batch, take just the part that goes into it, as in `grind 5.2 of trim:`.
If you list it beside the sausages instead, it takes some of the batch's cost.

A piece marked `discard` counts only for the weight that later steps use of it. Say that a cure of
50.00 goes into 10 kg of ham and 10 of bone, and you then `cut 0.5 of bone:` for marrow. The ham
carries 47.62, and the marrow 2.38. Likewise a part of such a piece takes its share out of just the
weight on hand that this step and later ones use, so the last part takes all the cost that remains.

## Two limits to know
**If several steps made a piece marked `discard`, the earliest weight is used first.** The sheet
can't say which lot you really took. So a step whose only piece is a later lot, which no step
reaches, is a spoiled batch. To use a later lot, give it a name of its own.

**On a sheet that loses money, a product whose own cost nears its sales value leaves the shared cost
to the others.** It may then seem to break even, while a cheap by-product such as bone is charged
for most of the carcass. The report gives no warning, so compare the total cost with the total sales
value.

## When there is no report
A sheet with a mistake gets a message instead. Apart from a badly written line, it's refused when:
- A step is wrong. That is, a source isn't on hand or is named twice, a part is more than is on
  hand, or the pieces and drip outweigh what the step takes and adds.
- A finished piece has neither a price nor `discard`.
- Nothing has any sales value.
- A figure is too large to hold, such as a sales value over about 92 trillion.

The exit code is 0 for a report, even one with unexplained weight. It is 1 for a mistake in the
sheet, 2 for a wrong argument or a file that can't be read, and 3 if the report couldn't be written.
A closed pipe ends the command quietly with 141. Give `-` as the file to read standard input.

## What is proved, and what is only tested
These are proved for every sheet, from its steps and prices as they were read to the figures to be
printed. They are claims of `settle`, in src/account.stet.
- Products, waste, drip and unexplained weight add up to the weight that was bought and added.
- The products and the waste are exactly what the steps leave, each listed once. No step takes more
  than is on hand, and what it takes is gone.
- The products' costs add up to the purchase plus all additions, to the cent. Waste has no cost.
- Each product's shared cost is less than a cent from its exact share.
- A product's own cost is never more than the additions of the steps that its meat went through,
  counting a step once for each route. Added cost is shared by all only if a batch was spoiled.
- A sheet is costed unless one of the four reasons above holds, and the first wrong step is the one
  whose line is given.

It is also proved that a number is read exactly or refused, and that no file makes reading, costing
or laying out the sheet crash, unless memory runs out.

The tests try examples, and compare whole reports with a separate model. No proof covers these jobs:
- Reading the file's lines is only tested, including which number belongs to which piece, and which
  spellings are one name. So is joining up the reading, the costing and the printing.
- Each product's exact own cost, the amount that's shared by all and who gets the spare cents are
  only tested. A single step's split of added cost is proved to within a cent.
- The report's text, order, totals and rounded figures are only tested, and so are the messages. A
  total or a cost per kg or lb that's too large to show is caught by a check on every run.

To check all of this, run `stet prove --thorough` and then `stet test --thorough --scripts`.
