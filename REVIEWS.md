# Reviews

## 2027-01-06, after parts were added (4f4f171)
**No bug found.** Tried on the built program:
- The given cases, and README.md's two reports.
- 20,000 random sheets against a new model written from the tickets, with parts, additions, pooling,
  discarded rests and ties. About 10,800 got a report, and the others were rightly refused.
- 5,000 random sheets without parts, which got the same output, message and exit code as before
  there were parts.
- 36 ways to write a part, such as 0, all, 0.001 too much, signs, units, odd spaces and a piece
  named twice. Also names that look like keywords or numbers, and the largest weights and costs.
- A sheet cut short at every character, given twice, in UTF-16 or reached through a link. A report
  fed back in, a folder as the file, and full or closed output.
- Sheets of 200,000 steps, parts or prices, none of which took over 0.6 s.

### For the owner to decide
These follow the tickets or NOTES.md, but could hurt a user.

1. **Using a little of a discarded piece moves cost off the other products of its step.** This goes
   further than the open question in NOTES.md. Buy 100 kg for 400.00, and cut 80 of steak (at 10.00)
   and 20 of shoulder. Cure the shoulder for 50.00, into 10 of ham (at 12.00) and 10 of bone
   (`discard`). The ham has all 50.00 as its own, and costs 82.18. Now add `cut 0.5 of bone:` with
   `marrow = 0.5` (at 5.00). All of the bone takes a share of the cure, though 9.5 kg is still
   thrown away. So the ham falls to 69.92, 23.75 is "shared by all", and the uncured steak rises
   from 367.82 to 378.24. Should the discarded rest's share stay with the ham?
2. **`#` straight after a number cuts the number short.** The price `leg = 2#50` is read as 2.00,
   with no warning. A weight such as `leg = 6#8`, or a skipped `#109 rib = 20`, at least shows as
   unexplained.
3. **A file cut short in its last price is costed.** If `sausages = 11.00` ends at `sausages = 1`,
   the only sign is the 1.00 in the report.
4. **A step written on one line below `prices:` is taken for a price.** With
   `grind 8 of trim: mince = 8`, nothing is ground, and all of the trim is sold as trim. The only
   warning is "Prices not used: grind 8 of trim: mince".
5. **`1.200` is 1.20,** with no warning for someone who means twelve hundred.
6. **Near misses of a part get a message that doesn't help.** `8of fat`, `8 kg of fat` and
   `8,5 of fat` are refused with "there is no piece called …". The ticket says that spacing doesn't
   matter, which could be read to allow the first.

### What's called proved
Each sentence in README.md was read against its claims. Two gaps weren't stated, and now are:
- `cost_carcass`, which joins reading, costing and layout, claims only that it doesn't crash. In a
  copy where it turned a refusal into an empty report and exit code 0, its claims and those of
  `main` were still proved.
- No claim says that a step's split of added cost is given the right pieces. Nor does one say how
  much of the sheet's added cost is shared by all, once a batch is spoiled or a costly rest is
  discarded.

## 2027-01-06, a second look (40f965b)
**No bug found.** This looked where the review above didn't. Tried on the built program:
- 29 pairs of names that are nearly the same, in accents, capitals, ligatures, widths, dashes and
  invisible marks. Tables with Japanese, Thai, Hindi, Arabic, emoji and control characters.
- 3,000 random sheets of up to 25 steps, of which 2,925 got a report and the others had no sales
  value. Each report's sales values, costs per kg, yields and cost totals were worked out again from
  its own figures. Each was then rewritten in six ways, and its products and costs stayed the same:
  sources and additions reversed, whole sources written as parts, pieces split over two lines, drip
  set to 0, sections moved, and the price list in capitals.
- Slips in editing, such as a heading commented out, a step indented inside another, a price among
  the pieces, a missing `+`, and `#` for pounds or in a name.
- Sheets that are wide rather than long: one step with 100,000 sources, parts or additions, a name
  of 2 MB or with 200,000 accents, a number of two million digits, and a mistake at the very end.
  None took over 0.5 s.
- Input from a terminal, a byte at a time, or closed. Pipes that don't block, a limit on the size of
  the output, a report appended to its own sheet, odd file names and wrong arguments.

### For the owner to decide
These are in addition to the six above. They follow the tickets or NOTES.md, but could hurt a user.
The first two buy 100 kg for 400.00.

7. **A cheap by-product can be charged for the whole carcass.** Cut 80 of meat and 20 of bone (at
   0.50). Grind the meat into 80 of pate (at 10.00), with `+ jars = 0 for 800`. The pate's own cost
   equals its sales value, so it takes no shared cost, and seems to break even at 10.00 a kg. The
   bone sells for 10.00 in all, and costs 400.00. With `bone = discard`, the pate costs 15.00 a kg.
   Should the report warn when a product's own cost reaches its sales value?
8. **Losing a step's heading can count meat twice, and hide missing weight.** Cut 60 of leg (at
   12.00) and 20 of trim (at 4.00), which leaves 20 unexplained. Follow it with `#grind trim:` and
   `mince = 20` (at 8.00). The mince joins the step above, so both trim and mince are sold, and
   nothing is unexplained. This needs the step above to be short by at least that much, or else the
   sheet is refused.
9. **Indentation can suggest the wrong step.** Under `cut carcass:`, indent a `cut loin:` with its
   chops deeper still, and then go back out a level for `shank = 10`. The shank is taken to come
   from the loin. If it fits there is no warning, and missing weight shows on the wrong step.
10. **One character in an older encoding refuses the sheet, with no line.** A `£` saved as
    Windows-1252, even in a comment, gets only "the file isn't UTF-8 text".

## What the owner decided
Questions 1, 2, 4, 6 and 10 were faults, and are fixed. Questions 3, 5, 7, 8 and 9 stay as they are,
and README.md warns of 7.
