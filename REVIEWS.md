# Reviews

## 2027-01-06, after parts were added (4f4f171)
**No bug found.** Tried on the built program:
- The given cases, and README.md's two reports.
- 20,000 random sheets against a new model written from the tickets, with parts, additions, pooling,
  discarded rests and ties. About 10,800 got a report, and the others were rightly refused.
- 5,000 random sheets without parts, which got the same output, message and exit code as before
  there were parts.
- 36 ways to write a part, such as 0, all, 0.001 too much, signs, units, odd spaces and a piece
  named twice. Also names that look like keywords or numbers, and the largest weights and costs.
- A sheet cut short at every character, given twice, in UTF-16 or reached through a link. A report
  fed back in, a folder as the file, and full or closed output.
- Sheets of 200,000 steps, parts or prices, none of which took over 0.6 s.

### For the owner to decide
These follow the tickets or NOTES.md, but could hurt a user.

1. **Using a little of a discarded piece moves cost off the other products of its step.** This goes
   further than the open question in NOTES.md. Buy 100 kg for 400.00, and cut 80 of steak (at 10.00)
   and 20 of shoulder. Cure the shoulder for 50.00, into 10 of ham (at 12.00) and 10 of bone
   (`discard`). The ham has all 50.00 as its own, and costs 82.18. Now add `cut 0.5 of bone:` with
   `marrow = 0.5` (at 5.00). All of the bone takes a share of the cure, though 9.5 kg is still
   thrown away. So the ham falls to 69.92, 23.75 is "shared by all", and the uncured steak rises
   from 367.82 to 378.24. Should the discarded rest's share stay with the ham?
2. **`#` straight after a number cuts the number short.** The price `leg = 2#50` is read as 2.00,
   with no warning. A weight such as `leg = 6#8`, or a skipped `#109 rib = 20`, at least shows as
   unexplained.
3. **A file cut short in its last price is costed.** If `sausages = 11.00` ends at `sausages = 1`,
   the only sign is the 1.00 in the report.
4. **A step written on one line below `prices:` is taken for a price.** With
   `grind 8 of trim: mince = 8`, nothing is ground, and all of the trim is sold as trim. The only
   warning is "Prices not used: grind 8 of trim: mince".
5. **`1.200` is 1.20,** with no warning for someone who means twelve hundred.
6. **Near misses of a part get a message that doesn't help.** `8of fat`, `8 kg of fat` and
   `8,5 of fat` are refused with "there is no piece called …". The ticket says that spacing doesn't
   matter, which could be read to allow the first.

### What's called proved
Each sentence in README.md was read against its claims. Two gaps weren't stated, and now are:
- `cost_carcass`, which joins reading, costing and layout, claims only that it doesn't crash. In a
  copy where it turned a refusal into an empty report and exit code 0, its claims and those of
  `main` were still proved.
- No claim says that a step's split of added cost is given the right pieces. Nor does one say how
  much of the sheet's added cost is shared by all, once a batch is spoiled or a costly rest is
  discarded.
