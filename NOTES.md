# Notes

## Rules that must always hold
1. Every bit of weight that I bought or added shows up exactly once: as a product, as waste, as drip
   or, if it's missing beyond the drip that I recorded, as unexplained.
2. Once I have cut or ground a piece, or a part of it, only what came from that counts. I can never
   take more than is on hand, and what's left is exactly what was there less what I took.
3. Pieces and drip that together outweigh their sources plus additions are rejected. There is no
   allowance for a scale's error.
4. The products' costs add up to the purchase plus all additions, to the cent, and waste carries
   none.
5. Each product's share of the shared cost is in proportion to its weight times its price, less its
   own cost, to within a cent. Where that's negative it counts as 0, and if it's 0 for every
   product, own costs aren't taken off.
6. Added cost follows only the weight that's sold or used. A product's own cost comes only from
   steps that its meat went through, and added cost is shared by all only for a spoiled batch.
7. A file with a mistake gets a message and no report. No number of mine is rounded as it's read.

## Other rules
These are the rules that neither SPEC.md nor README.md gives.

### Lines
- A line, and so a comment, ends with any of Unicode's line breaks, such as LF, CR LF or CR, in any
  mix. Each counts as one line in line numbers.
- Byte order marks, zero-width spaces, word joiners and the invisible direction marks (U+200E,
  U+200F and U+061C) are ignored anywhere in the sheet.
- A digit is 0 to 9, in every rule.
- In the rule that a heading needs a line of its own, a word ends at a space or a `:`. So
  `cutlet 80:20` and `cut-offs: lean` are names, while `cut ham 80:20 = 4` is a mistake.

### Names
- The name of a piece or an addition can't contain `+`, `=` or `#`.
- Names that differ only in case or spacing are the same, and are shown as first spelled, except
  that the purchase is always `carcass`.
- Capitals follow Unicode's default rules, so the Turkish `KIYMA` and `kıyma` are different names.
  A soft hyphen or a zero-width joiner or non-joiner is part of a name, even where it can't be seen.
- In a step, `drip` is always moisture and never a piece. A price for it is shown as not used.
- An addition's name is only a label even if it is `drip` or a piece's name. It is shown as typed,
  with one space between words, and doesn't count as a piece's first spelling.

### The purchase, the steps and the prices
- The purchase and the prices may come anywhere in the sheet. There is one purchase, and there may
  be several `prices:` sections, but a name is listed only once.
- The purchase must weigh more than 0. A piece, a price and the purchase cost may be 0.
- `cut` and `grind` do the same thing, and either may name one source or several. Pieces are checked
  against the total, so one piece may outweigh one of the sources.
- Several `drip` lines in one step add up. A step may have no pieces.
- A name that's listed twice in a step is one piece, which keeps its first place in a tie.
- An addition's `for` or `at` needs a space on each side.

### Parts
- A part's number is digits with at most one point, and `of` needs a space after it too. So
  `1/2 of loin` is a name, while `8 of` and `1.0005 of fat` are mistakes.
- A piece may be called `2 of hearts`, but a step can only use it by weight: `3 of 2 of hearts`.
- A step takes its parts before its own pieces are on hand.

### Messages and the report
- Only the first mistake found is reported, with its line if it has one. A wrong part is reported on
  its step's line, and a piece or a rest that lacks a price on the last step that listed it.
- The message for an unknown source says how to write a part only if the name has a digit somewhere
  before an `of` and a space. `8 of fta` is a part already, so it gets no such help.
- The report has its lines and columns for additions just when the sheet has an addition, even one
  of `0 for 0`.
- Products and waste are shown in the order of the price list.
- A product that weighs 0 shows "-" as its cost by weight.
- The total sales value is the sum of the rounded values above it.
- Control characters in names are replaced or escaped when they are printed.
