# Notes

## Open questions about the spec
None.

## Rules that must always hold
1. Every bit of weight that I bought or added shows up exactly once: as a product, as waste, as drip
   or as unexplained.
2. Once I have divided a section or ground trim, only what came from it counts. I can't sell it or
   use it again. If I took a part, that goes for just the part.
3. Pieces that together outweigh their sources plus additions are rejected.
4. Weight that is missing beyond the drip I recorded shows as unexplained.
5. The products' costs add up to the purchase plus all additions, to the cent, and waste carries
   none.
6. Each product's part of the shared cost is in proportion to its weight times its price, less its
   own cost, to within a cent. Where that's negative it counts as 0, and if it's 0 for every
   product, own costs aren't taken off.
7. A file with a mistake gets a message and no report. No number of mine is rounded as it's read.
8. A product's own cost comes only from steps that its meat went through.
9. A sheet without additions gets exactly the report that it got before there were additions.
10. I can never take more of a piece than is on hand, and what's left is exactly what was there less
    what I took.
11. A sheet that takes no part gets exactly the report that it got before there were parts.
12. Weight that I throw away takes no added cost, and added cost is shared by all only for a spoiled
    batch.

## Other rules
- A step is rejected if its pieces fit its sources plus additions, but not once the recorded drip is
  added. There is no allowance for a scale's error.
- The prices are a standing list. The price of a section that was divided is not used, and the
  report says so.
- A finished piece with no price is rejected unless it is marked `discard`.
- A sheet on which nothing has any sales value is rejected, even if products have their own costs.
- Money may have zeros after its second decimal, so `cost = 1.200` is 1.20.
- `#` starts a comment even straight after a number, or before one, unless it's both. So `leg = 6#`
  and `leg = 6 #8` are read as 6, and `#109 rib = 4` is skipped, but `leg = 6#8` is a mistake.
- A digit is 0 to 9, in every rule.
- An addition is `+ NAME = WEIGHT for COST` or `+ NAME = WEIGHT at PRICE`, anywhere in a step. `for`
  and `at` need a space on each side. The cost at a price is rounded half up to the cent.
- An addition's name is only a label, even if it is `drip` or a piece's name. It is shown as typed,
  with one space between words, and doesn't count as a piece's first spelling.
- An addition's name can't contain `+`, so `+ salt + pepper = 0.1 for 2` is a mistake on its line.
- A source that begins with a number and the word `of` is a part: `WEIGHT of NAME`. A number here is
  digits with at most one point, and `of` needs a space before it and before the name. So `8of fat`
  and `1/2 of loin` are names, while `8 of` and `1.0005 of fat` are mistakes.
- If there is no piece called by a source's name, and that name has a digit somewhere before an `of`
  and a space, the message says how to write a part. `8 of fta` is a part already, so it doesn't.
- A piece may be called `2 of hearts`, but a step can only use it by weight: `3 of 2 of hearts`.
- A part of 0, or of more than is on hand, is a mistake on the step's line. A step names each piece
  only once, whole or in part, and takes its parts before its own pieces are on hand.
- The rest of a piece stays on hand, and pools with any more of it. If a part is all that there is,
  the piece is used up. A rest that lacks a price is reported on the last step that listed it.
- A part takes its share by weight of the piece's added cost, rounded half up to the cent, and the
  rest keeps what remains. If the piece is marked `discard`, the share is out of just the weight on
  hand that this step and later ones use.
- A step splits its additions' cost, and the added cost that its sources carry, among its pieces by
  weight. Spare cents go to those that lost most, and in a tie to the first listed in the step. A
  name listed twice is one piece, at its first place. Drip, unexplained weight and waste take none.
- When a step splits added cost, a piece marked `discard` counts only for the weight that later
  steps use of it. If several steps made it, the earliest weight is used first. What's left is
  waste.
- The shared cost is the purchase cost, plus the added cost of any spoiled batch, which is a step
  that makes no weight that's sold or used. That includes the added cost that its sources carry.
- Any addition, even `0 for 0`, gives the report its lines and columns for additions.
- A sheet is refused if the weight or the cost of the purchase plus its additions is too large to
  hold.
- Only the first mistake found is reported, with its line if it has one.
- A line, and so a comment, ends with LF, CR LF, CR or any other of Unicode's line breaks, in any
  mix. Each counts as one line in line numbers.
- Byte order marks, zero-width spaces, word joiners and the invisible direction marks (U+200E,
  U+200F and U+061C) are ignored anywhere in the sheet.
- The purchase must weigh more than 0. A piece, a price and the purchase cost may be 0. A product
  that weighs 0 shows "-" as its cost by weight.
- The purchase and the prices may come anywhere in the sheet. There is one purchase, and there may
  be several `prices:` sections, but a name is listed only once.
- `cut` and `grind` do the same thing, and either may name one source or several. Pieces are checked
  against the total of the sources and additions, so one piece may outweigh one of the sources.
- Several `drip` lines in one step add up. A step with no pieces loses its sources and additions as
  unexplained, apart from its drip.
- A name can't contain `+`, `=` or `#`. Names that differ only in case or spacing are the same, and
  are shown as first spelled. The purchase is always `carcass`.
- In the rule that a heading needs a line of its own, a word ends at a space or a `:`. So
  `cutlet 80:20` and `cut-offs: lean` are names, while `cut ham 80:20 = 4` is a mistake.
- In a step, `drip` is always moisture and never a piece. A price for it is shown as not used.
- Capitals follow Unicode's default rules, so the Turkish `KIYMA` and `kıyma` are different names.
  A soft hyphen or a zero-width joiner or non-joiner is part of a name, even where it can't be seen.
- Products and waste are shown in the order of the price list.
- The total sales value is the sum of the rounded values above it.
- Control characters in names are replaced or escaped when they are printed.
