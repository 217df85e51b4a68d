# Notes

## Open questions about the spec
- **What if the pieces fit their source, but not once the recorded drip is added?** The spec only
  rejects pieces that outweigh their source. We reject this too, since some weight would otherwise
  be counted both as a piece and as drip. There is no allowance for a scale's error.
- **What if a section has a selling price, but was divided?** We take the prices to be a standing
  list. The price is not used, and the report says so.
- **What if a finished piece has no price?** It is rejected unless it is marked as discarded. Taking
  it for waste would let a typing slip move its cost onto the other products.
- **What if nothing has any sales value?** It is rejected, since waste may carry none of the cost.
- **Should money with three decimals be refused, even if the last is 0?** We accept it, so someone
  who writes `cost = 1.200` for twelve hundred gets a report on 1.20. Refusing it would catch that,
  but would also refuse a price list exported as `12.500`.
- **Should `#` start a comment even straight after a number, or before one?** It does, so
  `leg = 6#8` (for 6 lb 8 oz) is read as 6, and `#109 rib = 4` is skipped. The weight shows as
  unexplained. The alternative is to require a space on both sides of a comment's `#`.

## Rules that must always hold
1. Every bit of the weight I bought shows up exactly once: as a product, as waste, as drip or as
   unexplained.
2. Once I have divided a section or ground trim, only what came from it counts. I can't sell it or
   use it again.
3. Pieces that together outweigh their source are rejected.
4. Weight that is missing beyond the drip I recorded shows as unexplained.
5. The products' costs add up to what I paid, to the cent, and waste carries none.
6. Each product's cost is in proportion to its weight times its price, to within a cent.
7. A file with a mistake gets a message and no report. No number of mine is rounded as it's read.

## Other rules
- Only the first mistake found is reported, with its line if it has one.
- A line, and so a comment, ends with LF, CR LF, CR or any other of Unicode's line breaks, in any
  mix. Each counts as one line in line numbers.
- Byte order marks, zero-width spaces, word joiners and the invisible direction marks (U+200E,
  U+200F and U+061C) are ignored anywhere in the sheet.
- The purchase must weigh more than 0. A piece, a price and the purchase cost may be 0. A product
  that weighs 0 shows "-" as its cost by weight.
- The purchase and the prices may come anywhere in the sheet. There is one purchase, and there may
  be several `prices:` sections, but a name is listed only once.
- `cut` and `grind` do the same thing, and either may name one source or several. Pieces are checked
  against the sources' total, so one piece may outweigh one of several sources.
- Several `drip` lines in one step add up. A step with no pieces loses its source as unexplained,
  apart from its drip.
- A name can't contain `+`, `=` or `#`. Names that differ only in case or spacing are the same, and
  are shown as first spelled. The purchase is always `carcass`.
- In a step, `drip` is always moisture and never a piece. A price for it is shown as not used.
- Capitals follow Unicode's default rules, so the Turkish `KIYMA` and `kıyma` are different names.
  A soft hyphen or a zero-width joiner or non-joiner is part of a name, even where it can't be seen.
- Products and waste are shown in the order of the price list.
- The total sales value is the sum of the rounded values above it.
- Control characters in names are replaced or escaped when they are printed.
