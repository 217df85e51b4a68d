# Notes

## Open questions about the spec
- **What if the pieces fit their source, but not once the recorded drip is added?** The spec only
  rejects pieces that outweigh their source. We reject this too, since some weight would otherwise
  be counted both as a piece and as drip. There is no allowance for a scale's error.
- **What if a section has a selling price, but was divided?** We take the prices to be a standing
  list. The price is not used, and the report says so.
- **What if a finished piece has no price?** It is rejected unless it is marked as discarded. Taking
  it for waste would let a typing slip move its cost onto the other products.
- **What if nothing has any sales value?** It is rejected, since waste may carry none of the cost.

## Rules that must always hold
1. Every bit of the weight I bought shows up exactly once: as a product, as waste, as drip or as
   unexplained.
2. Once I have divided a section or ground trim, only what came from it counts. I can't sell it or
   use it again.
3. Pieces that together outweigh their source are rejected.
4. Weight that is missing beyond the drip I recorded shows as unexplained.
5. The products' costs add up to what I paid, to the cent, and waste carries none.
6. Each product's cost is in proportion to its weight times its price, to within a cent.
7. A file with a mistake gets a message and no report. No number of mine is rounded as it's read.
