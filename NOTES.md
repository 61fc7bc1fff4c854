# Notes

## Open questions about the spec
- **Which effect takes a changed density or piece weight?** The spec has four effects and none is
  for conversions, yet the cost moves. An ingredient is compared by weight, volume or count, the
  first of those that all of its costing passes through. So a lighter case at the same price is a
  supplier price effect, and a heavier "each" of something bought by the pound is a portion effect.
- **Is the "actual change" taken before or after rounding?** After. Each period's plate cost is
  rounded once, to the nearest cent, so the change is the difference of the two printed margins.

## Rules that must always hold
1. A dish's four effects add up to the change in its margin, to the cent.
2. Something that didn't change gets none of the blame, not even a rounding cent.
3. An effect never points the wrong way: dearer food, more waste or a bigger portion is never a gain.
4. A margin is the selling price less the true cost of the plate, with cases, ounces and cups
   converted exactly.
5. Nothing is guessed. A dish that needs a pack size, a density or a price that I haven't given is
   flagged and gets no figures, and the other dishes are still explained.
6. No dish goes missing from the report.
