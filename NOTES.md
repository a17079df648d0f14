# Notes

## Open questions
- **Who declares a feature's delay?** The spec could mean the engineer or the catalog. Both do here:
  the engineer gives a delay with each feature, and it can't be less than the catalog's.
- **What does a window give?** The spec names no sums or averages, so the preview shows the newest
  value that's stamped inside the window.
- **Does a flagged feature stay in the spec?** No. It's flagged as a leak and refused, since a window
  that ends after the label time also ends after the label time minus its delay.

## Rules that must always hold
1. My spec never has a feature whose window ends later than the label time minus its delay.
2. Any window that ends after the label time is flagged, whether I typed it, edited it or opened it.
3. A preview never shows me a value that's stamped after its row's label time.
4. Completion only offers me features whose entity is my spec's key.
5. A spec that I save reads back as the same spec.
6. A refused command, a refused edit or a failed save never costs me work.
