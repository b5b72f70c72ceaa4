# Notes

## Open questions about the spec
- **How far is "far from the fit"?** SPEC.md gives no number. It's over 50 µm, and `--tolerance`
  changes that.
- **What does a plate turn about?** The shift depends on that point. It's the center of the box
  around the layout's marks, the same for every plate, and the report prints it.
- **What's a size change in microns?** It's printed in microns per meter.
- **Which positions does the three-mark rule mean?** Both. Marks that are on one line in the layout
  are refused, even though the scan's noise moves them a little off it.
- **What if a far mark can't be dropped,** as on a plate with just three? The plate is fitted to all
  of its marks, the far ones are flagged, and the report says not to trust the corrections.

## Rules that must always hold
1. A plate gets corrections only if it has three marks at distinct positions that aren't on one
   line. Otherwise I'm told why it's unsolvable.
2. A scanned mark is compared with the one reference mark that has its label, or with none.
3. The corrections undo the least-squares fit of the marks that were kept. They never push a plate
   further out.
4. A smudged cross doesn't skew the answer without my being told: a mark that's far from the fit is
   dropped or flagged.
5. No mark is left out silently. A dropped mark is listed and really is far from the fit, and the
   marks that remain still meet the three-mark rule.
6. Corrections are rounded to whole microns, and a tie goes to the even one.
