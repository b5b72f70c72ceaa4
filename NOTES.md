# Notes

## Rules that must always hold
1. A plate gets corrections only if it has three marks at distinct positions that aren't on one
   line. Otherwise I'm told why it's unsolvable.
2. A scanned mark is compared with the one reference mark that has its label, or with none.
3. The corrections undo the least-squares fit of the marks that were kept. With a key plate, they
   bring that fit onto the key's instead, but for their rounding.
4. A mark that's far from the fit never skews the answer without my being told: it's dropped, or
   it's flagged with a warning.
5. No mark is left out silently. A dropped mark is listed and really is far from the fit, and the
   marks that remain still meet the three-mark rule. With `--brief`, dropped and ignored marks are
   listed under the short line.
6. Corrections are rounded to whole microns, and a tie goes to the even one.
7. On a plate with up to 12 paired marks, renaming the labels in both files never changes
   corrections that come without a warning. With a key, that holds if the key has up to 12 too.
8. Corrections that come without a warning are at most 10000 µm in each shift, 1.00° in turn and
   10000 µm/m in size, in either direction, as they're printed.
9. A plate gets a warning just when one of the reasons in README.md is true of it, and the warning
   names the first that is.
10. With a key, moving and turning the whole scan exactly, by any amount, never changes the report,
    where no plate has over 12 paired marks.
11. A plate is called in register just when neither it nor the key has a warning, and `apart` is
    within the register limit.
12. A plate that isn't in register is reported just the same with `--brief` as without it.
13. `--brief` never changes the exit code of a run with a key.
14. After the header, every line that isn't an empty row is read as one mark, or the file is refused.
15. Corrections that come without a warning rest on marks that span at least half of the layout's
    width and height. With a key, so do the key's.
16. A plate that shares paired labels with the key gets a verdict only if over half of those were
    kept on both.

## Other rules
- A mark is far if it's over 50 µm from the fit, and `--tolerance` changes that.
- A plate is turned and resized about the center of the box around the layout's marks. That point is
  the same for every plate, and the report prints it.
- A size change is printed in microns per meter.
- A turn is printed in hundredths of a degree, though that can leave a mark that's 500 mm from the
  pivot 44 µm out.
- The three-mark rule applies to both the layout's positions and the scan's. So marks that are on one
  line in the layout are refused, even though the scan's noise moves them a little off it.
- If a far mark can't be dropped, as on a plate with just three or when the rest are on one line, the
  plate is fitted to all of its marks. The far ones are flagged, and the plate gets a warning.
- A set of three or more marks agrees if it's just the marks that are near its own fit. The largest
  such set is kept, and of two as large, the one that fits better. So nothing is dropped if every mark
  is near the fit of them all. If that best set breaks the three-mark rule, nothing is dropped, and
  the far marks are flagged.
- Every set is tried on a plate with up to 12 marks. On a larger one, the best set that's found is
  kept. That search starts from every three marks of a plate with up to 20, and from a fixed sample
  of a larger plate's. It doesn't look for rivals.
- The order of the rows never changes a plate's answer. The labels decide between two sets that are as
  large and fit just as well.
- A rival's sum of squared distances is compared with the kept set's exactly, so just four times as
  much gets the warning. A rival counts even if it's on one line.
- A mark's exact distance is rounded to whole microns, with ties to even. That's the number that's
  printed, and that's compared with the tolerance.
- A plate whose best fit would shrink it to a point, as a mirrored square's does, is unsolvable.
- A coordinate has at most six decimals and is within a kilometer of 0, so that it's held exactly.
  Any other is refused, not rounded.
- A label that's repeated in the layout or on one plate is refused, as is a blank name, a file with
  no marks, a needed column that's there twice, or a row that's longer or shorter than the header. A
  layout mark that a plate doesn't have is no error.
- A line break in a cell is an LF or a CR, and it's refused even in a row that's otherwise empty. A row
  that isn't valid CSV, as when its quote is never closed, is refused for that instead.
- Labels and plate names are matched by their exact spelling, apart from spaces around them. Column
  names ignore case and order. Other columns and empty rows are skipped.
- Plates are reported in the order that they first appear, and far marks from the farthest. Marks that
  are equally far, and ignored ones, go by label.
- With a key, a plate's corrections come from the two exact fits, and are rounded once. So they can
  differ from what I'd get by subtracting the key's numbers in a report without a key.
- With a key, a mark's distance is still from its own plate's fit, as measured on the scan.
- `apart` and `left` use the box around all of the layout's marks, even those that no plate has. They
  are rounded to whole microns, with ties to even, and those numbers are compared with the limit.
- `apart` is exact before it's rounded, and so is `left` if the turn is 0.00°. No fraction holds any
  other turn, so `left` then uses one that's within 0.000000000000001° of what's printed.
- If the key has no fit, no plate has an answer that a mark could skew. So only ignored marks are
  listed, as for any unsolvable plate.
