# Notes

## Rules that must always hold
1. A plate gets corrections only if it has three marks at distinct positions that aren't on one
   line. Otherwise I'm told why it's unsolvable.
2. After the header, every line that isn't an empty row is read as one mark, or the file is refused.
3. A scanned mark is compared with the one reference mark that has its label, or with none.
4. The corrections undo the least-squares fit of the marks that were kept. With a key plate, they
   bring that fit onto the key's instead. They're rounded to whole microns, and a tie goes to the
   even one.
5. No mark is left out silently, and no far mark skews the answer silently, even with `--brief`. A far
   mark is dropped and listed, or it's flagged with a warning. A dropped mark really is far from the
   fit, and the marks that remain still meet the three-mark rule.
6. A plate gets a warning just when one of the reasons in README.md is true of it, and the warning
   names the first that is. So corrections that come without one are within a press's limits as
   they're printed, and rest on marks that span at least half of the layout's width and height. With a
   key, the key's marks span that much too.
7. A plate is called in register just when neither it nor the key has a warning, and `apart` is within
   the register limit. If it shares paired labels with the key, it gets a verdict only if over half of
   those were kept on both.
8. On a plate with up to 12 paired marks, renaming the labels in both files never changes
   corrections that come without a warning. With a key, that holds if the key has up to 12 too.
9. With a key, moving and turning the whole scan exactly, by any amount, never changes the report,
   where no plate has over 12 paired marks.
10. `--brief` changes only the sections of plates that are in register, and never the exit code of a
    run with a key.

## Other rules
### Input
- A coordinate has at most six decimals and is within a kilometer of 0, so that it's held exactly.
  Any other is refused, not rounded.
- A label that's repeated in the layout or on one plate is refused, as is a blank name, a file with
  no marks, a needed column that's there twice, or a row that's longer or shorter than the header. A
  layout mark that a plate doesn't have is no error.
- A line break in a cell is an LF or a CR, and it's refused even in a row that's otherwise empty. A row
  that isn't valid CSV, as when its quote is never closed, is refused for that instead.
- Labels and plate names are matched by their exact spelling, apart from spaces around them. Column
  names ignore case and order. Other columns and empty rows are skipped.

### Which marks are kept
- If no set of marks agrees, or the best one breaks the three-mark rule, the plate is fitted to all of
  its marks, and the far ones are flagged.
- The labels decide between two sets that are as large and fit just as well.
- On a plate with over 12 paired marks, the best set that's found is kept. That search starts from
  every three marks of a plate with up to 20, and from a fixed sample of a larger plate's.
- A rival's sum of squared distances is compared with the kept set's exactly. A rival counts even if
  it's on one line.

### The report
- Plates are reported in the order that they first appear, and far marks from the farthest. Marks that
  are equally far, and ignored ones, go by label.
- A mark's distance from the fit is rounded with ties to even, as the corrections are.
- With a key, a plate's corrections come from the two exact fits, and are rounded once. So they can
  differ from what I'd get by subtracting the key's numbers in a report without a key.
- `left` is exact before it's rounded if the turn is 0.00°. No fraction holds any other turn, so `left`
  then uses one that's within 0.000000000000001° of what's printed.
