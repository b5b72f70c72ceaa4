# platereg

Works out how to bring each printing plate into register. It fits the plate's scanned registration
marks to the layout by least squares, drops smudged marks, and prints the shift, turn and size change
that undo the error.

    stet release -o out/platereg
    out/platereg examples/marks.csv examples/layout.csv

```
Shift each plate, then turn and resize it about x 350 mm, y 250 mm.
A positive turn goes from +x toward +y.

cyan: fitted to 5 of 5 marks
  shift x  -74 µm
  shift y  +11 µm
  turn     -0.03°
  size     -99 µm/m

magenta: fitted to 4 of 5 marks
  shift x  +50 µm
  shift y  -79 µm
  turn     0.00°
  size     +4 µm/m
  dropped  TR, 417 µm from the fit

yellow: unsolvable: its marks all lie on one line in the layout
```

## Input
Both files are UTF-8 CSV with a header row, and positions are in millimeters, on the same axes. The
mark list has the columns `plate,label,x,y`, and the layout has `label,x,y`.

## Reading the report
- The numbers are **corrections**: a plate that landed 50 µm too far along x gets `-50 µm`. Size is in
  microns per meter, so `-100 µm/m` means shrinking it by 0.01%. A positive turn is counterclockwise
  if y points up, and clockwise if it points down.
- A mark is far if it's over 50 µm from the fit. `--tolerance 30` makes that 30 µm.
- `dropped` is a far mark that was left out of the fit. `flagged` is one that had to stay in.
  `ignored` is one whose label isn't in the layout.
- A plate gets a `WARNING` if it has a flagged mark, or if half or more of its paired marks were
  dropped.
- Spread five or more marks over the sheet if you can. With few marks, or one that's far from the
  rest, a small smudge can look just like a turn or a change of size.

| Exit code | Meaning |
|-|-|
| 0 | Every plate was fitted without a warning. |
| 1 | Some plate is unsolvable or has a warning. The others are still reported. |
| 2 | An argument or a file is wrong, and nothing is reported. |
| 3 | The report couldn't be written. |

## What's proved
These hold for every call that returns.
- Each scanned mark is paired once, with the reference mark that has its label, or is set aside
  because there's none.
- A plate is refused under the three-mark rule just when its marks break that rule. The marks that
  remain after dropping still meet it.
- No other shift, turn and size has a smaller sum of squared distances to the kept marks.
- The shift undoes that fit at the pivot, to the nearest micron, with ties going to even.
- Each paired mark is kept or dropped, and it's dropped or flagged just when it's measured as far from
  the final fit. Corrections without a warning rest on over half of those marks, and on no far one.

## What's only tested
- The turn and the size correction, with their rounding, and the choice of the pivot.
- Measuring a mark's distance from the fit, which uses floating point.
- That a plate which meets the three-mark rule gets a fit, unless the best one would shrink it to a
  point.
- That the search for outliers finds the smudged marks. What it proposes is checked on every run
  against the rules above.
- Reading the files, wording the report, the exit codes, and that no input crashes the program.
