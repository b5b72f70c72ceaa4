# platereg

Works out how to bring each printing plate into register. It fits the plate's scanned registration
marks to the layout by least squares, drops smudged marks, and prints the shift, turn and size change
that undo the error.

    stet release -o out/platereg
    out/platereg examples/marks.csv examples/layout.csv

```
Shift each plate, then turn and resize it about x 350 mm, y 250 mm.
A positive turn goes from +x toward +y.

cyan: fitted to 5 of 5 marks
  shift x  -74 µm
  shift y  +11 µm
  turn     -0.03°
  size     -99 µm/m

magenta: fitted to 4 of 5 marks
  shift x  +50 µm
  shift y  -79 µm
  turn     0.00°
  size     +4 µm/m
  dropped  TR, 417 µm from the fit

yellow: unsolvable: its marks all lie on one line in the layout
```

## With a key plate
Without a key, the way that the proof lay on the scanner goes into every correction. `--key PLATE`, or
`-k`, leaves that plate alone and brings the others to it, so the proof may lie anywhere, at any angle.

    out/platereg examples/marks.csv examples/layout.csv --key magenta

```
Leave magenta alone. Shift each other plate, then turn and resize it about x 350 mm, y 250 mm.
The axes are the layout's, and a positive turn goes from +x toward +y.

cyan: fitted to 5 of 5 marks
  shift x  -124 µm
  shift y  +91 µm
  turn     -0.03°
  size     -103 µm/m
  apart    353 µm from magenta
  left     45 µm after the shift and turn
  verdict  shift and turn it

magenta: key plate, fitted to 4 of 5 marks
  dropped  TR, 417 µm from the fit

yellow: unsolvable: its marks all lie on one line in the layout
```

Each other plate is placed on the layout by applying its fit and then undoing the key's, and its
corrections undo that placing. Unless it has a warning, it gets three more lines.
- `apart` is the farthest that the placing moves any corner of the box around the layout's marks.
- `left` is the same after the printed shift and turn, with no resizing.
- The verdict is `in register` if `apart` is at most the register limit. That's 100 µm, and
  `--register 80` makes it 80 µm. Otherwise it's `shift and turn it` if `left` is at most the limit, or
  else `the shift and turn won't be enough`. A verdict never changes the exit code.

**`apart` and `left` compare the fits, so a single mark can be farther out.**

If the key is unsolvable, no plate gets corrections. A key that isn't in the mark list is refused, and
so is `--register` or `--brief` without `--key`.

With `--brief`, or `-b`, a plate whose verdict is `in register` gets one line in place of its section:

    cyan: in register, 43 µm from black

The number is its `apart`. If it has dropped or ignored marks, they're still listed under that line.
The rest of the report and the exit code are the same as without `--brief`.

## Input
Both files are UTF-8 CSV with a header row, and positions are in millimeters, on the same axes. The
mark list has the columns `plate,label,x,y`, and the layout has `label,x,y`.

Each row has to be on one line. A file with a line break in a quoted cell is refused, even if that's in
the header or an unused column, and the message names the line where the row begins. Otherwise two ditto
marks (`"`) would hide a row.

## Reading the report
- The numbers are **corrections**: a plate that landed 50 µm too far along x gets `-50 µm`. Size is in
  microns per meter, so `-100 µm/m` means shrinking it by 0.01%. A positive turn is counterclockwise
  if y points up, and clockwise if it points down.
- A mark is far if it's over 50 µm from the fit. `--tolerance 30` makes that 30 µm.
- `dropped` is a far mark that was left out of the fit. `flagged` is one that had to stay in.
  `ignored` is one whose label isn't in the layout.
- Spread five or more marks over the sheet if you can. With few marks, or one that's far from the
  rest, a small smudge can look just like a turn or a change of size.
- A sheet that has stretched along one axis has no good fit, and its good marks may be dropped. If
  the dropped marks aren't smudged, don't trust the corrections.

A plate gets one `WARNING` at most, right under its title. It's the first of these that applies.

| Warning | When |
|-|-|
| too few marks agree to drop the far ones | The plate has a flagged mark. |
| half or more of the marks were dropped | Half or more of its paired marks were dropped. |
| the corrections are too large for a press | In either direction, a printed shift is over 10000 µm, the turn is over 1.00°, or the size is over 10000 µm/m. |
| the scan isn't the layout's size | It's the key, and its size correction without a key is over 10000 µm/m, in either direction. The key gets this in place of the one above. |
| other marks agree nearly as well | It has up to 12 paired marks, and the kept ones have a rival: another set of as many marks that agrees, with at most four times their sum of squared distances. |
| over a quarter of the marks were dropped | It has over 12 paired marks, and over a quarter of those were dropped. |
| the fitted marks span under half of the layout | The box around the layout positions of its kept marks is less than half as wide, or less than half as tall, as the box around all of the layout's marks. That goes for the key too, and for a run without one. |
| the key plate has a warning | It isn't the key, and the key has a warning. |
| half or more of the marks were dropped here or on the key | It isn't the key, and of the labels that are paired with the layout on both it and the key, half or more were dropped from either one. One that's dropped from both counts once. This doesn't apply if they share no label. |

A set agrees if it has three or more marks, and is just the marks that are near its own fit.
**A small smudge can still pass without a warning. So can a stretch or a mistyped layout,** when neither
the warning for the marks' span nor the one for marks dropped here or on the key applies.

| Exit code | Meaning |
|-|-|
| 0 | Every plate was fitted without a warning. |
| 1 | Some plate is unsolvable or has a warning. The others are still reported. |
| 2 | An argument or a file is wrong, and nothing is reported. |
| 3 | The report couldn't be written. |
| 101 | A check that's made on every run failed, which is a bug, or `--help` couldn't be written. |
| 141 | The report went to a pipe that was closed, as by `head`. |

## What's proved
These hold for every report. They start from the marks and options as they were read, and end at the
text that's printed and the exit code. The turn isn't proved, but is checked on every run.

The marks:
- Each scanned mark is paired once, with the layout's mark that has its label, or is ignored because
  there's none.
- A plate is refused under the three-mark rule just when it lacks three paired marks that aren't on one
  line, in the layout or in the scan. The reason that's given is true. Any other plate gets a fit,
  unless the best one would shrink it to a point.
- Each paired mark is kept or dropped, and the kept ones still meet the three-mark rule.
- A mark is dropped or flagged just when it's over the tolerance from the final fit. That goes by the
  distance that's printed, which is the exact one, rounded to whole microns.
- Nothing is dropped if every mark is near the fit of them all.
- On a plate with up to 12 paired marks, the best set that agrees is kept: the largest, and of two as
  large, the one that fits better. If it or one that's just as good breaks the three-mark rule, all of
  the marks may be kept instead. Marks are never dropped to keep a worse set.

The corrections:
- No other shift, turn and size has a smaller sum of squared distances to the kept marks than the fit.
- The shift undoes that fit at the center of the layout, to the nearest micron, and the size undoes it
  to the nearest micron per meter. Ties go to even. With a key, they undo the plate's placing instead.
- A plate that has a fit gets a warning just when one of the reasons in the table above is true of it,
  and the warning is for the first that is. That goes for the key too.
- Corrections that come without a warning rest on kept marks that span at least half of the layout's
  width and height. With a key, the key's kept marks do too.
- Without a key, take a plate with up to 12 paired marks and no warning. If you reorder its marks, or
  rename them in both files, it has the same corrections, and still no warning.

The report:
- Each plate has its own section. That has any warning, its corrections unless it's the key, and any
  `apart`, `left` and verdict, or says that it's unsolvable. With `--brief`, a plate that's in register
  has the short line instead. Either way, there's a line for each dropped, flagged and ignored mark.
- Unless writing it fails, the whole report is printed. The exit code is then 1 if any plate is
  unsolvable or has a warning, and otherwise 0.

With a key:
- If the key has a fit, each plate's fit, and its kept, dropped and flagged marks, are what they are
  without a key. If it has none, every plate is unsolvable, and only ignored marks are listed.
- Undoing a plate's placing brings its fit exactly onto the key's, at every point.
- `apart` is the farthest that the placing moves a corner of the layout's box, to the nearest micron,
  with ties to even. No point inside the box moves farther. `left` is the same after the printed shift
  and a turn about the layout's center, with no resizing. That turn's angle is only tested.
- Each other plate that has a fit gets a verdict just when neither it nor the key has a warning. It's
  "in register" just when `apart` is within the limit, and "shift and turn it" just when only `left` is.
- A plate that shares paired labels with the key gets a verdict only if over half of those were kept on
  both.
- Take a plate with no warning, where it and the key have up to 12 paired marks each. It has the same
  corrections, `apart`, `left` and verdict, and still no warning, if you reorder the marks, rename them
  in both files, or move and turn the whole scan exactly.
- `--brief` doesn't change the heading, or the section of any plate that isn't in register. Nor does it
  change the exit code, unless writing the report fails.

## What's checked on every run
The program stops with no report if one of these fails.
- The turn leaves the fitted plate within 0.005° of straight, or with a key, of the key's angle. The
  check uses floating point, and allows 0.00000000001° more for that. The check itself is only tested.
- Each square root, for a size or a distance, is right. The proofs above rely on this check.

## What's only tested
- That the search finds the smudged marks on a plate with over 12 paired marks. If it drops any, the
  rest are proved to agree. But it can miss a better set, and it doesn't look for rivals, so it can keep
  a smudge and drop a good mark with no warning. On drawn plates with 13 to 20 marks, it never missed
  the best set with 15 µm of noise. It missed it on 5 to 8% with 35 µm, and on about 20% of those that
  were stretched by 0.25 mm along one axis.
- That one smudge among perfect marks never gets a good one dropped.
- Reading the files and the options: that good ones are accepted and read rightly, and that wrong ones
  are refused with a message.
- That after the header, each line that isn't an empty row is read as one mark, or the file is refused.
- The report's heading, the order of a section's lines, and the wording of reasons, warnings and
  verdicts.
- That the order of the rows doesn't change a plate's answer.
- That renaming the labels in both files changes only the labels and the order of the paired marks.
- That with a key, moving and turning the whole scan leaves all the rest of the report the same too,
  with its warnings and its lines for marks, where no plate has over 12 paired marks.
- That `left` turns the plate by the printed angle.
- That no input crashes the program.
