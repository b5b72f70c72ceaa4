# platereg

In a print shop, colors drift when one printing plate sits slightly off from the others. platereg tells
the press operator how to shift, turn and resize each plate to bring it into register.

After a proof run, you scan the sheet and note where each plate's registration marks landed. platereg
fits those marks to the positions in the layout by least squares, drops any that are smudged, and
prints the corrections that undo the error.

## An example
The program takes two files. The layout says where each mark belongs, in millimeters. This is
examples/layout.csv:

```
label,x,y
BL,10,10
BC,350,10
BR,690,10
TL,10,490
TR,690,490
```

The mark list says where each plate's marks landed on the scan. These are the header and the last rows of
examples/marks.csv:

```
plate,label,x,y
…
magenta,TL,9.952,490.078
magenta,TR,690.310,489.870
yellow,BL,10.020,10.011
yellow,BC,350.018,10.014
yellow,BR,690.023,10.009
```

From the top of the project, build the program and run it on those two files. The build proves and tests
the program first, so it takes a few minutes.

    stet release -o out/platereg
    out/platereg examples/marks.csv examples/layout.csv

```
Shift each plate, then turn and resize it about x 350 mm, y 250 mm.
A positive turn goes from +x toward +y.

cyan: fitted to 5 of 5 marks
  shift x  -74 µm
  shift y  +11 µm
  turn     -0.03°
  size     -99 µm/m

magenta: fitted to 4 of 5 marks
  shift x  +50 µm
  shift y  -79 µm
  turn     0.00°
  size     +4 µm/m
  dropped  TR, 417 µm from the fit

yellow: unsolvable: its marks all lie on one line in the layout
```

This run exits with 1, because yellow is unsolvable. A plate needs three marks that aren't on one line,
which is called the three-mark rule, and yellow's are all along the bottom edge. The corrections for
cyan and magenta are still good. Magenta's TR mark is smudged, so it was left out of the fit.

## Input
Both files are UTF-8 CSV with a header row, and positions are in millimeters, on the same axes. The
mark list has the columns `plate,label,x,y`, and the layout has `label,x,y`. Each scanned mark is paired
with the layout's mark that has the same label. Spread five or more marks over the sheet if you can.

Each row has to be on one line. A file with a line break in a quoted cell is refused, even if that's in
the header or an unused column, and the message names the line where the row begins. Otherwise two ditto
marks (`"`) would hide a row.

## Reading the report
The numbers are **corrections**, so a plate that landed 50 µm too far along x gets `-50 µm`. Shift the
plate first. Then turn and resize it about the point in the heading, which is the center of the box
around all of the layout's marks. A positive turn is counterclockwise if y points up, and clockwise if
it points down. Size is in microns per meter, so `-100 µm/m` means shrinking the plate by 0.01%.

A mark is far if it's over the tolerance from the fit. That's 50 µm, and `--tolerance 30`, or `-t 30`,
makes it 30 µm. The report lists three kinds of mark.
- A `dropped` mark is a far one that was left out of the fit.
- A `flagged` mark is a far one that had to stay in.
- An `ignored` mark has a label that isn't in the layout.

To choose which marks to keep, the program looks for the largest set that agrees. A set agrees if it has
three or more marks, and is just the marks that are near its own fit.

### Warnings
A plate gets one `WARNING` at most, right under its title. It's the first of these that applies. Some
mention a key plate, which the next section explains.

| Warning | When |
|-|-|
| too few marks agree to drop the far ones | The plate has a flagged mark. |
| half or more of the marks were dropped | Half or more of its paired marks were dropped. |
| the corrections are too large for a press | In either direction, a printed shift is over 10000 µm, the turn is over 1.00°, or the size is over 10000 µm/m. |
| the scan isn't the layout's size | It's the key, and its size correction without a key is over 10000 µm/m, in either direction. The key gets this in place of the one above. |
| other marks agree nearly as well | It has up to 12 paired marks, and the kept ones have a rival: another set of as many marks that agrees, with at most four times their sum of squared distances. |
| over a quarter of the marks were dropped | It has over 12 paired marks, and over a quarter of those were dropped. |
| the fitted marks span under half of the layout | The box around the layout positions of its kept marks is less than half as wide, or less than half as tall, as the box around all of the layout's marks. That goes for the key too, and for a run without one. |
| the key plate has a warning | It isn't the key, and the key has a warning. |
| half or more of the marks were dropped here or on the key | It isn't the key, and of the labels that are paired with the layout on both it and the key, half or more were dropped from either one. One that's dropped from both counts once. This doesn't apply if they share no label. |

### Exit codes
| Exit code | Meaning |
|-|-|
| 0 | Every plate was fitted without a warning. |
| 1 | Some plate is unsolvable or has a warning. The others are still reported. |
| 2 | An argument or a file is wrong, and nothing is reported. |
| 3 | The report couldn't be written. |
| 101 | A check that's made on every run failed, which is a bug, or `--help` couldn't be written. |
| 141 | The report went to a pipe that was closed, as by `head`. |

## Bringing the plates to a key plate
So far, the way that the proof lay on the scanner goes into every correction. `--key PLATE`, or `-k`,
leaves that plate alone and brings the others to it, so the proof may lie anywhere, at any angle.

    out/platereg examples/marks.csv examples/layout.csv --key magenta

```
Leave magenta alone. Shift each other plate, then turn and resize it about x 350 mm, y 250 mm.
The axes are the layout's, and a positive turn goes from +x toward +y.

cyan: fitted to 5 of 5 marks
  shift x  -124 µm
  shift y  +91 µm
  turn     -0.03°
  size     -103 µm/m
  apart    353 µm from magenta
  left     45 µm after the shift and turn
  verdict  shift and turn it

magenta: key plate, fitted to 4 of 5 marks
  dropped  TR, 417 µm from the fit

yellow: unsolvable: its marks all lie on one line in the layout
```

This run exits with 1 too, because of yellow.

Each other plate is placed on the layout by applying its fit and then undoing the key's, and its
corrections undo that placing. Unless it has a warning, it gets three more lines.
- `apart` is the farthest that the placing moves any corner of the box around the layout's marks.
- `left` is the same after the printed shift and turn, with no resizing.
- The verdict is `in register` if `apart` is at most the register limit. That's 100 µm, and
  `--register 80` makes it 80 µm. Otherwise it's `shift and turn it` if `left` is at most the limit, or
  else `the shift and turn won't be enough`. A verdict never changes the exit code.

With `--brief`, or `-b`, a plate whose verdict is `in register` gets one line in place of its section:

    cyan: in register, 43 µm from black

The number is its `apart`. If it has dropped or ignored marks, they're still listed under that line.
The rest of the report and the exit code are the same as without `--brief`.

If the key is unsolvable, no plate gets corrections. A key that isn't in the mark list is refused, and
so is `--register` or `--brief` without `--key`.

## Limits
**Each of these can give you a misleading answer with no warning.**
- **A small smudge can go into the corrections.** With few marks, or one that's far from the rest, it can
  look just like a shift, a turn or a change of size.
- **On a plate with over 12 paired marks, a smudge can be kept and a good mark dropped.** The search there
  can miss the best set, and it doesn't look for rivals. On drawn plates with 13 to 20 marks, it never
  missed the best set with 15 µm of noise. It missed it on 5 to 8% with 35 µm, and on about 20% of those
  that were stretched by 0.25 mm along one axis.
- **A sheet that has stretched along one axis has no good fit,** and its good marks may be dropped. The
  warnings catch only some such sheets. If the dropped marks aren't smudged, don't trust the corrections.
- **A mistyped layout can change the shifts and the verdicts.** The box is around all of the layout's
  marks, even one that no plate has. The warning for the marks' span catches only large mistakes.
- **A file that's cut short can still be read.** Its last number may have lost some digits, and the marks
  and plates after it are missing.
- **Inches in both files pass for millimeters.** A plate that's 800 µm out is then called in register, at
  31 µm. Only the point in the heading shows the mistake.
- **A mirrored scan can pass if the marks are almost on one line.** The shift across that line then has
  the wrong sign, so following it doubles the error.
- **`apart` and `left` compare the fits, so a single mark can be farther out.** Two crosses can be 200 µm
  from each other on a plate that's in register.
- **The turn is rounded to a hundredth of a degree,** which can leave a mark 44 µm out if it's 500 mm from
  the center. On a large sheet, that alone can bring the verdict `the shift and turn won't be enough`.

## What's proved
These hold for every report. They start from the marks and options as they were read, and end at the
text that's printed and the exit code. The turn isn't proved, but is checked on every run.

### The marks
- Each scanned mark is paired once, with the layout's mark that has its label, or is ignored because
  there's none.
- A plate is refused under the three-mark rule just when it lacks three paired marks that aren't on one
  line, in the layout or in the scan. The reason that's given is true. Any other plate gets a fit,
  unless the best one would shrink it to a point.
- Each paired mark is kept or dropped, and the kept ones still meet the three-mark rule.
- A mark is dropped or flagged just when it's over the tolerance from the final fit. That goes by the
  distance that's printed, which is the exact one, rounded to whole microns.
- Nothing is dropped if every mark is near the fit of them all.
- On a plate with up to 12 paired marks, the best set that agrees is kept: the largest, and of two as
  large, the one that fits better. If it or one that's just as good breaks the three-mark rule, all of
  the marks may be kept instead. Marks are never dropped to keep a worse set.

### The corrections
- No other shift, turn and size has a smaller sum of squared distances to the kept marks than the fit.
- The shift undoes that fit at the center of the layout, to the nearest micron, and the size undoes it
  to the nearest micron per meter. Ties go to even. With a key, they undo the plate's placing instead.
- A plate that has a fit gets a warning just when one of the reasons in the table above is true of it,
  and the warning is for the first that is. That goes for the key too.
- Corrections that come without a warning rest on kept marks that span at least half of the layout's
  width and height. With a key, the key's kept marks do too.
- Without a key, take a plate with up to 12 paired marks and no warning. If you reorder its marks, or
  rename them in both files, it has the same corrections, and still no warning.

### The report
- Each plate has its own section. That has any warning, its corrections unless it's the key, and any
  `apart`, `left` and verdict, or says that it's unsolvable. With `--brief`, a plate that's in register
  has the short line instead. Either way, there's a line for each dropped, flagged and ignored mark.
- Unless writing it fails, the whole report is printed. The exit code is then 1 if any plate is
  unsolvable or has a warning, and otherwise 0.

### With a key
- If the key has a fit, each plate's fit, and its kept, dropped and flagged marks, are what they are
  without a key. If it has none, every plate is unsolvable, and only ignored marks are listed.
- Undoing a plate's placing brings its fit exactly onto the key's, at every point.
- `apart` is the farthest that the placing moves a corner of the layout's box, to the nearest micron,
  with ties to even. No point inside the box moves farther. `left` is the same after the printed shift
  and a turn about the layout's center, with no resizing. That turn's angle is only tested.
- Each other plate that has a fit gets a verdict just when neither it nor the key has a warning. It's
  "in register" just when `apart` is within the limit, and "shift and turn it" just when only `left` is.
- A plate that shares paired labels with the key gets a verdict only if over half of those were kept on
  both.
- Take a plate with no warning, where it and the key have up to 12 paired marks each. It has the same
  corrections, `apart`, `left` and verdict, and still no warning, if you reorder the marks, rename them
  in both files, or move and turn the whole scan exactly.
- `--brief` doesn't change the heading, or the section of any plate that isn't in register. Nor does it
  change the exit code, unless writing the report fails.

## What's checked on every run
The program stops with no report if one of these fails.
- The turn leaves the fitted plate within 0.005° of straight, or with a key, of the key's angle. The
  check uses floating point, and allows 0.00000000001° more for that. The check itself is only tested.
- Each square root, for a size or a distance, is right. The proofs above rely on this check.

## What's only tested
Tests try these on some inputs, but nothing proves them.
- The search finds the smudged marks on a plate with over 12 paired marks, apart from the misses under
  Limits. If it drops any, the rest are proved to agree.
- One smudge among perfect marks never gets a good one dropped.
- Good files and options are accepted and read rightly, and wrong ones are refused with a message.
- After the header, each line that isn't an empty row is read as one mark, or the file is refused.
- The report has the right heading, a section's lines are in the right order, and the reasons, warnings
  and verdicts are worded rightly.
- The order of the rows doesn't change a plate's answer.
- Renaming the labels in both files changes only the labels and the order of the paired marks.
- With a key, moving and turning the whole scan leaves all the rest of the report the same too, with its
  warnings and its lines for marks, where no plate has over 12 paired marks.
- `left` turns the plate by the printed angle.
- No input crashes the program.

## Where the code is
- src/main.stet reads the options, and input.stet reads the files.
- job.stet solves each plate. It calls plate.stet for a plate that's alone, and register.stet for one
  under a key. report.stet then words the answers.
- A claim about one function is at the top of it. The longer proofs are in src/proofs/, where each file
  is named for what it proves. None of those is built into the program.
- src/end_to_end/ has the tests of the whole command, with a file for each rule. A module's own tests are
  next to it, and model.tests is a slow, plain solver that they compare with.
