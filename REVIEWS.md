# Reviews
Each review describes the program as it was then. The owner has since decided the first one's cases 2, 3
and 7, and the second one's cases 1 to 3. README.md has the rules.

## 2027-01-07, after `--brief`
**No bug was found.**

### What was tried
- About 9,500 drawn plates with 3 to 7 marks, against a separate model in exact fractions. They had
  smudges, ties in rounding, marks on one line, missing and unknown labels, shuffled rows and turned
  scans, with and without `--key` and `--brief`. Every number, verdict, listed mark, choice of warning
  and exit code matched. So did the 23 given cases, and README.md's two reports.
- 2,800 plates with 13 to 40 marks, up to a quarter of them smudged: just the smudges were dropped.
  Color bars and clusters with one smudge, and 10 µm of noise at most, never lost a good mark.
- 4,000 runs with coordinates from a nanometer to a kilometer, some mirrored: none crashed.
- Odd files: a byte-order mark, CRLF, UTF-16, quotes, control characters, odd numbers, the same
  content twice, a link, a pipe, and the report as input. Also wrong options, and a full or closed output.
- One plate of 20,000 marks takes 5 s if it's noisy, and 15 s if it's stretched. With 500, it's 0.1 s.

### For the owner to decide
README.md or NOTES.md allows each of these, but they could mislead an operator. The worst is first.
Positions are in millimeters. Unless it says otherwise, the key is perfect, the run has
`--key K --brief`, and the exit code is 0 with no warning.

1. **With over 12 marks, a smudge can be kept in place of a good mark.** The layout has L (10, 250),
   R (690, 250), and 11 marks 5 mm apart, in rows of four from (340, 245). A plate is in register, but
   R is smudged by +0.3 in y, and (355, 245) and (355, 250) are read 0.02 high. The good mark L is
   dropped, and the plate gets `turn -0.05°` and `shift and turn it`. Without the 11th mark, it gets
   `other marks agree nearly as well`. Should larger plates be checked for rivals too?
2. **A stretched plate can be called in register.** The layout has five marks from (10, 10) to
   (690, 10), and (10, 60), (10, 490) and (690, 490). The plate is stretched along y, so that the top
   two are 0.4 high. It gets `in register, 22 µm from K`, with those two listed as dropped, at 403 and
   382 µm. Should a dropped mark that's beyond the register limit qualify the verdict?
3. **`--brief` doesn't show that a verdict rests on one corner.** The layout has the corners of
   (10, 10) to (690, 490), and (20, 10) and (10, 20). A plate is turned by 0.023° about (10, 10), and
   read to 0.01. With all six marks it's 330 µm apart. With just the three near (10, 10), it gets
   `in register, 0 µm from K`. Without `--brief`, the title at least says `3 of 3 marks`. Should a
   plate that lacks much of the layout get a warning?
4. **A mark can be twice the limit from the key's, with nothing listed.** With those four corners,
   move the key's BL and TR by -0.05 in x, and the plate's by +0.15. Move BR and TL by +0.05 on both.
   Two pairs of crosses are 200 µm apart, and the plate gets `in register, 100 µm from K`.
5. **A small smudge goes into the corrections.** With those four corners and no key, a smudge of +0.1
   in x on TR gives `shift x -25 µm` and `size -49 µm/m`. With just BL, BR and TL, and a key, +0.12 on
   TL isn't flagged, and makes a perfect plate `80 µm from K`.
6. **The rounded turn can decide the verdict.** On a sheet of 1600 by 1200, with `--register 80`, a
   plate that's only turned, by 0.0149°, gets `the shift and turn won't be enough`, with 85 µm left.
   A finer turn would mend it fully.
7. **`--brief` can print more than the ticket's one line,** as in 2. This is the open question in
   NOTES.md. If those lines were hidden, nothing would show that the plate in 2 is 0.4 mm out.

## 2027-01-07, a second look, where the first didn't
**No bug was found.**

### What was tried
- 2,100 drawn plates with 8 to 30 marks, against a separate model in floating point. All had a key, a
  turned scan, a missing mark, and varied `--tolerance` and `--register`. Every number, verdict, listed
  mark, warning and exit code matched, and `--brief` changed only the plates in register. The choice of
  kept marks was checked on those with up to 12.
- About 1,500 runs with mirrored squares whose fit is nearly a point, and half turns: none crashed.
- Bowed, skewed, wavy, split and mirrored sheets of up to 7,000 marks took 2.3 s at most. So did 200
  plates of junk, at 12, 13, 20 and 21 marks.
- A stretch that every plate shares, a wrong layout, wrong units, and a mark list cut at every byte.
- Joined and repeated options, the largest limits, swapped files, a folder, a file name that isn't
  UTF-8, CR line ends, stray quotes and invisible characters. One quibble: a plate name that's just a
  zero-width space isn't refused as blank.

### For the owner to decide
These follow the rules in README.md and NOTES.md, but could mislead an operator. The worst is first.
Positions are in millimeters. In each, the exit code is 0 with no warning.

1. **A stretch that the key shares can move a good plate, or pass a bad one.** The layout has nine
   marks, at x 10, 350 and 690, and y 10, 250 and 490. The paper has stretched, so on both plates the
   rows are at y 10, 250.1 and 490.2. The mark at (10, 250) is read as 250.12 on the key, and 250.08 on
   the plate. So eight pairs of crosses coincide, but the plate gets `shift y +92 µm`, `apart 101 µm`
   and `shift and turn it`. The key's bottom row is listed as dropped, and the plate's top row. Move the
   whole plate by +0.18 in y, and it gets `in register, 97 µm`. With 7 µm of noise on that sheet, 7 of 200
   plates that were in register were told otherwise. README.md does say to distrust a stretched sheet.
   Should a plate get a warning when it and the key keep different marks?
2. **A layout mark that's far off the sheet changes the shifts and the verdict.** Take
   examples/layout.csv, a perfect key, and a plate that's 100 µm/m too large about (350, 250). It's
   `in register`, at 42 µm. Add a layout mark at (1390, 490) that no plate has, as from a larger job.
   The plate then gets `shift x -35 µm` and `shift and turn it`, and only the heading's pivot shows why.
   Or mistype TR's x as 6900. TR is dropped, but the plate gets `shift x -310 µm`, `apart 655 µm` and
   `won't be enough`. Should the box leave out marks that no plate keeps?
3. **Two ditto marks in an unused column swallow a row.** With examples/layout.csv and the list below,
   K is `fitted to 3 of 3 marks`, and TR isn't mentioned. Without the quotes, TR is listed as dropped.
   It's valid CSV, with a note of two lines. Should a line break in a cell be refused?

       plate,label,x,y,note
       K,BL,10,10,ok
       K,BR,690,10,"
       K,TR,690.4,490,"
       K,TL,10,490,

4. **A file that's cut short can give wrong corrections.** Cut examples/marks.csv after
   `magenta,TL,9.952,490`. Magenta gets `shift y -57 µm` in place of -79, from `4 of 4 marks`, and yellow
   is gone. A warning for a plate that lacks marks, as in the first review's case 3, would show it.
5. **Marks that are almost on one line hide a mirrored scan.** The layout is (10, 10), (350, 10.03) and
   (690, 10), and the scan's y is 500 less the true one. A plate that's 0.3 high gets
   `shift y +300 µm`, which doubles its error. With examples/layout.csv, a mirrored scan is warned of.
   README.md asks for the same axes. Should the three-mark rule need a mark well off the line?
6. **Inches in both files pass for millimeters.** A plate that's 800 µm out gets
   `in register, 31 µm from K`. Only the heading's pivot shows it. Should a tiny layout get a warning?
