#!/bin/sh
# Runs the built program, $PROGRAM, on far more marks and plates than a press has.
set -eu

# One plate has 20,000 marks, and every tenth is smudged. Then 2,000 plates have eight marks each,
# one of which is smudged. Every plate is 0.1 mm to the right. In "marks" the small plates have
# labels that are smudged on the large one, and in "shared" they have labels that it keeps.
awk 'BEGIN {
  print "label,x,y" > "layout"
  print "plate,label,x,y" > "marks"
  print "plate,label,x,y" > "shared"
  for (i = 0; i < 20000; i++) {
    x[i] = i * 37 % 701
    y[i] = i * i % 499
    print "m" i "," x[i] "," y[i] > "layout"
    row = "big,m" i "," x[i] + (i % 10 == 0 ? 1.1 : 0.1) "," y[i]
    print row > "marks"
    print row > "shared"
  }
  for (plate = 0; plate < 2000; plate++) {
    for (i = 0; i < 80; i += 10) {
      dx = i == plate % 8 * 10 ? 1.1 : 0.1
      print "p" plate ",m" i "," x[i] + dx "," y[i] > "marks"
      print "p" plate ",m" i + 1 "," x[i + 1] + dx "," y[i + 1] > "shared"
    }
  }
}'

expect_count() {
  count=$(grep -c -- "$1" out) || true
  [ "$count" = "$2" ] || { echo "expected $2 lines with '$1', but got $count"; exit 1; }
}

"$PROGRAM" marks layout > out
expect_count '^big: fitted to 18000 of 20000 marks$' 1
expect_count ': fitted to 7 of 8 marks$' 2000
expect_count 'shift x  -100 µm' 2001
expect_count 'dropped  m[0-9]*0, 1000 µm from the fit' 4000

# The large plate is the key, and has dropped every mark that it shares with the others.
code=0
"$PROGRAM" marks layout --key big > out || code=$?
[ "$code" = 1 ] || { echo "expected exit code 1, but got $code"; exit 1; }
expect_count '^big: key plate, fitted to 18000 of 20000 marks$' 1
expect_count 'WARNING  half or more of the marks were dropped here or on the key' 2000
expect_count 'shift x  0 µm' 2000
expect_count 'verdict' 0

# Now it keeps those marks, and the others are all in register with it.
"$PROGRAM" shared layout --key big > out
expect_count '^big: key plate, fitted to 18000 of 20000 marks$' 1
expect_count 'shift x  0 µm' 2000
expect_count 'apart    0 µm from big' 2000
expect_count 'verdict  in register' 2000
expect_count 'dropped  m[0-9]*[01], 1000 µm from the fit' 4000

"$PROGRAM" shared layout --key big --brief > out
expect_count '^big: key plate, fitted to 18000 of 20000 marks$' 1
expect_count '^p[0-9]*: in register, 0 µm from big$' 2000
expect_count 'shift x' 0
expect_count 'dropped  m[0-9]*[01], 1000 µm from the fit' 4000
