#!/bin/sh
# Runs the built program, $PROGRAM, on boards far deeper and wider than any real one.
set -eu

# Each page opens the next, and the weights are the largest allowed.
awk 'BEGIN {
  print "wait: 1000000\npress: 999999.999\nfavorite: Deepest"
  for (i = 0; i < 50000; i++) print "page: P" i "\n| -> P0 | -> P" i + 1
  print "page: P50000\n| Deepest"
}' > deep.txt
"$PROGRAM" deep.txt --report > report.txt
grep -q '^150001999899.998  *50000  *100002  Deepest' report.txt
[ "$("$PROGRAM" deep.txt | grep -c 'class=.page.')" = 50000 ]

# Home opens every page, and they all cost the same.
awk 'BEGIN {
  print "wait: 0\npage: Home"
  for (i = 0; i < 50000; i++) print "| -> P" i
  for (i = 0; i < 50000; i++) print "page: P" i
}' > wide.txt
[ "$("$PROGRAM" wide.txt | grep -c 'class=.page.')" = 50000 ]

# A hundred favorites at the far end save more thousandths than 64 bits can hold.
awk 'BEGIN {
  print "wait: 1000000\npress: 999999.999\nburied above: 0\ngrid: 100 by 100"
  for (i = 0; i < 100; i++) print "favorite: F" i " | 1000 a day"
  for (i = 0; i < 50000; i++) print "page: P" i "\n| -> P0 | -> P" i + 1
  print "page: P50000"
  for (i = 0; i < 100; i++) printf "| F%d ", i
  print "\n| -> P0"
}' > buried.txt
"$PROGRAM" buried.txt --report --suggest > report.txt
grep -qx 'In all, this saves 15004234990000124 a day.' report.txt

# 50,000 missing favorites choose among 500 million cells.
awk 'BEGIN {
  print "grid: 100 by 100"
  for (i = 0; i < 50000; i++) {
    print "favorite: F" i "\npage: P" i
    print "| -> P0 | -> P" (2 * i + 1) % 50000 " | -> P" (2 * i + 2) % 50000
  }
}' > missing.txt
"$PROGRAM" missing.txt --report --suggest > report.txt
[ "$(grep ' ok ' report.txt | sed 's/.*  //' | sort -u | wc -l)" -eq 50000 ]
[ "$("$PROGRAM" missing.txt --suggest | grep -c 'class=.suggestion.')" = 50000 ]

# Every page has a spare button that opens home. The 16,384 that open no other page must keep theirs.
awk 'BEGIN {
  print "grid: 1 by 3\nspare: Bye"
  for (i = 0; i < 32767; i++) {
    print "favorite: F" i "\npage: P" i
    print "| Bye -> P0 | " (i < 16383 ? "-> P" (2 * i + 1) " | -> P" (2 * i + 2) : "Yes | No")
  }
}' > spare.txt
"$PROGRAM" spare.txt --report --suggest > report.txt
[ "$(grep -c ', in place of Bye and its link to P0$' report.txt)" = 16383 ]
[ "$(grep -c ' no room ' report.txt)" = 16384 ]
[ "$("$PROGRAM" spare.txt --suggest | grep -c '>in place of Bye and its link to P0<')" = 16383 ]
