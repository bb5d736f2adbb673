#!/bin/sh
# Runs the built program, $PROGRAM, on boards far deeper and wider than any real one.
set -eu

# Each page opens the next, and the weights are the largest allowed.
awk 'BEGIN {
  print "wait: 1000000\npress: 999999.999\nfavorite: Deepest"
  for (i = 0; i < 50000; i++) print "page: P" i "\n| -> P0 | -> P" i + 1
  print "page: P50000\n| Deepest"
}' > deep.txt
"$PROGRAM" deep.txt --report > report.txt
grep -q '^150001999899.998  *50000  *100002  Deepest' report.txt
[ "$("$PROGRAM" deep.txt | grep -c 'class=.page.')" = 50000 ]

# Home opens every page, and they all cost the same.
awk 'BEGIN {
  print "wait: 0\npage: Home"
  for (i = 0; i < 50000; i++) print "| -> P" i
  for (i = 0; i < 50000; i++) print "page: P" i
}' > wide.txt
[ "$("$PROGRAM" wide.txt | grep -c 'class=.page.')" = 50000 ]
