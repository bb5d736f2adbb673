#!/bin/sh
# Runs the built program, $PROGRAM, on the example board. It starts in an empty folder.
set -eu

cp "$(dirname "$0")/../examples/maya.txt" board.txt

"$PROGRAM" board.txt --report > report.txt
grep -q '32  *8  *8  My hip hurts  *buried  *Home > Body > Pain > Lower body' report.txt

"$PROGRAM" board.txt --report --suggest > report.txt
grep -q '10  *4  *2  My hip hurts  *ok  *6  *132  *Home, row 1, button 5' report.txt

# Another program's XML parser reads the picture, and finds the pages in order of effort.
"$PROGRAM" board.txt --out map.svg
python3 - <<'PYTHON'
import re
import xml.etree.ElementTree as ET

pages = []
for marker in ET.parse("map.svg").iterfind(".//*[@class='page']"):
    effort = re.search(r": effort (\S+)", marker[0].text)[1]
    radius = re.search(r"translate\(0 -(\S+)\)", marker.get("transform"))[1]
    pages.append((float(effort), float(radius)))

radii = [radius for _, radius in sorted(pages)]
# Of the 28 pages, Home has no marker, and Holidays can't be reached.
assert len(pages) == 26 and radii == sorted(radii), pages
PYTHON

# The board is safe under another name too.
cp board.txt before.txt
ln -s board.txt link.svg
code=0
"$PROGRAM" board.txt --out link.svg 2> error.txt || code=$?
[ "$code" = 2 ]
grep -q 'would overwrite the board' error.txt
cmp board.txt before.txt
