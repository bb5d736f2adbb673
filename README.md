# Effort map

For someone who speaks by pressing a switch as a highlight steps through rows and then buttons. It
counts the waits and presses on the cheapest route to every page and phrase of her board, and draws
the pages in rings around home. The picture shows which favorite phrases are buried too deep, which
buttons are costly detours, and which pages have no way back.

    stet build -o tmp/effort-map
    tmp/effort-map examples/maya.txt --out tmp/map.svg   # the picture, for a browser or a printer
    tmp/effort-map examples/maya.txt --report            # every count, as text

Without `--out`, it prints what it makes. `--detours N` draws up to N detours in place of 6. It exits
with 1 for a mistake in the board, 2 for a wrong option or a board that can't be read, and 3 if the
output can't be written.

## Writing a board

A board is a UTF-8 text file. The first page is home, and everything but a page is optional.

    # Lines like this one are comments.
    title: My board
    wait: 1
    press: 2.5
    buried above: 10
    favorite: Pizza, please

    page: Home
    | Yes     | No | -> Food
    | Help me |    | I'm hungry -> Food

    page: Food
    | Water | Pizza, please | -> Home

- Each row starts with `|`. `Yes` says a phrase, `-> Food` opens a page, and `I'm hungry -> Food`
  does both. An empty cell still costs a wait, so leave it out if her device skips it.
- Write a row's buttons in the order in which the highlight visits them, even if it moves from right
  to left on her device.
- Only `->` makes a link. Four marks that look like it are mistakes anywhere in a row, a page's name
  or a favorite: `→`, `-->`, `–>` (with an en dash) and `—>` (with an em dash). A title or a comment
  may have them. Any other arrow, such as `=>` or `➡`, is read as part of a phrase.
- `wait` and `press` say what one step of the highlight and one press cost her. Each is 1 by default,
  and can be from 0 to 1000000, with up to three decimal places.
- A favorite is buried if it costs more than `buried above`, or without that line, more than the
  board's middle phrase.

The button in row 1, column 3 takes 2 waits and 2 presses, and "Pizza, please" takes 1 more wait and
2 more presses. So it costs 3 × 1 + 4 × 2.5 = 13, and is buried.

## Reading the picture

Each page that home opens has a wedge, and each page hangs from the one before it on its cheapest
route. The numbers are efforts.

| Mark | Meaning |
|-|-|
| A dot | A page |
| A gold star | A favorite |
| A star on red, beyond the dotted ring | A buried favorite |
| A black no-entry sign | A page with no way back to home |
| A dashed orange arrow | A button that opens a page for more than its cheapest route |

The panel gives the route to each favorite, and lists the favorites and pages that can't be reached.
It reads from left to right in any language, and so does a route, with home first. Each name, phrase
or title reads in its own direction, which is that of its first letter.

## What's proved and what's tested

Proved, for every board and all weights, in any run that finishes:
- The route to each page, phrase and favorite, and through each detour, is one that she can take, and
  its waits, presses and effort are exact. So is a detour's extra effort.
- If there's any way to a page, a phrase or a favorite, it has a route, and no way to it is cheaper.
- A button that she can get to, and that opens a page for more than its cheapest route, is a detour
  unless it was found to lead back the way she came. Finding that is only tested.
- A page is found to have no way back exactly when she can get to it and no buttons lead from it to
  home.
- None of her favorites is left out. One is missing only if no button says it, and out of reach only
  if it's on the board and she can't get to any button that says it. If she gives a limit, one that
  she can say is buried exactly when it costs more.
- The layout never gives a costlier page a smaller distance from the center than a cheaper one, and
  it puts favorites on the same scale as pages.

These proofs start from the board as it was read, and stop at the findings and the distances, before
anything is drawn or written. They take the program's word for which spellings are the same phrase.
They're stated in src/promises.stet, src/walks.stet, src/survey.stet and src/layout.stet.

Only tested, against a slow model that tries every walk through generated boards of six pages:
- The picture. The tests read the finished SVG by its shapes, colors and positions, with the key
  above. They check that every marker is there, its look, its place against the numbered and dotted
  rings, the wedges, where each line and arrow starts and ends, the labels and the panel.
- The report's tables.
- How ties are broken, the middle phrase's effort, which buttons lead back the way she came, and the
  order of pages, favorites and detours.

Reading the board file, pointing out its mistakes and matching spellings are only tested too. So is
that labels, markers, arrowheads and the rings' numbers stay in sight, on boards of up to 40 pages.

That words fit their labels rests on an estimate. Where Chromium and a font with Arial's widths are
installed, test/fonts.py checks it for Latin, Greek, Cyrillic, Hebrew, and common symbols and emoji.
Other scripts and fonts aren't tested.

That Hebrew or Arabic names don't move the words and numbers beside them is only tested. Where
Chromium is installed, test/directions.py measures the order of every line, and of each tooltip's
text when it's set as a line.

That `--out` isn't the board file is checked on every run. It's proved that no file is saved without
that check, or after a mistake was found in the board.

A board of 100,000 pages and a million phrases takes about 3 seconds and 1 GB.
