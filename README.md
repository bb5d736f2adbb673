# Effort map

For someone who speaks by pressing a switch as a highlight steps through rows and then buttons. It
counts the waits and presses on the cheapest route to every page and phrase of her board, and draws
the pages in rings around home. The picture shows which favorite phrases are buried too deep, which
buttons are costly detours, and which pages have no way back.

    stet build -o tmp/effort-map
    tmp/effort-map examples/maya.txt --out tmp/map.svg   # the picture, for a browser or a printer
    tmp/effort-map examples/maya.txt --report            # every count, as text
    tmp/effort-map examples/maya.txt --report --suggest  # and where to add buttons

Without `--out`, it prints what it makes. `--detours N` draws up to N detours in place of 6. It exits
with 1 for a mistake in the board, 2 for a wrong option, a board that can't be read or `--suggest`
without a `grid:`, and 3 if the output can't be written.

## Writing a board

A board is a UTF-8 text file. The first page is home, and everything but a page is optional.

    # Lines like this one are comments.
    title: My board
    wait: 1
    press: 2.5
    buried above: 10
    grid: 2 by 3
    favorite: Pizza, please | 6 a day

    page: Home
    | Yes     | No | -> Food
    | Help me |    | I'm hungry -> Food

    page: Food
    | Water | Pizza, please | -> Home

- Each row starts with `|`. `Yes` says a phrase, `-> Food` opens a page, and `I'm hungry -> Food`
  does both. An empty cell still costs a wait, so leave it out if her device skips it.
- Write a row's buttons in the order in which the highlight visits them, even if it moves from right
  to left on her device.
- Only `->` makes a link. Four marks that look like it are mistakes anywhere in a row, a page's
  name, a favorite or a spare phrase: `→`, `-->`, `–>` (with an en dash) and `—>` (with an em dash).
  A title or a comment may have them. Any other arrow, such as `=>` or `➡`, is read as part of a
  phrase.
- Two things that come with a pasted table are mistakes. One is a row that has `--` in it and nothing
  but `|`, `-`, `:` and white space, such as Markdown's `|---|---|`. But `|-|-|` is still two buttons.
  The other is a tab with text on both sides of it within one cell, even if that text is `->`, as
  between a spreadsheet's cells. Other tabs are just spacing.
- `#` starts a comment only at the start of a line. Anywhere else it's text, so
  `favorite: Help # urgent` isn't the button `Help`.
- `wait` and `press` say what one step of the highlight and one press cost her. Each is 1 by default,
  and can be from 0 to 1000000, with up to three decimal places.
- A favorite is buried if it costs more than `buried above`, or without that line, more than the
  board's middle phrase.
- `grid: 2 by 3` says that every page has room for 2 rows of 3 buttons. Give it once, anywhere, with
  whole numbers from 1 to 100. A button outside it is a mistake, and an empty cell there is ignored.
- `| 6 a day` after a favorite gives its uses, a whole number from 0 to 1000. They're 1 if none of
  its lines gives them, and two different numbers for one favorite are a mistake.
- `spare: Goodbye` names a phrase that she would give up. Give any number of these lines, anywhere,
  each with one phrase and no `|` or `->`. They match buttons as favorites do. A repeat is ignored,
  and so is a phrase that no button says. A phrase that's both spare and a favorite is a mistake.
- A grid, uses and spare phrases are always checked, but change nothing else without `--suggest`.

The button in row 1, column 3 takes 2 waits and 2 presses, and "Pizza, please" takes 1 more wait and
2 more presses. So it costs 3 × 1 + 4 × 2.5 = 13, and is buried.

### What matches

Phrases and page names are always matched in the same way, and each is still shown as written.

- Case is ignored, so "US" matches "us", and "ß" matches "ss". That goes for a spare phrase too. The
  Turkish İ and ı don't match i and I.
- `…` matches `...`.
- `“`, `”`, `„` and the Hebrew `״` (U+05F4) match `"`.
- `’`, `‘`, `‛`, `ʼ`, `＇`, `′`, `´`, `` ` `` and the Hebrew `׳` (U+05F3) match `'`.
- An invisible character is dropped, unless it's part of an emoji or of a letter beyond ASCII.
- Accents and other punctuation count. So does whether there's a space, though not how many:
  `Help!` isn't `Help !`.

## Suggestions

With `--suggest`, the report and the picture say where to add a button for each favorite that's
buried, missing or out of reach. No old button is moved, since she has learned where they are, and
only a spare one is replaced. The favorites choose in turn, most uses first, with ties in the
Favorites table's order. Each gets the cheapest free cell that it may have, or "no room" if there's
none.

- A cell is free if it's in the grid, is empty or has a spare button that may go, and wasn't given
  to an earlier favorite. It needn't be written in the file.
- Its page must be one that she can reach, and not one with no way back.
- A buried favorite must go on a page of the route shown for it, where she already looks, and cost
  less than it does now.
- Ties go to an empty cell before a spare one, then to fewer presses, then fewer waits, then the
  earlier page in the file, then the earlier row.

The verdict, "ok" or "buried", goes by the unchanged board's limit, and is "ok" if there's none.
Saves is the fall in effort times the uses, or "-" for a favorite that she can't say today, and the
last line adds it up. Above, "Pizza, please" would go on Home, in row 2, button 2, for 7 in place of
13, which saves 36 a day.

**A new button fills its cell without shifting any other.** It only says its phrase, and opens no
page. Write it in the empty cell, or past the end of a row or a page after as many empty cells and
rows as it takes. Each of those costs a wait, as usual. You can add any of the buttons or all of
them. Without `buried above`, doing so may change the middle phrase, and so which ones are buried.

### Spare phrases

A suggestion may take the cell of a button that says a spare phrase, and the new button then replaces
the old one. With `spare: No` above, "Add at" would be "Home, row 1, button 2, in place of No",
spelled as that button has it. If the phrase is on several buttons, any or all of them may go, so it
may then cost more, or be gone.

**A spare button that also opens a page takes its link with it,** since a new button never keeps the
old one's link. For `Goodbye -> Home`, "Add at" ends "in place of Goodbye and its link to Home", with
the page spelled as its `page:` line has it. Such a button stays if she needs that link:
- It's on the route shown to a page, and no other button on its own page opens that one with as many
  waits.
- Without it, a page would have no way back.

Where she needs just one of several such buttons, the costliest stays. Any other link may go, even if
her way back is then longer.

## Reading the picture

Each page that home opens has a wedge, and each page hangs from the one before it on its cheapest
route. The numbers are efforts.

| Mark | Meaning |
|-|-|
| A dot | A page |
| A gold star | A favorite |
| A star on red, beyond the dotted ring | A buried favorite |
| A plus in a square, on a dashed line | A suggested button, at its effort "if added" |
| A black no-entry sign | A page with no way back to home |
| A dashed orange arrow | A button that opens a page for more than its cheapest route |

The panel gives the route to each favorite, and lists the favorites and pages that can't be reached.
With `--suggest`, it also gives each suggestion's page, row and button, any phrase and link that it
replaces, and what it saves. It reads from left to right in any language, and so does a route, with
home first. Each name, phrase or title reads in its own direction, which is that of its first letter.

## What's proved and what's tested

Proved, for every board and all weights, in any run that finishes:
- The route to each page, phrase and favorite, and through each detour, is one that she can take, and
  its waits, presses and effort are exact. So is a detour's extra effort.
- If there's any way to a page, a phrase or a favorite, it has a route, and no way to it is cheaper.
- Every button that she can get to, and that opens a page for more than its cheapest route, is listed
  as a detour, unless it leads back the way she came. Telling which ones lead back is only tested.
- A page is found to have no way back exactly when she can get to it and no buttons lead from it to
  home.
- None of her favorites is left out. One is missing only if no button says it, and out of reach only
  if it's on the board and she can't get to any button that says it. If she gives a limit, one that
  she can say is buried exactly when it costs more.
- Every buried, missing or out-of-reach favorite gets one suggestion, and no other does. In its turn,
  it gets the cheapest free cell that it may have, or "no room" if there's none.
- A spare button that opens no page is never held back. For one that opens a page, the rules under
  "Spare phrases" are only tested. They're cautious, so a favorite can get a costlier cell, or "no
  room", even though such a button could safely have gone.
- A suggestion's cell is empty, or else its button says a spare phrase, which the suggestion names,
  along with the page that the button opens, if any. Writing those out is only tested.
- If any or all of the suggested buttons are added, each of those favorites then costs the effort
  that was promised, and every page and every other phrase costs what it did, apart from the spare
  phrases that were replaced. Every page that had a way back still has one, though it may cost more.
- The layout never gives a costlier page a smaller distance from the center than a cheaper one, and
  it puts favorites and suggestions on the same scale as pages.

These proofs cover the counting and the choosing. They don't cover reading the board file, deciding
which spellings are the same phrase, or drawing and writing the results. They're stated in
src/promises.stet, src/walks.stet, src/survey.stet, src/suggestions.stet, src/spares.stet,
src/additions.stet and src/layout.stet.

Only tested, against a slow model that tries every walk through generated boards of six pages:
- The picture. The tests read the finished SVG by its shapes, colors and positions, with the key
  above. They check that every marker is there, its look, its place against the numbered and dotted
  rings, the wedges, where each line and arrow starts and ends, the labels and the panel.
- The report's tables, and that both they and the panel say which phrase and link are replaced.
- How ties are broken, the middle phrase's effort, and the order of pages, favorites and detours.
- The order in which favorites choose their cells, and each suggestion's uses, verdict and saving.

Reading the board file, pointing out its mistakes and matching spellings are only tested too. So is
that labels, markers, arrowheads and the rings' numbers stay in sight, on boards of up to 40 pages.

That each number in the panel stays on a line with its word is only tested, with weights and names of
many lengths.

That words fit their labels rests on an estimate. Where Chromium and a font with Arial's widths are
installed, test/fonts.py checks it for Latin, Greek, Cyrillic, Hebrew, and common symbols and emoji.
Other scripts and fonts aren't tested.

In the picture, Hebrew or Arabic names don't move the words and numbers beside them. That's only
tested: where Chromium is installed, test/directions.py measures the order of every line, and of each
tooltip's text when it's set as a line. The report has no such protection, so some viewers show two
neighboring names in each other's columns.

That `--out` isn't the board file is checked on every run. It's proved that no file is saved without
that check, or after a mistake was found in the board.

A board of 100,000 pages and a million phrases takes about 3 seconds and 1 GB, with or without
`--suggest`, or 5 seconds if nearly all of them are spare. Spare links are slow in a very long chain:
20,000 pages in a row, each with a spare button as its only way back, take about 7 seconds.
