# Effort map

This command is for someone who speaks by pressing a switch as a highlight steps through the rows and
then the buttons of a speech board, and for her therapist. It counts the waits and presses on the
cheapest route to every page and phrase, and draws the pages in rings around home. The picture shows
which favorite phrases are buried too deep, which buttons are costly detours, and which pages have no
way back. It can also suggest where to add a button for a favorite that's hard to say.

## An example

You write her board in a text file. This one is examples/small.txt:

    # Lines like this one are comments.
    title: My board
    wait: 1
    press: 2.5
    buried above: 10
    grid: 2 by 3
    favorite: Pizza, please | 6 a day

    page: Home
    | Yes     | No | -> Food
    | Help me |    | I'm hungry -> Food

    page: Food
    | Water | Pizza, please | -> Home

From the top of this project, build the program, and have it save the picture. You can then open
tmp/map.svg in a browser.

    stet build -o tmp/effort-map
    tmp/effort-map examples/small.txt --out tmp/map.svg

To get every count as text, with suggestions, run this:

    tmp/effort-map examples/small.txt --report --suggest

It prints:

    My board
    A wait counts 1, and a press counts 2.5.
    A favorite is buried above 10.

    Favorites
    Effort  Waits  Presses  Phrase         Verdict  Route
        13      3        4  Pizza, please  buried   Home > Food, row 1, button 2

    Suggestions
    Effort  Waits  Presses  Phrase         Verdict  Uses  Saves  Add at
         7      2        2  Pizza, please  ok       6     36     Home, row 2, button 2
    In all, this saves 36 a day.

    Costly detours
    Effort  Waits  Presses  To    Extra  Opens          From
         8      3        2  Food  +1     as many pages  Home, row 2, button 3

    Pages
    Effort  Waits  Presses  Page  Opened from
         0      0        0  Home
         7      2        2  Food  Home, row 1, button 3

    Phrases
    Effort  Waits  Presses  Phrase         Cheapest button
         5      0        2  Yes            Home, row 1, button 1
         6      1        2  No             Home, row 1, button 2
         6      1        2  Help me        Home, row 2, button 1
         8      3        2  I'm hungry     Home, row 2, button 3
        12      2        4  Water          Food, row 1, button 1
        13      3        4  Pizza, please  Food, row 1, button 2

Opening Food takes 2 waits and 2 presses, and "Pizza, please" takes 1 more wait and 2 more presses.
So it costs 3 × 1 + 4 × 2.5 = 13, which is above her limit of 10. In the empty cell on Home it would
cost 7, and since she says it 6 times a day, that would save 36. For a board of a more realistic
size, try examples/maya.txt.

## Options

- `--out FILE` saves the picture or the report. Without it, the command prints what it makes.
- `--report` makes tables of text in place of the picture.
- `--suggest` adds suggestions to either. The board must have a `grid:` line.
- `--detours N` draws up to N detours in place of 6.

The command exits with 1 for a mistake in the board, and with 3 if the output can't be written. It
exits with 2 for a wrong option, a board that can't be read, `--suggest` without a `grid:`, or an
`--out` that would overwrite the board.

## Writing a board

A board is a UTF-8 text file. The first page is home, and everything but a page is optional.

- Each row starts with `|`. `Yes` says a phrase, `-> Food` opens a page, and `I'm hungry -> Food`
  does both. An empty cell still costs a wait, so leave it out if her device skips it.
- Write a row's buttons in the order in which the highlight visits them, even if it moves from right
  to left on her device.
- Only `->` makes a link. Four marks that look like it are mistakes anywhere in a row, a page's
  name, a favorite or a spare phrase: `→`, `-->`, `–>` (with an en dash) and `—>` (with an em dash).
  A title or a comment may have them. Any other arrow, such as `=>` or `➡`, is read as part of a
  phrase.
- Two things that come with a pasted table are mistakes. One is a row that has `--` in it and nothing
  but `|`, `-`, `:` and white space, such as Markdown's `|---|---|`. But `|-|-|` is still two buttons.
  The other is a tab with text on both sides of it within one cell, even if that text is `->`, as
  between a spreadsheet's cells. Other tabs are just spacing.
- `#` starts a comment only at the start of a line. Anywhere else it's text, so
  `favorite: Help # urgent` isn't the button `Help`.
- `wait` and `press` say what one step of the highlight and one press cost her. Each is 1 by default,
  and can be from 0 to 1000000, with up to three decimal places.
- A favorite is buried if it costs more than `buried above`, or without that line, more than the
  board's middle phrase.
- `grid: 2 by 3` says that every page has room for 2 rows of 3 buttons. Give it once, anywhere, with
  whole numbers from 1 to 100. A button outside it is a mistake, and an empty cell there is ignored.
- `| 6 a day` after a favorite gives its uses, a whole number from 0 to 1000. They're 1 if none of
  its lines gives them, and two different numbers for one favorite are a mistake.
- `spare: Goodbye` names a phrase that she would give up. Give any number of these lines, anywhere,
  each with one phrase and no `|` or `->`. They match buttons as favorites do. A repeat is ignored,
  and so is a phrase that no button says. A phrase that's both spare and a favorite is a mistake.
- A grid, uses and spare phrases are always checked, but change nothing else without `--suggest`.

### What matches

Phrases and page names are always matched in the same way, and each is still shown as written.

- Case is ignored, so "US" matches "us", and "ß" matches "ss". That goes for a spare phrase too. The
  Turkish İ and ı don't match i and I.
- `…` matches `...`.
- `“`, `”`, `„` and the Hebrew `״` (U+05F4) match `"`.
- `’`, `‘`, `‛`, `ʼ`, `＇`, `′`, `´`, `` ` `` and the Hebrew `׳` (U+05F3) match `'`.
- An invisible character is dropped, unless it's part of an emoji or of a letter beyond ASCII.
- Accents and other punctuation count. So does whether there's a space, though not how many:
  `Help!` isn't `Help !`.

## Suggestions

With `--suggest`, the report and the picture say where to add a button for each favorite that's
buried, missing or out of reach. No old button is moved, since she has learned where they are, and
only a spare one is replaced. The favorites choose in turn, most uses first, with ties in the
Favorites table's order. Each gets the cheapest free cell that it may have, or "no room" if there's
none.

- A cell is free if it's in the grid, is empty or has a spare button that may go, and wasn't given
  to an earlier favorite. It needn't be written in the file.
- Its page must be one that she can reach, and not one with no way back.
- A buried favorite must go on a page of the route shown for it, where she already looks, and cost
  less than it does now.
- Ties go to an empty cell before a spare one, then to fewer presses, then fewer waits, then the
  earlier page in the file, then the earlier row.

The verdict, "ok" or "buried", goes by the unchanged board's limit, and is "ok" if there's none.
Saves is the fall in effort times the uses, or "-" for a favorite that she can't say today, and the
last line adds it up.

**A new button fills its cell without shifting any other.** It only says its phrase, and opens no
page. Write it in the empty cell, or past the end of a row or a page after as many empty cells and
rows as it takes. Each of those costs a wait, as usual. You can add any of the buttons or all of
them. Without `buried above`, doing so may change the middle phrase, and so which ones are buried.

### Spare phrases

A suggestion may take the cell of a button that says a spare phrase, and the new button then replaces
the old one. With `spare: No` in the example, "Add at" would be "Home, row 1, button 2, in place of
No", spelled as that button has it. If the phrase is on several buttons, any or all of them may go,
so it may then cost more, or be gone.

**A spare button that also opens a page takes its link with it,** since a new button never keeps the
old one's link. For `Goodbye -> Home`, "Add at" ends "in place of Goodbye and its link to Home", with
the page spelled as its `page:` line has it. Such a button stays if she needs that link:
- It's on the route shown to a page, and no other button on its own page opens that one with as many
  waits.
- Without it, a page would have no way back.

Where she needs just one of several such buttons, the costliest stays. Any other link may go, even if
her way back is then longer.

## Reading the picture

Each page that home opens has a wedge, and each page hangs from the one before it on its cheapest
route. The numbers are efforts.

| Mark | Meaning |
|-|-|
| A dot | A page |
| A gold star | A favorite |
| A star on red, beyond the dotted ring | A buried favorite |
| A plus in a square, on a dashed line | A suggested button, at its effort "if added" |
| A black no-entry sign | A page with no way back to home |
| A dashed orange arrow | A button that opens a page for more than its cheapest route |

The panel gives the route to each favorite, and lists the favorites and pages that can't be reached.
With `--suggest`, it also gives each suggestion's page, row and button, any phrase and link that it
replaces, and what it saves. It reads from left to right in any language, and so does a route, with
home first. Each name, phrase or title reads in its own direction, which is that of its first letter.

## Limits

- A printed picture can be hard to read. On one US Letter sheet, the picture of examples/maya.txt
  with suggestions has labels of only about 4 points.
- A favorite can be "ok" by a route that ends on a page with no way back. That page is marked, but
  the favorite's own line has no warning.
- The rules for spare buttons with links are cautious. A favorite can get a costlier cell, or "no
  room", even though such a button could safely have gone.
- In the report, some viewers show two neighboring Hebrew or Arabic names in each other's columns.
- A huge board takes a while. One of 100,000 pages and a million phrases takes about 3 seconds and
  1 GB, with or without `--suggest`, or 5 seconds if nearly all of its phrases are spare.
- Spare buttons with links are slower, and not only in a chain. With 20,000 pages in a row, each with
  a spare button as its only way back, suggesting takes about 7 seconds. With 100,000 pages that each
  open two others and have a spare button to home, `--report --suggest` took 11 seconds, and 3
  without the `spare:` line.

## What's proved

These hold for every board and all weights, in any run that finishes. They're about what the program
counts and chooses, once it has read the board and before it writes the results.

- The route to each page, phrase and favorite, and through each detour, is one that she can take, and
  its waits, presses and effort are exact. So is a detour's extra effort.
- If there's any way to a page, a phrase or a favorite, it has a route, and no way to it is cheaper.
- Every button that she can get to, and that opens a page for more than its cheapest route, is listed
  as a detour, unless it's judged to lead back the way she came.
- A page is found to have no way back exactly when she can get to it and no buttons lead from it to
  home.
- None of her favorites is left out. One is missing only if no button says it, and out of reach only
  if it's on the board and she can't get to any button that says it. If she gives a limit, one that
  she can say is buried exactly when it costs more.
- Every buried, missing or out-of-reach favorite gets one suggestion, and no other does. In its turn,
  it gets the cheapest free cell that it may have, or "no room" if there's none.
- On a page that may have a new button, a spare button that opens no page is never held back.
- A suggestion's cell is empty, or else its button says a spare phrase, which the suggestion names,
  along with the page that the button opens, if any.
- If any or all of the suggested buttons are added, each of those favorites then costs the effort
  that was promised, and every page and every other phrase costs what it did, apart from the spare
  phrases that were replaced. Every page that had a way back still has one, though it may cost more.
- The layout never gives a costlier page a smaller distance from the center than a cheaper one, and
  it puts favorites and suggestions on the same scale as pages.

Each run with `--out` checks that it doesn't name the board file. It's proved that no file is saved
without that check, or after a mistake was found in the board.

The claims are stated in src/promises.stet, src/walks.stet, src/survey.stet, src/suggestions.stet,
src/spares.stet, src/additions.stet, src/layout.stet and src/main.stet. `stet prove --thorough`
proves them.

## What's only tested

`stet test --thorough --scripts` runs the tests. Some compare the program with a slow model, which
tries every walk and every cell on generated boards of six pages. They check these things:

- The picture has every marker, with the right look, and in the right place against the numbered and
  dotted rings. Its wedges, lines, arrows, labels and panel are right too. The tests read the
  finished SVG by its shapes, colors and positions, with the key above.
- The report's tables are right, and both they and the panel say which phrase and link are replaced.
- Ties are broken by the rules, the middle phrase's effort is right, and pages, favorites and detours
  come in the right order.
- A button is judged to lead back the way she came just when it does.
- A spare button that opens a page is held back just when "Spare phrases" above says so.
- Favorites choose their cells in the right order, and each suggestion has the right uses, verdict
  and saving.

The other tests use examples and generated input:

- A board file is read as described, its mistakes are pointed out, and spellings match as "What
  matches" says. The proofs rely on that matching to tell which phrases are the same.
- Labels, markers, arrowheads and the rings' numbers stay in sight, on boards of up to 40 pages.
- Each number in the panel stays on a line with its word, with weights and names of many lengths.
- Words fit their labels, whose widths are estimates. Where Chromium and a font with Arial's widths
  are installed, test/fonts.py checks that for Latin, Greek, Cyrillic, Hebrew, and common symbols and
  emoji. Other scripts and fonts aren't tested.
- In the picture, Hebrew or Arabic names don't move the words and numbers beside them. Where Chromium
  is installed, test/directions.py measures the order of every line, and of each tooltip's text when
  it's set as a line.
