# Notes

## Rules that must always hold
1. The effort shown is exactly my waits and presses on a route that I can really take, weighted as I
   chose.
2. No route is cheaper than the one shown, even one that opens fewer pages, and each page hangs from
   that route.
3. A costlier page is never drawn closer to the center than a cheaper one.
4. A page is marked "no way back" exactly when I can get to it and no buttons lead from it to home.
5. None of my favorites is left out. Each is shown at its cheapest button, or I'm told that it's
   missing or out of reach. It's never "missing" only because of the marks that README.md says match,
   or an invisible character after punctuation.
6. My board file is never overwritten, and a mistake in it is pointed out and never guessed at. So
   `→`, `-->`, `–>` or `—>` in a row, a page's name or a favorite is always pointed out, and never
   counted as a link or a phrase.
7. In the picture, each number stays beside the word that says what it counts, whatever language my
   board is in, and however a line of the panel wraps.
8. If I add any or all of the suggested buttons, each of those favorites then costs exactly what was
   promised, every page and every other phrase costs what it did, and no page loses its last way
   back. Only a spare phrase whose button was replaced may cost more, or be gone.
9. No cell is suggested twice, and a button is only ever replaced if I named its phrase as spare.
   Both the report and the panel tell me which phrase goes, and which page it opened, if any.
10. Every buried, missing or out-of-reach favorite gets one suggestion, and is never refused a
    cheaper cell, empty or spare, that it may have. It gets "no room" only when no cell is free under
    README.md's rules, which are cautious about spare links.

## Other rules

### Reading a board
- Only the first mistake in a board is reported. Reading stops at a line that can't be read, so a
  `grid:` below it isn't applied, and no link is checked. On one row, a link to no page comes before
  a button outside the grid.
- Names and phrases can't contain `|`, `->` or control characters.
- A soft line break (U+2028 or U+2029) is a mistake, since it may or may not be meant to end a row.
- A grid and uses are written in the digits 0 to 9, with no sign, comma or point. Their words, "by"
  and "a day", match whatever their case, as a setting's name does.
- An invisible character inside one of the four refused arrows doesn't hide it, and a joiner that's
  left over after a whole emoji is dropped.
- A symbol matches, and is shown as written, whether or not it's marked to be shown as an emoji.
- Two pages whose names match, such as "More…" and "More...", are refused as one page given twice.

### Counting and choosing
- The highlight starts on the first row of a page, and on the first button of a row, with no pause
  before it. Every choice takes two presses, even in a row with one button.
- Every route starts from home. A page stays open after a phrase is spoken, unless the button names
  another page. A button that goes back to "wherever I was" has to be written as a link to one page.
- Of two routes with the same effort, the one with fewer presses wins, then the one with fewer waits,
  and then the one whose last button is earlier in the file.
- One button says all of a favorite. It isn't built from several, as in "I want" and then "juice".
- A button that only opens a page doesn't say the page's name, so it isn't a match for a favorite.
- The middle phrase is the median of the different phrases that she can reach, or the cheaper of the
  middle two.
- Which spare buttons stay for their links is settled before any favorite chooses, so that any or all
  of the others can go.

### Listing and drawing
- A phrase that's on several buttons, or a favorite that's given twice, is listed once.
- Favorites are listed with the worst off first: missing, out of reach, and then by effort.
- Detours that open fewer pages than the cheapest route come first, since they look like shortcuts,
  then those that open as many, and then the rest. Each group starts with the greatest extra effort.
  The picture draws the first few, and the report lists them all.
- A page that can't be reached isn't in the rings.
- The rings reach as far as the costliest suggestion, and the wedges make room for each one, so the
  same page may be in a different place with `--suggest`.
- Labels stay level and don't cover each other, a marker or an arrowhead. A long one is cut short,
  and the marker's tooltip has all of it. A phrase has a quotation mark at each end, even then.
- When a line of the panel wraps, a clause with a number in it moves to the next line whole. So do a
  route's two counts, and a row with its button. Her own names and phrases wrap at any space, even
  beside a number.
- A name in Arabic digits is set apart like one in Arabic letters, since it too could turn a route
  round.
