# Notes

## Open questions about the spec
There are none.

## Rules that must always hold
1. The effort shown is exactly my waits and presses on a route that I can really take, weighted as I
   chose.
2. No route is cheaper than the one shown, even one that opens fewer pages, and each page hangs from
   that route.
3. A costlier page is never drawn closer to the center than a cheaper one.
4. A page is marked "no way back" exactly when I can get to it and no buttons lead from it to home.
5. None of my favorites is left out. Each is shown at its cheapest button, or I'm told that it's
   missing or out of reach.
6. My board file is never overwritten, and a mistake in it is pointed out and never guessed at.
7. A row, a page's name or a favorite with `→`, `-->`, `–>` or `—>` in it is always pointed out, and
   never counted as a link or a phrase.
8. In the picture, each number stays beside the word that says what it counts, whatever language my
   board is in, and however a line of the panel wraps.
9. If I add any or all of the suggested buttons, each of those favorites then costs exactly what was
   promised, and every page and every other phrase costs what it did. Only a spare phrase whose
   button was replaced may cost more, or be gone.
10. No cell is suggested twice or has a button that isn't spare, and no favorite is refused a cheaper
    cell, empty or spare, that it may have.
11. Every buried, missing or out-of-reach favorite gets one suggestion, or "no room" when no cell
    is free under README.md's rules, which are cautious about spare links.
12. A button is only ever replaced if I named its phrase as spare, and both the report and the panel
    tell me which phrase goes. If it takes away a link, they both tell me which page that opened.
13. Adding suggested buttons never takes away a page's last way back.
14. Spare phrases change nothing in the report or the picture of a board with no `spare:` line, or
    without `--suggest`.
15. A favorite is never "missing" only because of the marks that README.md says match, or an
    invisible character after punctuation.

## Other rules
- The highlight starts on the first row of a page, and on the first button of a row, with no pause
  before it. Every choice takes two presses, even in a row with one button.
- Her device stops on empty cells, so each one before a suggested button costs a wait.
- Every route starts from home. A page stays open after a phrase is spoken, unless the button names
  another page. A button that goes back to "wherever I was" has to be written as a link to one page.
- Unless she gives a limit, a favorite is buried when it costs more than the board's middle phrase.
- A costly detour is a button that leads on to a page, and not back along the way she came, for more
  effort than that page's cheapest route.
- One button says all of a favorite. It isn't built from several, as in "I want" and then "juice".
- Of two routes with the same effort, the one with fewer presses wins, then the one with fewer waits,
  and then the one whose last button is earlier in the file.
- Invisible characters, such as a zero-width space, a soft hyphen or a direction mark, are dropped,
  unless they're part of an emoji or of a letter beyond ASCII. So they go after any punctuation,
  digit or other symbol, and so does a joiner that's left over after a whole emoji. A symbol matches,
  and is shown as written, whether or not it's marked to be shown as an emoji.
- A button that only opens a page doesn't say the page's name, so it isn't a match for a favorite.
- A phrase that's on several buttons, or a favorite that's given twice, is listed once.
- The middle phrase is the median of the different phrases that she can reach, or the cheaper of the
  middle two.
- A page that can't be reached isn't in the rings, and isn't marked "no way back".
- Detours that open fewer pages than the cheapest route come first, since they look like shortcuts,
  then those that open as many, and then the rest. Each group starts with the greatest extra effort.
  The picture draws the first few, and the report lists them all.
- Favorites are listed with the worst off first: missing, out of reach, and then by effort.
- A name in Arabic digits is set apart like one in Arabic letters, since it too could turn a route
  round.
- When a route in the panel wraps, its counts move to the next line together. So do a row and its
  button, a suggestion's uses, what it saves, and any other clause with a number in it. Her own
  names and phrases wrap at any space, even beside a number.
- Labels stay level and don't cover each other, a marker or an arrowhead. A long one is cut short,
  and the marker's tooltip has all of it. A phrase has a quotation mark at each end, even then.
- Names and phrases can't contain `|`, `->` or control characters. Only the first mistake in a board
  is reported. Reading stops at a line that can't be read, so a `grid:` below it isn't applied.
- A grid and uses are written in the digits 0 to 9, with no sign, comma or point. Their words, "by"
  and "a day", match whatever their case, as a setting's name does.
- The rings reach as far as the costliest suggestion, and the wedges make room for each one, so the
  same page may be in a different place with `--suggest`.
- Where she needs just one of several spare buttons' links, the one in the costliest cell stays. That
  is settled before any favorite chooses, so that any or all of the others can go.
- An invisible character inside one of the four refused arrows doesn't hide it.
- A soft line break (U+2028 or U+2029) is a mistake, since it may or may not be meant to end a row.
