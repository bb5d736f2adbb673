# Reviews

## 2027-01-07, at 949f5c5

One small bug, in the panel's layout. I found no wrong count, panic or lost file.

### What I tried
- 6,000 random boards of up to 40 pages, against a separate model of README.md's rules. It had zero
  and huge weights, ties, full grids and spare buttons with links. Efforts, detours, pages with no
  way back and every suggestion agreed, and the panel named the same replaced phrases. No costlier
  page was drawn closer. Adding all or some of the buttons did what was promised.
- Mistakes in `spare:` lines, invisible characters, case beyond ASCII, markup in a phrase, an empty
  file, UTF-16, a board given twice, and the report given as a board.
- `--out` as the board by other names, by both kinds of link and by standard input and output, and a
  full disk. The board was never changed.
- Pictures in Chromium: maya.txt with spare phrases, a Hebrew board, and one of 120 pages.
- 100,000 pages with a million phrases and a spare link on each page: 3 s for the report, and 5 s for
  the picture. A chain of 20,000 spare links took 5 s.

### Bug: a detour's line in the panel parts a number from its word
**Input.** In examples/maya.txt, change `wait: 1` to `wait: 1.125`, and draw the picture. Weights in
milliseconds do it too, such as `wait: 750` and `press: 3000`.

**Right answer.** Under "Food to Snacks", "button 3" is on one line. Rule 8 of NOTES.md says that
each number stays beside the word that says what it counts, and a suggestion's row and button do.

**What it did.** The 3 is alone on the next line:

    Opens as many pages and costs 18.75, not 17.625 · row 2, button
    3

### For the owner to decide
I saw each of these. They look deliberate, or follow from a gap that README.md or NOTES.md names.

1. **"No room" can be given where a spare button could safely go,** though rule 11 says "when there
   really is none". Here Pizza gets "no room". In place of Food's Bye it would cost 5 and not 7, no
   page would cost more, and she could still get home through Chat. That Bye stays so that Chat's
   can go, which no favorite takes.

       grid: 1 by 3
       buried above: 4
       favorite: Pizza
       spare: Bye
       page: Home
       | -> Chat | -> Food | Yes
       page: Chat
       | Bye -> Home | Hi | -> Food
       page: Food
       | Bye -> Home | -> Chat | Pizza

   Likewise, a spare `Hungry -> Food` stays when it's on the route shown to Food, though another
   route costs the same. In neither case is she told why her spare button wasn't used.
2. **A suggestion can take away a link without saying so.** Here the report and the panel say only
   "in place of Bye". Chat loses its button to home, so getting home from there costs 8 and not 2,
   every time. No saving counts that, and the new board's report doesn't show it.

       grid: 1 by 3
       favorite: Help
       spare: Bye
       page: Home
       | -> Chat | Yes | No
       page: Chat
       | Bye -> Home | Hi | -> Jokes
       page: Jokes
       | Ha | Ho | -> Home

3. **Some near spellings make a favorite "missing",** so `--suggest` would add a second button for
   it. `Help!` doesn't match `Help !`, nor `Pizza,please` `Pizza, please`, though NOTES.md says
   "whatever their spacing". Nor do marks that a keyboard may choose for her: `…` and `...`, `“hi”`
   and `"hi"`, or a Hebrew geresh (׳) and the apostrophe that's often typed for it.
4. **In the report, two Hebrew names side by side trade columns** in a viewer that sets text from
   right to left, such as a browser. The Pages table then seems to say that home is opened from the
   page that it opens, and the Phrases table has a page's name under "Phrase". An earlier ticket
   asked for the report to stay as it was.
5. **Without `buried above`, taking the suggestions can bury another favorite.** On one page with A,
   B and C down its third column, B is "ok" at 5. Once two missing favorites are added in row 1, as
   suggested, the middle phrase costs 4, and B is "buried".

## 2027-01-07, at b73745c: a second look

The same code, tried where the review above didn't look. One more small bug, in matching phrases. I
found no wrong count, panic or lost file. The bug above is still open.

### What I tried
- 5,000 boards whose names mix scripts, joiners, direction marks, emoji and markup. Each was refused
  as a mistake, or (2,599 of them) gave well-formed XML with every direction mark closed.
- 1,500 pictures of up to 250 pages, beyond the 40 that the tests cover, with zero weights too. No
  label covered another or a marker, and none of 8,544 arrowheads lay on a marker's center.
- Weights such as `1,500`, `1e3` and `-0`, the largest `buried above`, CR and CRLF line ends,
  Windows-1252, a Markdown table, and maya.txt cut short at every byte.
- `--out` as a folder, a dangling link and a missing folder, and eight runs saving one file at once.
- Printing from Chromium, which fits the picture on one sheet.
- Drawing every detour of 3,000 pages with a row of links on each (3 s), and 30,000 favorites (1 s).

### Bug: an invisible joiner after punctuation makes a favorite "missing"
**Input.** This board, with `--report --suggest`. `<U+200C>` stands for a zero-width non-joiner,
which pasted text can bring, and which a Persian keyboard has a key for.

    grid: 1 by 3
    spare: Bye
    favorite: Wait…<U+200C>
    page: Home
    | Wait… | Yes | Bye

**Right answer.** "Wait…" is "ok" at 2, and needs no new button. NOTES.md says that invisible
characters are dropped "unless they're part of an emoji or of a letter beyond ASCII", and `…` is
neither. With `!` in place of each `…`, that is the answer.

**What it did.** It said "missing, not on any page", and suggested a second "Wait…" in place of Bye.
A favorite is also missing with U+200C after `؟` or `”`, or U+200D after `’` or `…`. And the link
`-> More…<U+200C>` is refused with `there's no page called "More…"`, though there is one.

### For the owner to decide
I saw each of these. None clearly breaks a rule. The numbers go on from the list above.

6. **A favorite can be "ok" by a route that strands her.** Here Help is "ok" at 4, by Home > Art,
   which has no way back. Art is listed as such, but Help's own line has no warning, and the safe
   button on Body, at 5, isn't mentioned.

       buried above: 6
       favorite: Help
       page: Home
       | -> Art | -> Body
       page: Art
       | Help
       page: Body
       | Help | -> Home

7. **Habits from other formats change the findings with no warning.**
   - A Markdown table's `|---|---|` is a row of buttons that say "---", so every row below it costs
     one wait more.
   - Cells pasted from a spreadsheet after one `|`, with tabs between them, are a single button.
   - A comment at the end of a line is part of it, so `favorite: Help # urgent` is "missing".
8. **Ignoring case can give up a different word from the one that she named.** With
   `| us | US | Yes` and `spare: US`, a missing favorite goes "in place of us". Likewise
   `spare: Masse` takes the German "Maße", since ß matches ss, which NOTES.md doesn't say. The report
   does name the word that goes.
9. **A printed picture is hard to read,** though README.md says that it's "for a browser or a
   printer". On US Letter, maya.txt with `--suggest` has its labels and routes in type of about 4
   points. With 40 pages and 40 favorites, it's about 3.
10. **The picture can leave it unclear which name is which.**
    - In maya.txt with `--suggest`, "Snacks" is centered over Art's no-entry sign, and "Art 16, no
      way back" lies under the dot of Snacks. Only short, thin lines say whose they are.
    - "Can you please move me to the left" and "… to the right" are both cut short before they
      differ, and paper has no tooltips. The panel has them whole.
    - The panel lists two pages with no way back, "Food, drinks" and "Art", as "Food, drinks, Art".
