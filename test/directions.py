#!/usr/bin/env python3
"""Has Chromium set pictures with Hebrew and Arabic names, and checks the order of what's seen."""
import random
import re
import unicodedata
from os.path import commonprefix

from browser import draw, measure

# Gives each line of each picture, as its visible characters and how far to the right each one is.
# A tooltip can't be measured, so it's copied to a line that likewise finds its own direction.
MEASURE = r"""
<pre id=found></pre>
<script>
for (const tip of document.querySelectorAll("svg title")) {
  const text = document.createElementNS(tip.namespaceURI, "text");
  text.textContent = tip.textContent;
  text.style.unicodeBidi = "plaintext";
  tip.ownerSVGElement.prepend(text);
}
const characters = text => text.textContent.split("").flatMap((character, index) => {
  if (/[\s\p{Cf}]/u.test(character)) return [];
  const {x, width} = text.getExtentOfChar(index);
  return [[character, x + width / 2]];
});
const lines = svg => [...svg.querySelectorAll("text")].map(characters);
found.textContent = JSON.stringify([...document.querySelectorAll("svg")].map(lines));
</script>
"""

HEBREW_BOARD = """
buried above: 6
favorite: מים
page: בית
| כן | לא | -> אוכל
page: אוכל
| -> בית | מים
"""

# No two words that run against their name are neighbors, so a name's words all go one way.
RIGHT_TO_LEFT = [
    "בית", "מים!", "שָׁלוֹם", "7 ימים", "כיתה 5", "עוד iPad", "(אולי) מחר", "חצי (סוגר",
    "طعام", "كيف حالك؟", "غرفة ١٢", "۴ روز", "ܫܡܫܐ", "ߒߞߏ", "אבגד" * 30 + "!",
    "אני רוצה YouTube עכשיו 2 פעמים Netflix " * 4 + "בבקשה?",
]
LEFT_TO_RIGHT = ["Food", "?!", "404", "٣", "٤٥", "Call סבתא", "Say שלום to אבא " * 8 + "now!"]
NAMES = RIGHT_TO_LEFT + LEFT_TO_RIGHT


def mixed_board(seed):
    """Has routes, detours, pages with no way back or out of reach, and a missing favorite."""
    *pages, lost, also_lost, missing = names = random.Random(seed).sample(NAMES, 9)
    board = f"title: {missing}\n" + "".join(f"favorite: {name}\n" for name in names)
    for page, following in zip(pages, pages[1:] + pages[-1:]):
        board += f"page: {page}\n| {page} | -> {following} | -> {following}\n"
    return board + f"page: {lost}\n| {lost}\npage: {also_lost}\n| {also_lost}\n"


def board_with_room(seed):
    """Has a cell for a missing favorite and for some buried ones, and no room for the rest."""
    *pages, missing = random.Random(seed).sample(NAMES, 6)
    board = f"grid: 1 by 3\nburied above: 0\nfavorite: {missing} | 12 a day\n"
    for page, following in zip(pages, pages[1:] + pages[:1]):
        board += f"favorite: {page} | 3 a day\npage: {page}\n| | {page} | -> {following}\n"
    return board


def board_with_spares(seed):
    """Is full, so each favorite takes the place of a spare phrase, and one takes a link too."""
    page, *names = random.Random(seed).sample(NAMES, 7)
    board = f"grid: 3 by 1\npage: {page}\n"
    for favorite, spare, link in zip(names[:3], names[3:], ["", "", f"-> {page}"]):
        board += f"favorite: {favorite}\nspare: {spare}\n| {spare} {link}\n"
    return board


def is_right_to_left(text):
    return any(unicodedata.bidirectional(character) in ("R", "AL") for character in text)


def places_in(name):
    """A key for each character, and then one for an ellipsis, which sorts them from the left."""
    way = -1 if name in RIGHT_TO_LEFT else 1
    return [
        (way * number, -index if is_right_to_left(word) else index)
        for number, word in enumerate(name.split() + ["…"])
        for index in range(len(word))
    ]


def places(text):
    """The same for a picture's whole text, in which all but her names goes from left to right."""
    found = []
    while (at := len(found)) < len(text):
        within = [()]
        for name in NAMES:
            letters = name.replace(" ", "")
            size = len(commonprefix([letters, text[at:at + len(letters)]]))
            if size == len(letters):
                within = places_in(name)[:size]
            elif size > 0 and text.startswith("…", at + size):
                within = places_in(name)[:size] + places_in(name)[-1:]
        found += [(at, place) for place in within]
    return found


def jumbled(picture):
    """Yields the lines on which something is out of its place."""
    wanted = iter(places("".join(character for line in picture for character, _ in line)))
    for line in picture:
        positions = [x for _, x in sorted((next(wanted), x) for _, x in line)]
        if positions != sorted(positions):
            yield from_the_left(line)


def from_the_left(line):
    return "".join(character for character, _ in sorted(line, key=lambda pair: pair[1]))


boards = [HEBREW_BOARD] + [mixed_board(seed) for seed in range(60)]
pictures = [draw(board) for board in boards]
pictures += [draw(board_with_room(seed), "--suggest") for seed in range(30)]
pictures += [draw(board_with_spares(seed), "--suggest") for seed in range(20)]
assert pictures[-1].count("in place of") == 3
hebrew, *mixed = measure(pictures, MEASURE)
wrong = [line for picture in mixed for line in jumbled(picture)]
assert not wrong, f"{len(wrong)} lines are out of order, such as {sorted(set(wrong), key=len)[:9]}"

route = from_the_left(hebrew[-1])
assert route == "בית"[::-1] + ">" + "אוכל"[::-1] + "·3waits,4presses", route

# Going by Python's tables, any of these would move what's beside it unless it's isolated.
movers = [c for c in map(chr, range(0x20000)) if unicodedata.bidirectional(c) in ("R", "AL", "AN")]
movers = set(movers) - {"\u061c", "\u200f"}  # These are invisible, so they're dropped.
picture = draw("".join(f"favorite: {c} {ord(c)}\n" for c in movers) + "page: Home")
isolate = "[\u2066-\u2068][^<]*?\u2069"
assert movers <= set(picture) and movers.isdisjoint(re.sub(isolate, "", picture))
