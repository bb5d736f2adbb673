#!/usr/bin/env python3
"""Has Chromium set pictures with Hebrew and Arabic names, and checks the order of what's seen."""
from browser import draw, measure

# Gives each line of each picture, as its visible characters and how far to the right each one is.
MEASURE = r"""
<pre id=found></pre>
<script>
const characters = text => text.textContent.split("").flatMap((character, index) => {
  if (/[\s\p{Cf}]/u.test(character)) return [];
  const {x, width} = text.getExtentOfChar(index);
  return [[character, x + width / 2]];
});
const lines = svg => [...svg.querySelectorAll("text")].map(characters);
found.textContent = JSON.stringify([...document.querySelectorAll("svg")].map(lines));
</script>
"""

HEBREW_BOARD = """
buried above: 6
favorite: מים
page: בית
| כן | לא | -> אוכל
page: אוכל
| -> בית | מים
"""


def from_the_left(line):
    return "".join(character for character, _ in sorted(line, key=lambda pair: pair[1]))


[hebrew] = measure([draw(HEBREW_BOARD)], MEASURE)
route = from_the_left(hebrew[-1])
assert route == "בית"[::-1] + ">" + "אוכל"[::-1] + "·3waits,4presses", route
