#!/usr/bin/env python3
"""Has Chromium set the built program's pictures in real fonts, and checks that the words fit."""
from pathlib import Path

from browser import draw, measure, skip

# Latin, Greek, Cyrillic, Hebrew, Vietnamese, punctuation, money, arrows, symbols and faces.
RANGES = [
    (0x21, 0x17F), (0x386, 0x3CE), (0x400, 0x45F), (0x5D0, 0x5EA), (0x1EA0, 0x1EF9),
    (0x2010, 0x2030), (0x20A0, 0x20BF), (0x2190, 0x21AA), (0x2600, 0x27BF), (0x1F600, 0x1F64F),
]
EMOJI = ["❤\ufe0f", "‼\ufe0f", "↔\ufe0f", "1\ufe0f\u20e3", "👍🏽", "👩\u200d🏫", "🇨🇦"]

MEASURE = """
<pre id=found></pre>
<script>
const box = shape => {
  const {x, y, width, height} = shape.getBBox();
  return {words: shape.textContent, left: x, right: x + width, top: y, bottom: y + height,
          x: +shape.getAttribute("x"), y: +shape.getAttribute("y")};
};
const pen = document.createElement("canvas").getContext("2d");
pen.font = "1000px " + document.querySelector("svg").getAttribute("font-family");
found.textContent = JSON.stringify({
  has_arial_widths: Math.round(pen.measureText("@").width) == 1015,
  pictures: [...document.querySelectorAll("svg")].map(svg => ({
    paper: box(svg.querySelector("rect")),
    labels: [...svg.querySelectorAll("rect[rx]")].map(box),
    texts: [...svg.querySelectorAll("text")].map(box),
  })),
});
</script>
"""


def draw_names(names):
    """Each name is a page, which is bold, and a favorite, which isn't."""
    board = "buried above: 1000\npage: Home\n" + "".join(f"| {name} -> {name}\n" for name in names)
    board += "".join(f"favorite: {name}\npage: {name}\n| -> Home\n" for name in names)
    return draw(board)


def misfits(picture):
    """Yields the words that leave their label or the paper, or run into others on their line."""
    for text in picture["texts"]:
        frames = [picture["paper"]] + [
            label for label in picture["labels"]
            if label["left"] < text["x"] < label["right"]
            and label["top"] < text["y"] < label["bottom"]
        ]
        spills = any(text["left"] < box["left"] or text["right"] > box["right"] for box in frames)
        collides = any(
            abs(other["y"] - text["y"]) < 2
            and text["x"] < other["x"]
            and text["right"] + 2 > other["left"]
            for other in picture["texts"]
        )
        if spills or collides:
            yield text["words"]


characters = [chr(code) for first, last in RANGES for code in range(first, last + 1)]
characters = [c for c in characters if c.isprintable() and c not in "|→"] + EMOJI
# The number keeps a capital's name apart from its small letter's.
names = [f"{c * 60} {number}" for number, c in enumerate(characters)]

pictures = [draw_names(names[at:at + 20]) for at in range(0, len(names), 20)]
# Only a title may have this arrow.
pictures.append(draw(f"title: {'→' * 60}\npage: Home"))
example = (Path(__file__).parent / "../examples/maya.txt").read_text("utf-8")
found = measure(pictures + [draw(example), draw(example, "--suggest")], MEASURE)
if not found["has_arial_widths"]:
    skip("there's no font with Arial's widths")

assert sum(len(picture["labels"]) for picture in found["pictures"]) > 2 * len(names)
too_wide = sorted({words[:3] for picture in found["pictures"] for words in misfits(picture)})
assert not too_wide, f"{len(too_wide)} texts don't fit, which start: {' '.join(too_wide)}"
