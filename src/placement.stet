// Finds room for level labels beside their markers. Labels aren't turned along the spokes, because
// she may not be able to turn her head or the paper.
import vectors { vec2 }
import ./space { Point, Rect, Space }

// A label never covers what's `solid`, and only covers a line if there's no other room nearby.
pub type Placer { solid: Space, lines: Space }

pub fn Placer.new() -> Placer { Placer { solid: Space(), lines: Space() } }

pub fn Placer.keep_clear(edit self, rect: Rect) { @solid.occupy(rect) }

pub fn Placer.add_line(edit self, points: [Point]) {
  for point in points { @lines.occupy(Rect.around(point, 4, 4)) }
}

// Says how much a new line through these points would run into. Covering a marker is much worse
// than crossing a line.
pub fn Placer.clutter(self, points: [Point]) -> Int {
  points.sum(point => {
    rect = Rect.around(point, 12, 12)
    10 * min(@solid.count_overlaps(rect), 1) + min(@lines.count_overlaps(rect), 1)
  })
}

const nearest_gap = 12.0

// Takes the nearest room that it can find. There's always some, since the map has an edge.
pub fn Placer.place(edit self, marker: Point, width: F64, height: F64) -> Rect {
  var gap = nearest_gap
  loop {
    free = candidates(marker, gap, width, height).filter(rect => @solid.is_free(rect))
    if free.min_by(rect => @lines.count_overlaps(rect)) is some(best) {
      @solid.occupy(best.grown(2))
      return best
    }

    gap += max(8.0, gap / 8)
  }
}

// Returns the places at a distance from the marker, starting with those that face away from home.
fn candidates(marker: Point, gap: F64, width: F64, height: F64) -> List<Rect> {
  sides = directions.sorted_by(((x, y)) => -(x * marker.x + y * marker.y) / x.hypot(y))
  sides.map(((x, y)) => {
    offset = vec2(x * (gap + width / 2), y * (gap + height / 2))
    Rect.around(marker + offset, width, height)
  })
}

// Places around a square, which are scaled to suit the label.
const directions: List<(F64, F64)> = [
  (1, 0),
  (1, 0.5),
  (0.6, 1),
  (0, 1),
  (-0.6, 1),
  (-1, 0.5),
  (-1, 0),
  (-1, -0.5),
  (-0.6, -1),
  (0, -1),
  (0.6, -1),
  (1, -0.5),
]

test "a label goes on the side away from home, unless a line is there" {
  var placer = Placer()
  expect placer.place(vec2(100.0, 0.0), 60, 20)
    == Rect { left: 112, top: -10, right: 172, bottom: 10 }

  placer.add_line([vec2(-150.0, 0.0)])
  expect not placer.place(vec2(-100.0, 0.0), 60, 20).overlaps(Rect.around(vec2(-150.0, 0.0), 4, 4))
}

test "no label covers another, or a marker" (labels: List<(i8, i8, u8)>) {
  var placer = Placer(), taken = List<Rect>()
  for (x, y, _) in labels { taken.push(Rect.around(vec2(F64(x), F64(y)), 20, 20)) }
  for marker in taken { placer.keep_clear(marker) }

  for (x, y, width) in labels {
    rect = placer.place(vec2(F64(x), F64(y)), F64(width), 20)
    expect not taken.any(other => other.overlaps(rect))
    taken.push(rect)
  }
}
