// Points and rectangles on the map, in pixels from its center, with y growing downward.
import vectors { Vec2, vec2 }

pub type Point = Vec2<F64>

// The angle is in degrees, clockwise from the top.
pub fn polar(radius: F64, angle: F64) -> Point {
  vec2(radius * angle.to_radians().sin(), -radius * angle.to_radians().cos())
}

// Returns the point at a distance from `from`, in the direction of a different point.
pub fn toward(from: Point, to: Point, distance: F64) -> Point {
  from + (to - from).scale(distance / (to - from).length())
}

// Returns points along a line, given the point at each share of its length. They're a few pixels
// apart, or further on a long line, so that a huge map doesn't need too many.
pub fn along(length: F64, point_at: fn(F64) -> Point) -> List<Point> {
  count = (length / 7).to_int_clamped(1, 24)
  List.filled_by(count, index => point_at((F64(index) + 0.5) / F64(count)))
}

pub data Rect { left: F64, top: F64, right: F64, bottom: F64 }

pub fn Rect.around(center: Point, width: F64, height: F64) -> Rect {
  Rect {
    left: center.x - width / 2,
    top: center.y - height / 2,
    right: center.x + width / 2,
    bottom: center.y + height / 2,
  }
}

pub fn Rect.overlaps(self, other: Rect) -> Bool {
  @left < other.right and other.left < @right and @top < other.bottom and other.top < @bottom
}

pub fn Rect.grown(self, by: F64) -> Rect {
  Rect { left: @left - by, top: @top - by, right: @right + by, bottom: @bottom + by }
}

pub fn Rect.joined(self, other: Rect) -> Rect {
  Rect {
    left: min(@left, other.left),
    top: min(@top, other.top),
    right: max(@right, other.right),
    bottom: max(@bottom, other.bottom),
  }
}

pub fn Rect.nearest_to(self, point: Point) -> Point {
  vec2(point.x.clamp(@left, @right), point.y.clamp(@top, @bottom))
}

// Remembers which rectangles are taken. They're filed under the squares of a grid, so a question
// only has to look at its neighbors.
pub type Space { taken: Map<(Int, Int), List<Rect>> }

const square_side = 96.0

pub fn Space.new() -> Space { Space { taken: Map() } }

pub fn Space.is_free(self, rect: Rect) -> Bool { @count_overlaps(rect) == 0 }

// A rectangle that's filed under two squares may count twice.
pub fn Space.count_overlaps(self, rect: Rect) -> Int {
  squares(rect).sum(square => {
    if @taken.get(square) is some(rects) { rects.count(other => other.overlaps(rect)) } else { 0 }
  })
}

pub fn Space.occupy(edit self, rect: Rect) {
  for square in squares(rect) { @taken.get_or_insert(square, []).push(rect) }
}

fn squares(rect: Rect) -> List<(Int, Int)> {
  var found = List<(Int, Int)>()
  for x in grid_line(rect.left)..=grid_line(rect.right) {
    for y in grid_line(rect.top)..=grid_line(rect.bottom) { found.push((x, y)) }
  }

  found
}

fn grid_line(coordinate: F64) -> Int {
  (coordinate / square_side).floor().to_int() else panic("the map's coordinates are finite")
}

test "a rectangle is free just when it overlaps none that's taken" (boxes: List<(i8, i8, u8, u8)>) {
  var space = Space(), taken = List<Rect>()
  for (x, y, width, height) in boxes {
    rect = Rect.around(vec2(F64(x) * 3, F64(y) * 3), F64(width), F64(height))
    expect space.is_free(rect) == not taken.any(other => other.overlaps(rect))
    space.occupy(rect)
    taken.push(rect)
  }
}
