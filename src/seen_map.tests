// Reads a finished SVG as she would, by its shapes, colors and positions, with README.md's key. It
// shares no code with what draws the picture.
import html { Tag }

pub data Point { x: F64, y: F64 }

pub const center = Point { x: 0, y: 0 }

pub fn Point.distance(self, other: Point) -> F64 { (@x - other.x).hypot(@y - other.y) }

// The file rounds each coordinate to a hundredth of a pixel.
pub fn is_about(a: F64, b: F64) -> Bool { (a - b).abs() < 0.02 }

pub fn Point.is_at(self, other: Point) -> Bool { is_about(@distance(other), 0) }

// An element of the file, with what's inside it.
pub type Shape { tag: Tag, text: Text = "", parts: List<Shape> = [] }

pub type SeenMap { shapes: List<Shape>, pub readonly view: Area }

pub fn SeenMap.new(file: Str) -> SeenMap {
  var open: List<Shape> = [Shape { tag: Tag { name: "file" } }]
  for token in html.tokens(file) {
    match token {
      :start(tag) if tag.is_self_closing => open[open.size - 1].parts.push(Shape { tag })
      :start(tag) => open.push(Shape { tag })
      :text(text) => open[open.size - 1].text += text
      :end(name) => {
        shape = open.remove(open.size - 1)
        expect shape.tag.name == name
        open[open.size - 1].parts.push(shape)
      }
      :comment(_) => {}
    }
  }

  root = open[0].parts[0]
  [left, top, width, height] = numbers(root.get("viewbox")) else panic("expected a view")
  SeenMap { shapes: root.parts, view: area_at(left, top, width, height) }
}

fn Shape.get(self, attribute: Str) -> Str { @tag.get(attribute) else "" }

fn Shape.number(self, attribute: Str) -> F64 { numbers(@get(attribute))[0] }

fn numbers(text: Str) -> List<F64> {
  text.words().map(word => word.to_float() else panic("expected a number"))
}

pub type Color = black | white | red | orange | gold | other

// Names a color as a person would, so that a change of shade passes and a change of meaning
// doesn't.
fn Shape.color(self, attribute: Str) -> Color {
  rgb = Int(@get(attribute).trim_prefix("#").parse_digits(16) else return :other)
  color_name(rgb >> 16, (rgb >> 8) & 255, rgb & 255)
}

table color_name(red: Int, green: Int, blue: Int) -> Color {
  ..80  | ..80     | ..80  => :black
  240.. | 240..    | 240.. => :white
  180.. | ..60     | ..100 => :red
  180.. | 60..150  | ..100 => :orange
  180.. | 150..245 | ..200 => :gold
  _     | _        | _     => :other
}

// Where a group's transform puts its middle.
fn Shape.position(self) -> Point {
  var at = center, turn = 0.0
  for step in @get("transform").split(')') {
    (name, some(arguments)) = step.trim().cut('(') else continue
    match (name, numbers(arguments)[..]) {
      ("rotate", [degrees]) => turn += degrees.to_radians()
      ("translate", [x, y]) => {
        at.x += x * turn.cos() - y * turn.sin()
        at.y += x * turn.sin() + y * turn.cos()
      }
      else => panic("unknown transform")
    }
  }

  expect turn == 0  // Or else a no-entry sign would be tipped over.
  at
}

pub type Look =
  | dot
  | no_entry
  | gold_star
  | star_on_red
  | boxed_plus
  | broken_circle
  | dotted_line
  | arrow

type Figure = disc | box | bar | plus | star | other

fn Shape.figure(self) -> Figure {
  if @tag.name == "circle" { return :disc }
  if @tag.name == "rect" { return :box }
  if @get("d").contains("H") and @get("d").contains("V") { return :plus }
  if @get("d").count("L") == 9 { :star } else if @get("d").contains("H") { :bar } else { :other }
}

fn Shape.look(self) -> Look {
  if @parts.any(part => part.is_arrow()) { return :arrow }
  figures = @parts
    .filter(part => part.tag.name != "title")
    .map(part => (part.figure(), part.color("fill"), part.color("stroke")))
  match figures[..] {
    [(:disc, :other, :white)] => :dot
    [(:disc, :black, _), (:bar, _, :white)] => :no_entry
    [(:star, :gold, _)] => :gold_star
    [(:disc, :red, _), (:star, :white, _)] => :star_on_red
    [(:box, :white, :black), (:plus, _, :black)] => :boxed_plus
    [(:disc, :other, :red)] => :broken_circle
    [(:bar, _, :red)] if @parts[0].is_dotted() => :dotted_line
    else => panic("this marker isn't in the key")
  }
}

pub data Marker { look: Look, at: Point, tip: Text }

// Home's disc isn't among these.
pub fn SeenMap.markers(self) -> List<Marker> {
  @shapes.filter_map(shape => {
    title = try shape.parts.first_where(part => part.tag.name == "title")
    if shape.position() == center { return none }
    Marker { look: shape.look(), at: shape.position(), tip: title.text }
  })
}

// A marker's tooltip starts with its name.
pub fn SeenMap.find_marker(self, name: Str) -> Marker? {
  try @markers().first_where(marker => marker.tip.starts_with("{name}: effort"))
}

pub fn SeenMap.marker(self, name: Str) -> Marker { @find_marker(name) else panic("no marker") }

// The words in every element of one kind, such as "text", wherever it is.
pub fn SeenMap.words_in(self, element: Str) -> List<Text> { words_among(@shapes, element) }

fn words_among(shapes: [Shape], element: Str) -> List<Text> {
  shapes.flat_map(shape => {
    if shape.tag.name == element { [shape.text] } else { words_among(shape.parts, element) }
  })
}

pub data Ring { radius: F64, effort: F64, digits: Area }

// A ring's number stands on top of it.
pub fn SeenMap.rings(self) -> List<Ring> {
  circles = @shapes.filter(shape => shape.tag.name == "circle" and shape.get("fill") == "none")
  circles.map(circle => {
    radius = circle.radius_around_center()
    number = @shapes.first_where(shape => {
      shape.tag.name == "text" and shape.number("x") == 0 and 0 < -shape.number("y") - radius < 8
    }) else panic("a ring has no number")

    // These are the proportions of Arial's digits.
    height = 0.72 * number.number("font-size")
    width = 0.556 * number.number("font-size") * F64(number.text.size)
    digits = area_at(-width / 2, number.number("y") - height, width, height)
    Ring { radius, effort: numbers(number.text)[0], digits }
  })
}

fn Shape.radius_around_center(self) -> F64 {
  expect @get("cx") == "" and @get("cy") == "" and @get("transform") == ""
  @number("r")
}

// One command of a path, such as `L3 4`.
data Step { command: Char, numbers: List<F64> }

fn Shape.steps(self) -> List<Step> {
  var steps = List<(Char, Text)>()
  for c in @get("d").chars {
    if c is 'A'..='Z' { steps.push((c, "")) } else { steps[steps.size - 1].1.push_char(c) }
  }

  steps.map(((command, text)) => Step { command, numbers: numbers(text) })
}

fn Step.end(self) -> Point {
  [x, y] = @numbers.last_items(2) else panic("this step has no point")
  Point { x, y }
}

// In degrees, clockwise from the top.
pub fn Point.angle(self) -> F64 { 180 - @x.atan2(@y).to_degrees() }

// Returns how many degrees an arc turns. Its flags could put its middle at either of two points,
// and this expects the center.
fn turn_around_center(from: Point, arc: Step) -> F64 {
  [radius_x, radius_y, _, is_large, is_clockwise, _, _] = arc.numbers else panic("expected an arc")
  for radius in [radius_y, from.distance(center), arc.end().distance(center)] {
    expect is_about(radius, radius_x)
  }

  change = (arc.end().angle() - from.angle()) * (if is_clockwise == 1 { 1.0 } else { -1.0 })
  turn = if change < 0 { change + 360 } else { change }
  expect is_about(turn, 180) or (is_large == 1) == (turn > 180)
  turn
}

// The radius of the red dotted ring, if there is one.
pub fn SeenMap.limit(self) -> F64? {
  ring = try @shapes.first_where(shape => shape.is_dashed() and shape.color("stroke") == :red)
  expect ring.is_dotted()
  [start, first, second] = ring.steps() else panic("expected two arcs")
  turn = turn_around_center(start.end(), first) + turn_around_center(first.end(), second)
  expect is_about(turn, 360) and first.numbers[4] == second.numbers[4]
  start.end().distance(center)
}

fn Shape.is_dashed(self) -> Bool { @get("stroke-dasharray") != "" }

// Dashes look like dots if they're shorter than the line is wide, and the gaps are longer.
fn Shape.is_dotted(self) -> Bool {
  [dash, gap] = numbers(@get("stroke-dasharray")) else return false
  dash < @number("stroke-width") < gap
}

// Counts them on the map and in the panel.
pub fn SeenMap.count_dotted_lines(self) -> Int { count_dotted(@shapes) }

fn count_dotted(shapes: [Shape]) -> Int {
  shapes.sum(shape => if shape.is_dotted() { 1 } else { count_dotted(shape.parts) })
}

// How far out the wedges are pale.
pub fn SeenMap.pale_radius(self) -> F64 {
  disc = @shapes.first_where(shape => shape.figure() == :disc and shape.get("fill-opacity") != "")
    else panic("nothing is pale")
  disc.radius_around_center()
}

// Whether the paper, the wedges and their pale part are painted first, so that they veil nothing.
pub fn SeenMap.is_background_behind(self) -> Bool {
  [_title, paper, wedges, pale, ..] = @shapes else return false
  (paper.tag.name, wedges.tag.name, pale.tag.name) == ("rect", "g", "circle")
    and @shapes[4..].all(shape => shape.get("fill-opacity") == "")
}

pub data Wedge { from: F64, to: F64, radius: F64 }

pub fn SeenMap.wedges(self) -> List<Wedge> {
  group = @shapes.first_where(shape => shape.tag.name == "g" and shape.get("fill-opacity") != "")
    else panic("there's no group of wedges")
  group.parts.map(path => {
    [tip, side, arc, _] = path.steps() else panic("expected a wedge")
    expect tip.end() == center
    from = side.end().angle()
    to = from + turn_around_center(side.end(), arc)
    Wedge { from, to, radius: side.end().distance(center) }
  })
}

pub data Line { from: Point, to: Point }

// The solid lines, which go round the center and then straight out.
pub fn SeenMap.lines(self) -> List<Line> {
  group = @shapes.first_where(shape => shape.tag.name == "g" and shape.get("fill") == "none")
    else panic("there's no group of lines")
  group.parts.flat_map(same_width => same_width.parts.map(path => path.elbow()))
}

pub fn SeenMap.dashed_lines(self) -> List<Line> {
  @shapes
    .filter(shape => shape.tag.name == "g" and shape.is_dashed() and shape.get("fill") == "none")
    .flat_map(group => group.parts.map(path => path.elbow()))
}

fn Shape.elbow(self) -> Line {
  steps = @steps()
  if steps[1].command == 'A' { _ = turn_around_center(steps[0].end(), steps[1]) }
  Line { from: steps[0].end(), to: steps[steps.size - 1].end() }
}

// The dashed orange arrows, each from its tail to its point.
pub fn SeenMap.arrows(self) -> List<Line> {
  @shapes.filter(shape => shape.is_arrow()).map(arrow => {
    Line { from: arrow.parts[0].steps()[0].end(), to: arrow.parts[1].steps()[0].end() }
  })
}

// The three corners and the middle of each arrow's head.
pub fn SeenMap.arrowhead_points(self) -> List<Point> {
  @shapes.filter(shape => shape.is_arrow()).flat_map(arrow => {
    corners = arrow.parts[1].steps()[..3].map(step => step.end())
    corners + [Point { x: corners.sum(each => each.x) / 3, y: corners.sum(each => each.y) / 3 }]
  })
}

fn Shape.is_arrow(self) -> Bool {
  [shaft, head] = @parts else return false
  shaft.is_dashed() and shaft.color("stroke") == :orange and head.color("fill") == :orange
}

pub data Area { left: F64, top: F64, right: F64, bottom: F64 }

pub fn Area.has(self, point: Point) -> Bool { @distance(point) == 0 }

pub fn Area.distance(self, point: Point) -> F64 {
  point.distance(Point { x: point.x.clamp(@left, @right), y: point.y.clamp(@top, @bottom) })
}

pub fn Area.is_apart_from(self, other: Area) -> Bool {
  @right <= other.left or other.right <= @left or @bottom <= other.top or other.bottom <= @top
}

fn area_at(left: F64, top: F64, width: F64, height: F64) -> Area {
  Area { left, top, right: left + width, bottom: top + height }
}

fn Shape.corner(self) -> Point { Point { x: @number("x"), y: @number("y") } }

pub data Label { area: Area, color: Color, words: List<Text>, points_to: Point }

// A label is a rounded box, the words in it, and the thin line that ends in it.
pub fn SeenMap.labels(self) -> List<Label> {
  texts = @shapes.filter(shape => shape.tag.name == "text")
  leaders = @shapes.filter(shape => shape.tag.name == "path" and not shape.is_dashed())
  @shapes.filter(shape => shape.get("rx") != "").map(pill => {
    area = area_at(pill.number("x"), pill.number("y"), pill.number("width"), pill.number("height"))
    [leader] = leaders.filter(path => area.has(path.steps()[1].end()))
      else panic("expected one line to a label")
    Label {
      area,
      color: pill.color("fill"),
      words: texts.filter(text => area.has(text.corner())).map(text => text.text),
      points_to: leader.steps()[0].end(),
    }
  })
}

fn SeenMap.panel_shapes(self) -> [Shape] {
  start = @shapes.find_where(shape => shape.get("font-size") == "32") else panic("there's no title")
  @shapes[start..]
}

// The panel's lines as they wrap, without the notes at their right.
pub fn SeenMap.panel_lines(self) -> List<Text> {
  @panel_shapes().filter(shape => shape.get("text-anchor") == "start").map(shape => shape.text)
}

// The panel as one run of text, in reading order, with each small marker named in brackets.
pub fn SeenMap.panel(self) -> Text {
  var pieces = List<(Point, Text)>(), level = -F64.infinity()
  for shape in @panel_shapes() {
    is_text = shape.tag.name == "text"
    at = if is_text { shape.corner() } else { shape.position() }
    expect @view.has(at)

    // A marker's middle is a little above the baseline of the text beside it.
    if (at.y - level).abs() > 8 { level = at.y }
    pieces.push(
      (Point { x: at.x, y: level }, if is_text { shape.text } else { "[{shape.look().name}]" })
    )
  }

  pieces.sorted_by(((at, _)) => (at.y, at.x)).map(piece => piece.1).join(" ")
}
