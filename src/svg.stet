// Small pieces of SVG that the map and its key share.
import markup
import ./space { Point, Rect }

pub const ink = "#22303c"
pub const faint_ink = "#5d6b78"
pub const paper = "#fffdf8"
pub const gold = "#f7c325"
pub const orange = "#d9620a"
pub const crimson = "#c01745"

// Some shapes, and a rectangle that holds them.
pub data Drawing { shapes: Html, bounds: Rect }

pub fn Drawing.under(self, above: Drawing) -> Drawing {
  Drawing { shapes: Html.join([@shapes, above.shapes]), bounds: @bounds.joined(above.bounds) }
}

pub fn document(title: Str, drawing: Drawing) -> Text {
  Rect { left, top, right, bottom } = drawing.bounds
  (x, y, width, height) = (number(left), number(top), number(right - left), number(bottom - top))
  file: Html = """
    <svg xmlns="http://www.w3.org/2000/svg" viewBox="{x} {y} {width} {height}" role="img"
      font-family="Arial, Helvetica, 'Liberation Sans', sans-serif">
    <title>{title}</title>
    <rect x="{x}" y="{y}" width="{width}" height="{height}" fill="{paper}"/>
    {drawing.shapes}</svg>

    """
  file.xml()
}

pub fn number(value: F64) -> Text { value.to_fixed(2).without_trailing_zeros() }

pub fn pair(point: Point) -> Text { "{number(point.x)} {number(point.y)}" }

// Returns the part of a path that goes round the center from one angle to another.
pub fn arc(radius: F64, from: F64, to: F64) -> Text {
  is_large = if (to - from).abs() > 180 { 1 } else { 0 }
  is_clockwise = if to > from { 1 } else { 0 }
  "A{number(radius)} {number(radius)} 0 {is_large} {is_clockwise} {pair(space.polar(radius, to))}"
}

pub fn moved_to(point: Point, shapes: Html) -> Html {
  "<g transform='translate({pair(point)})'>{shapes}</g>\n"
}

pub fn pill(rect: Rect, fill: Str, outline: Str) -> Html {
  """
    <rect x="{number(rect.left)}" y="{number(rect.top)}" width="{number(rect.right - rect.left)}"
      height="{number(rect.bottom - rect.top)}" rx="7" fill="{fill}" stroke="{outline}"/>

    """
}

pub fn limit_line(path: Str) -> Html {
  """
    <path d="{path}" fill="none" stroke="{crimson}" stroke-width="2.5" stroke-dasharray="0.5 6"
      stroke-linecap="round"/>

    """
}

// The markers are drawn around the origin. Each differs in shape, so none depends on color alone.
pub fn page_marker(color: Str) -> Html {
  "<circle r='8' fill='{color}' stroke='{paper}' stroke-width='2'/>"
}

pub fn trap_marker() -> Html {
  """
    <circle r="10" fill="{ink}" stroke="{paper}" stroke-width="1.5"/>
    <path d="M-6 0H6" stroke="{paper}" stroke-width="3.5"/>
    """
}

pub fn lost_marker() -> Html {
  "<circle r='8' fill='none' stroke='{crimson}' stroke-width='2' stroke-dasharray='3.5 2.8'/>"
}

pub fn suggestion_marker() -> Html {
  """
    <rect x="-8" y="-8" width="16" height="16" fill="{paper}" stroke="{ink}" stroke-width="2"/>
    <path d="M-5 0H5M0 -5V5" stroke="{ink}" stroke-width="2.5"/>
    """
}

const star =
  "M0 -11L3.2 -4.4L10.5 -3.4L5.2 1.7L6.5 8.9L0 5.5L-6.5 8.9L-5.2 1.7L-10.5 -3.4L-3.2 -4.4Z"

pub fn favorite_marker(is_buried: Bool) -> Html {
  if is_buried {
    "<circle r='10.5' fill='{crimson}'/><path d='{star}' transform='scale(0.75)' fill='{paper}'/>"
  } else {
    "<path d='{star}' fill='{gold}' stroke='#8a6500' stroke-linejoin='round'/>"
  }
}
