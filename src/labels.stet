// Names the pages, favorites, suggestions and detours on the map.
import markup
import vectors { vec2 }
import ./arrows { Arrow }
import ./direction { isolated }
import ./effort
import ./lettering { Style }
import ./pins { Kind, Pin, Pins }
import ./placement { Placer }
import ./space { Point, Rect }
import ./svg { Drawing, number, pair }

table Look | fill: Str   | outline: Str | color: Str | is_bold: Bool | marker_radius: F64 {
  white    | svg.paper   | "#c5ccd2"    | svg.ink    | true          | 7
  black    | svg.ink     | svg.ink      | svg.paper  | true          | 9
  gold     | "#fff1b8"   | "#c79a12"    | svg.ink    | false         | 7
  red      | svg.crimson | svg.crimson  | svg.paper  | true          | 10
  outlined | svg.paper   | svg.ink      | svg.ink    | false         | 10
  orange   | "#ffe6d1"   | svg.orange   | "#7a3400"  | false         | 0
}

type Label { look: Look, marker: Point, name: Text, is_phrase: Bool, note: Text }

const height = 22.0
const padding = 7.0
const max_name_width = 190.0

pub fn draw(pins: Pins, arrows: [Arrow], edit placer: Placer) -> Drawing {
  var leaders = List<Html>(), tags = List<Html>(), bounds = Rect.around(vec2(0.0, 0.0), 0, 0)
  for label in pins.in_drawing_order().map(pin_label) + arrows.map(detour_label) {
    style = Style { size: 14, color: label.look.color, is_bold: label.look.is_bold }
    note_style = Style { ..style, size: 12, is_bold: false }
    name = label.shown_name(style)
    width = style.width(name) + note_style.width(label.note) + 3 * padding
    rect = placer.place(label.marker, width, height)

    middle = rect.top + height / 2
    leaders.push(leader(label, rect))
    tags.push(Html.join([
      svg.pill(rect, label.look.fill, label.look.outline),
      style.write(name, vec2(rect.left + padding, middle)),
      note_style.write(label.note, vec2(rect.right - padding, middle), :end),
    ]))
    bounds = bounds.joined(rect)
  }

  Drawing { shapes: Html.join(leaders + tags), bounds }
}

// A phrase is quoted after it's cut short, so that it keeps both marks.
fn Label.shown_name(self, style: Style) -> Text {
  if @is_phrase {
    "“{style.shortened(@name, max_name_width - style.width("“”"))}”"
  } else {
    style.shortened(@name, max_name_width)
  }
}

fn pin_label(pin: Pin) -> Label {
  (look, ending) = look_and_ending(pin.kind)
  Label {
    look,
    marker: pin.spot.point(),
    name: isolated(pin.name),
    is_phrase: pin.kind is :favorite | :buried | :suggestion,
    note: effort.show(pin.route.effort) + ending,
  }
}

// The ending follows the effort in a label's note.
table look_and_ending(kind: Kind) -> (Look, Str) {
  :page       => (:white, "")
  :trap       => (:black, ", no way back")
  :favorite   => (:gold, "")
  :buried     => (:red, "")
  :suggestion => (:outlined, " if added")
}

fn detour_label(arrow: Arrow) -> Label {
  note = "+{effort.show(arrow.detour.extra)}"
  Label { look: :orange, marker: arrow.at(0.5), name: "detour", is_phrase: false, note }
}

// A thin line from the marker's edge says whose label it is.
fn leader(label: Label, rect: Rect) -> Html {
  to = rect.grown(-3).nearest_to(label.marker)
  from = space.toward(label.marker, to, label.look.marker_radius)
  "<path d='M{pair(from)}L{pair(to)}' stroke='{svg.faint_ink}'/>\n"
}
