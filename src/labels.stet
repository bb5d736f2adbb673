// Names the pages, favorites, suggestions and detours on the map.
import markup
import vectors { vec2 }
import ./arrows { Arrow }
import ./board { home }
import ./direction { isolated }
import ./effort
import ./layout { Layout }
import ./lettering { Style }
import ./placement { Placer }
import ./space { Point, Rect }
import ./suggestions { Suggestion }
import ./survey { Survey }
import ./svg { Drawing, number, pair }

table Kind   | fill: Str   | outline: Str | color: Str | is_bold: Bool | marker_radius: F64 {
  page       | svg.paper   | "#c5ccd2"    | svg.ink    | true          | 7
  trap       | svg.ink     | svg.ink      | svg.paper  | true          | 9
  favorite   | "#fff1b8"   | "#c79a12"    | svg.ink    | false         | 7
  buried     | svg.crimson | svg.crimson  | svg.paper  | true          | 10
  suggestion | svg.paper   | svg.ink      | svg.ink    | false         | 10
  detour     | "#ffe6d1"   | svg.orange   | "#7a3400"  | false         | 0
}

type Label { kind: Kind, marker: Point, name: Text, note: Text }

const height = 22.0
const padding = 7.0
const max_name_width = 190.0

pub fn draw(
  survey: Survey,
  suggestions: [Suggestion],
  layout: Layout,
  arrows: [Arrow],
  edit placer: Placer,
) -> Drawing {
  var leaders = List<Html>(), tags = List<Html>(), bounds = Rect.around(vec2(0.0, 0.0), 0, 0)
  for label in labels(survey, suggestions, layout) + arrows.map(detour_label) {
    style = Style { size: 14, color: label.kind.color, is_bold: label.kind.is_bold }
    note_style = Style { ..style, size: 12, is_bold: false }
    name = label.shown_name(style)
    width = style.width(name) + note_style.width(label.note) + 3 * padding
    rect = placer.place(label.marker, width, height)

    middle = rect.top + height / 2
    leaders.push(leader(label, rect))
    tags.push(Html.join([
      svg.pill(rect, label.kind.fill, label.kind.outline),
      style.write(name, vec2(rect.left + padding, middle)),
      note_style.write(label.note, vec2(rect.right - padding, middle), :end),
    ]))
    bounds = bounds.joined(rect)
  }

  Drawing { shapes: Html.join(leaders + tags), bounds }
}

// A phrase is quoted after it's cut short, so that it keeps both marks.
fn Label.shown_name(self, style: Style) -> Text {
  if @kind is :favorite | :buried | :suggestion {
    "“{style.shortened(@name, max_name_width - style.width("“”"))}”"
  } else {
    style.shortened(@name, max_name_width)
  }
}

// Pages come first, from the center outward, since there's least room there.
fn labels(survey: Survey, suggestions: [Suggestion], layout: Layout) -> List<Label> {
  var all = List<Label>()
  for (page, route) in survey.reachable_pages() {
    if page == home { continue }
    is_trap = survey.is_trap[page]
    all.push(Label {
      kind: if is_trap { :trap } else { :page },
      marker: layout.page(page).point(),
      name: isolated(survey.name(page)),
      note: effort.show(route.effort) + (if is_trap { ", no way back" } else { "" }),
    })
  }

  for index, favorite in survey.favorites {
    :found(found) = favorite.standing else continue
    all.push(Label {
      kind: if found.is_buried { :buried } else { :favorite },
      marker: layout.favorite(index).point(),
      name: isolated(favorite.text),
      note: effort.show(found.route.effort),
    })
  }

  for index, suggestion in suggestions {
    route = suggestion.route() else continue
    all.push(Label {
      kind: :suggestion,
      marker: layout.suggestion(index).point(),
      name: isolated(suggestion.favorite.text),
      note: "{effort.show(route.effort)} if added",
    })
  }

  all
}

fn detour_label(arrow: Arrow) -> Label {
  note = "+{effort.show(arrow.detour.extra)}"
  Label { kind: :detour, marker: arrow.at(0.5), name: "detour", note }
}

// A thin line from the marker's edge says whose label it is.
fn leader(label: Label, rect: Rect) -> Html {
  to = rect.grown(-3).nearest_to(label.marker)
  from = space.toward(label.marker, to, label.kind.marker_radius)
  "<path d='M{pair(from)}L{pair(to)}' stroke='{svg.faint_ink}'/>\n"
}
