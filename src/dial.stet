// Draws the round part of the map: the wedges, the rings, and the tree of routes around home.
import markup
import vectors { vec2 }
import ./board { home }
import ./direction { isolated }
import ./effort
import ./layout { Layout, Spot, ring_style }
import ./lettering { Style }
import ./pins { Pin, Pins }
import ./placement { Placer }
import ./scale { to_float }
import ./space { Point, Rect, polar }
import ./survey { Survey }
import ./svg { Drawing, number, pair }
import ./wording { waits_and_presses }

// Gold, crimson and orange are left out, since they have meanings of their own.
const wedge_colors: List<Text> = ["#2f74c0", "#2c8c57", "#7d56c2", "#0f8f9c", "#6f7f1f", "#4a57a8"]

fn color_of(wedge: Size) -> Str { wedge_colors[wedge % wedge_colors.size] }

// Tells the placer where everything is, so that the labels can keep off it.
pub fn draw(survey: Survey, layout: Layout, pins: Pins, edit placer: Placer) -> Drawing {
  for room in layout.markers() { placer.keep_clear(room) }
  layers = [
    wedges(layout),
    shallows(survey, layout),
    rings(layout, edit placer),
    route_lines(pins, edit placer),
    suggestion_lines(pins, edit placer),
    home_disc(isolated(survey.name(home)), edit placer),
    Html.join(pins.in_drawing_order().map(marker)),
  ]
  diameter = 2 * edge(layout)
  Drawing { shapes: Html.join(layers), bounds: Rect.around(vec2(0.0, 0.0), diameter, diameter) }
}

fn edge(layout: Layout) -> F64 { to_float(layout.scale.rim()) + 16 }

fn wedges(layout: Layout) -> Html {
  radius = edge(layout)
  var shapes = List<Html>()
  for index, wedge in layout.wedges {
    outline = "M0 0L{pair(polar(radius, wedge.from))}{svg.arc(radius, wedge.from, wedge.to)}Z"
    shapes.push("<path d='{outline}' fill='{color_of(index)}'/>\n")
  }

  "<g fill-opacity='0.22' stroke='{svg.paper}' stroke-width='3'>\n{shapes}</g>\n"
}

fn rings(layout: Layout, edit placer: Placer) -> Html {
  var shapes = List<Html>()
  for ring in layout.rings() {
    radius = number(ring.radius)
    shapes.push("<circle r='{radius}' fill='none' stroke='{svg.ink}' opacity='0.16'/>\n")
    shapes.push(ring_style.write(ring.number, ring.number_point(), :middle))
    placer.keep_clear(ring.number_room())
  }

  Html.join(shapes)
}

// Pales the wedges as far out as her limit, so that buried favorites lie in the deeper color.
fn shallows(survey: Survey, layout: Layout) -> Html {
  limit = survey.buried_above else return pale_disc(edge(layout))
  is_off_the_map = limit > layout.scale.ring_effort * layout.scale.ring_count
  if survey.favorites.is_empty() or is_off_the_map { return pale_disc(edge(layout)) }

  radius = to_float(layout.scale.radius(limit))
  ring = "M{pair(polar(radius, 0))}{svg.arc(radius, 0, 180)}{svg.arc(radius, 180, 360)}"
  Html.join([pale_disc(radius), svg.limit_line(ring)])
}

fn pale_disc(radius: F64) -> Html {
  "<circle r='{number(radius)}' fill='{svg.paper}' fill-opacity='0.55'/>\n"
}

fn route_lines(pins: Pins, edit placer: Placer) -> Html {
  to_pages = lines_to(pins.pages, edit placer)
  to_favorites = lines_to(pins.favorites, edit placer)
  """
    <g fill="none" stroke-linecap="round" stroke-linejoin="round">
    <g stroke-width="1.2">{to_favorites}</g>
    <g stroke-width="3">{to_pages}</g>
    </g>

    """
}

// These are dashed, since she can't take them yet.
fn suggestion_lines(pins: Pins, edit placer: Placer) -> Html {
  if pins.suggestions.is_empty() { return "" }
  lines = lines_to(pins.suggestions, edit placer)
  "<g fill='none' stroke-width='1.2' stroke-dasharray='3 3'>{lines}</g>\n"
}

fn lines_to(pins: [Pin], edit placer: Placer) -> List<Html> {
  pins.map(pin => elbow(pin.hangs_from, pin.spot, edit placer))
}

// The line goes round and then straight out, so its straight part is as long as the choice is
// costly.
fn elbow(from: Spot, to: Spot, edit placer: Placer) -> Html {
  placer.add_line(trace_elbow(from, to))
  around = if from.radius == 0 { "" } else { svg.arc(to_float(from.radius), from.angle, to.angle) }
  "<path d='M{pair(from.point())}{around}L{pair(to.point())}' stroke='{color_of(to.wedge)}'/>\n"
}

// Returns points along an elbow.
fn trace_elbow(from: Spot, to: Spot) -> List<Point> {
  (inner, outer) = (to_float(from.radius), to_float(to.radius))
  turn = to.angle - from.angle
  space.along(inner * turn.abs().to_radians(), share => polar(inner, from.angle + share * turn))
    + space.along(outer - inner, share => polar(inner + share * (outer - inner), to.angle))
}

fn home_disc(name: Str, edit placer: Placer) -> Html {
  radius = layout.home_radius
  placer.keep_clear(Rect.around(vec2(0.0, 0.0), 2 * radius, 2 * radius))

  style = Style { size: 17, color: svg.ink, is_bold: true }
  words = style.write(style.shortened(name, 2 * radius - 10), vec2(0.0, 0.0), :middle)
  """
    <g><title>{name}</title>
    <circle r="{number(radius)}" fill="{svg.paper}" stroke="{svg.ink}" stroke-width="3"/>
    {words}</g>

    """
}

fn marker(pin: Pin) -> Html {
  (class, shape) = match pin.kind {
    :page => ("page", svg.page_marker(color_of(pin.spot.wedge)))
    :trap => ("page", svg.trap_marker())
    :favorite => ("favorite", svg.favorite_marker(is_buried: false))
    :buried => ("favorite", svg.favorite_marker(is_buried: true))
    :suggestion => ("suggestion", svg.suggestion_marker())
  }

  // Turning and then moving out puts the marker at exactly its radius, which rounded x and y
  // wouldn't. The second turn stands it upright again.
  angle = pin.spot.angle.to_fixed(6).without_trailing_zeros()
  place = "rotate({angle}) translate(0 -{pin.spot.radius}) rotate(-{angle})"
  "<g class='{class}' transform='{place}'><title>{tooltip(pin)}</title>{shape}</g>\n"
}

fn tooltip(pin: Pin) -> Text {
  condition = if pin.kind == :suggestion { ", if added" } else { "" }
  counts = waits_and_presses(pin.route.count)
  "{isolated(pin.name)}{condition}: effort {effort.show(pin.route.effort)} ({counts})"
}
