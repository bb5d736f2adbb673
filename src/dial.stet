// Draws the round part of the map: the wedges, the rings, and the tree of routes around home.
import markup
import vectors { vec2 }
import ./board { home }
import ./direction { isolated }
import ./effort
import ./layout { Layout, Spot, ring_style }
import ./lettering { Style }
import ./placement { Placer }
import ./routes { Route }
import ./scale { to_float }
import ./space { Point, Rect, polar }
import ./suggestions { Suggestion }
import ./survey { Survey }
import ./svg { Drawing, number, pair }
import ./wording { waits_and_presses }

// Gold, crimson and orange are left out, since they have meanings of their own.
const wedge_colors: List<Text> = ["#2f74c0", "#2c8c57", "#7d56c2", "#0f8f9c", "#6f7f1f", "#4a57a8"]

fn color_of(wedge: Size) -> Str { wedge_colors[wedge % wedge_colors.size] }

// Tells the placer where everything is, so that the labels can keep off it.
pub fn draw(
  survey: Survey,
  suggestions: [Suggestion],
  layout: Layout,
  edit placer: Placer,
) -> Drawing {
  for marker in layout.markers() { placer.keep_clear(marker) }
  layers = [
    wedges(layout),
    shallows(survey, layout),
    rings(layout, edit placer),
    route_lines(survey, layout, edit placer),
    suggestion_lines(suggestions, layout, edit placer),
    home_disc(isolated(survey.name(home)), edit placer),
    page_markers(survey, layout),
    favorite_markers(survey, layout),
    suggestion_markers(suggestions, layout),
  ]
  diameter = 2 * edge(layout)
  Drawing { shapes: Html.join(layers), bounds: Rect.around(vec2(0.0, 0.0), diameter, diameter) }
}

fn edge(layout: Layout) -> F64 { to_float(layout.scale.rim()) + 16 }

fn wedges(layout: Layout) -> Html {
  radius = edge(layout)
  var shapes = List<Html>()
  for index, wedge in layout.wedges {
    outline = "M0 0L{pair(polar(radius, wedge.from))}{svg.arc(radius, wedge.from, wedge.to)}Z"
    shapes.push("<path d='{outline}' fill='{color_of(index)}'/>\n")
  }

  "<g fill-opacity='0.22' stroke='{svg.paper}' stroke-width='3'>\n{shapes}</g>\n"
}

fn rings(layout: Layout, edit placer: Placer) -> Html {
  var shapes = List<Html>()
  for ring in layout.rings() {
    radius = number(ring.radius)
    shapes.push("<circle r='{radius}' fill='none' stroke='{svg.ink}' opacity='0.16'/>\n")
    shapes.push(ring_style.write(ring.number, ring.number_point(), :middle))
    placer.keep_clear(ring.number_room())
  }

  Html.join(shapes)
}

// Pales the wedges as far out as her limit, so that buried favorites lie in the deeper color.
fn shallows(survey: Survey, layout: Layout) -> Html {
  limit = survey.buried_above else return pale_disc(edge(layout))
  is_off_the_map = limit > layout.scale.ring_effort * layout.scale.ring_count
  if survey.favorites.is_empty() or is_off_the_map { return pale_disc(edge(layout)) }

  radius = to_float(layout.scale.radius(limit))
  ring = "M{pair(polar(radius, 0))}{svg.arc(radius, 0, 180)}{svg.arc(radius, 180, 360)}"
  Html.join([pale_disc(radius), svg.limit_line(ring)])
}

fn pale_disc(radius: F64) -> Html {
  "<circle r='{number(radius)}' fill='{svg.paper}' fill-opacity='0.55'/>\n"
}

fn route_lines(survey: Survey, layout: Layout, edit placer: Placer) -> Html {
  var to_pages = List<Html>(), to_favorites = List<Html>()
  for page, route in survey.routes {
    choice = route?.last else continue
    to_pages.push(elbow(layout.page(choice.page), layout.page(page), edit placer))
  }

  for index, favorite in survey.favorites {
    choice = favorite.route()?.last else continue
    to_favorites.push(elbow(layout.page(choice.page), layout.favorite(index), edit placer))
  }

  """
    <g fill="none" stroke-linecap="round" stroke-linejoin="round">
    <g stroke-width="1.2">{to_favorites}</g>
    <g stroke-width="3">{to_pages}</g>
    </g>

    """
}

// These are dashed, since she can't take them yet.
fn suggestion_lines(suggestions: [Suggestion], layout: Layout, edit placer: Placer) -> Html {
  var lines = List<Html>()
  for index, suggestion in suggestions {
    offer = suggestion.offer else continue
    lines.push(elbow(layout.page(offer.cell.page), layout.suggestion(index), edit placer))
  }

  if lines.is_empty() { return "" }
  "<g fill='none' stroke-width='1.2' stroke-dasharray='3 3'>{lines}</g>\n"
}

// The line goes round and then straight out, so its straight part is as long as the choice is
// costly.
fn elbow(from: Spot, to: Spot, edit placer: Placer) -> Html {
  placer.add_line(trace_elbow(from, to))
  around = if from.radius == 0 { "" } else { svg.arc(to_float(from.radius), from.angle, to.angle) }
  "<path d='M{pair(from.point())}{around}L{pair(to.point())}' stroke='{color_of(to.wedge)}'/>\n"
}

// Returns points along an elbow.
fn trace_elbow(from: Spot, to: Spot) -> List<Point> {
  (inner, outer) = (to_float(from.radius), to_float(to.radius))
  turn = to.angle - from.angle
  space.along(inner * turn.abs().to_radians(), share => polar(inner, from.angle + share * turn))
    + space.along(outer - inner, share => polar(inner + share * (outer - inner), to.angle))
}

fn home_disc(name: Str, edit placer: Placer) -> Html {
  radius = layout.home_radius
  placer.keep_clear(Rect.around(vec2(0.0, 0.0), 2 * radius, 2 * radius))

  style = Style { size: 17, color: svg.ink, is_bold: true }
  words = style.write(style.shortened(name, 2 * radius - 10), vec2(0.0, 0.0), :middle)
  """
    <g><title>{name}</title>
    <circle r="{number(radius)}" fill="{svg.paper}" stroke="{svg.ink}" stroke-width="3"/>
    {words}</g>

    """
}

fn page_markers(survey: Survey, layout: Layout) -> Html {
  var markers = List<Html>()
  for (page, route) in survey.reachable_pages() {
    if page == home { continue }
    spot = layout.page(page)
    shape = if survey.is_trap[page] {
      svg.trap_marker()
    } else {
      svg.page_marker(color_of(spot.wedge))
    }

    markers.push(marker("page", spot, "{isolated(survey.name(page))}: {summary(route)}", shape))
  }

  Html.join(markers)
}

fn favorite_markers(survey: Survey, layout: Layout) -> Html {
  var markers = List<Html>()
  for index, favorite in survey.favorites {
    :found(found) = favorite.standing else continue
    tip = "{isolated(favorite.text)}: {summary(found.route)}"
    markers.push(
      marker("favorite", layout.favorite(index), tip, svg.favorite_marker(found.is_buried))
    )
  }

  Html.join(markers)
}

fn suggestion_markers(suggestions: [Suggestion], layout: Layout) -> Html {
  var markers = List<Html>()
  for index, suggestion in suggestions {
    route = suggestion.route() else continue
    tip = "{isolated(suggestion.favorite.text)}, if added: {summary(route)}"
    markers.push(marker("suggestion", layout.suggestion(index), tip, svg.suggestion_marker()))
  }

  Html.join(markers)
}

fn summary(route: Route) -> Text {
  "effort {effort.show(route.effort)} ({waits_and_presses(route.count)})"
}

// Turning and then moving out puts the marker at exactly its radius, which rounded x and y
// wouldn't. The second turn stands it upright again.
fn marker(kind: Str, spot: Spot, tip: Str, shape: Html) -> Html {
  angle = spot.angle.to_fixed(6).without_trailing_zeros()
  place = "rotate({angle}) translate(0 -{spot.radius}) rotate(-{angle})"
  "<g class='{kind}' transform='{place}'><title>{tip}</title>{shape}</g>\n"
}
