// Draws detours as dashed arrows, from the page with the button to the page that it opens.
import markup
import vectors { vec2 }
import ./board { home }
import ./hazards { Detour }
import ./layout { Layout, home_radius }
import ./placement { Placer }
import ./space { Point, Rect }
import ./svg { Drawing, pair }

// A quadratic Bézier curve.
pub data Arrow { start: Point, control: Point, end: Point, detour: Detour }

pub fn Arrow.at(self, share: F64) -> Point {
  rest = 1 - share
  @start.scale(rest * rest) + @control.scale(2 * rest * share) + @end.scale(share * share)
}

fn Arrow.points(self) -> List<Point> { space.along((@end - @start).length(), share => @at(share)) }

// How far an arrow may bow to either side, as a share of its length.
const bows: List<F64> = [0.2, -0.2, 0.3, -0.3, 0.1, -0.1, 0.42, -0.42, 0.55, -0.55, 0.7, -0.7]

// An arrow that ran through a marker would seem to stop there, so each takes the clearest way.
pub fn for_detours(detours: [Detour], layout: Layout, edit placer: Placer) -> List<Arrow> {
  var arrows = List<Arrow>()
  for detour in detours {
    options = bows.map(bow => bowed_arrow(detour, layout, bow))
    best = options.min_by(arrow => placer.clutter(arrow.points())) else panic("there are bows")
    placer.add_line(best.points())
    arrows.push(best)
  }

  // A label may cover part of a line, but only the head says where an arrow leads.
  for arrow in arrows { placer.keep_clear(Head(arrow.control, arrow.end).bounds()) }

  arrows
}

// The arrow stops short of the markers at its ends. Those never touch, so it has a length.
fn bowed_arrow(detour: Detour, layout: Layout, bow: F64) -> Arrow {
  from = layout.page(detour.button.page).point()
  to = layout.page(detour.to).point()
  sideways = vec2(from.y - to.y, to.x - from.x)
  control = (from + to).scale(0.5) + sideways.scale(bow + 24.0.copysign(bow) / sideways.length())

  start_gap = if detour.button.page == home { home_radius } else { 9.0 }
  Arrow {
    start: space.toward(from, control, start_gap),
    control,
    end: space.toward(to, control, 11),
    detour,
  }
}

pub fn draw(arrows: [Arrow]) -> Drawing {
  var shapes = List<Html>(), bounds = Rect.around(vec2(0.0, 0.0), 0, 0)
  for arrow in arrows {
    for point in arrow.points() { bounds = bounds.joined(Rect.around(point, 0, 0)) }
    shapes.push(shape(arrow.start, arrow.control, arrow.end))
  }

  Drawing { shapes: Html.join(shapes), bounds }
}

// A triangle, whose other corners are a `barb` to each side of the neck.
type Head { tip: Point, neck: Point, barb: Point }

fn Head.new(from: Point, tip: Point) -> Head {
  neck = space.toward(tip, from, 12)
  Head { tip, neck, barb: vec2(neck.y - tip.y, tip.x - neck.x).scale(0.45) }
}

fn Head.bounds(self) -> Rect {
  Rect.around(@tip, 2, 2)
    .joined(Rect.around(@neck + @barb, 2, 2))
    .joined(Rect.around(@neck - @barb, 2, 2))
}

pub fn shape(start: Point, control: Point, end: Point) -> Html {
  Head { neck, barb, .. } = Head(control, end)
  """
    <g class="detour">
    <path d="M{pair(start)}Q{pair(control)} {pair(neck)}" fill="none" stroke="{svg.orange}"
      stroke-width="2.5" stroke-dasharray="7 5"/>
    <path d="M{pair(end)}L{pair(neck + barb)}L{pair(neck - barb)}Z" fill="{svg.orange}"/>
    </g>

    """
}
