// Draws detours as dashed arrows, from the page with the button to the page that it opens.
import markup
import vectors { vec2 }
import ./board { home }
import ./hazards { Detour }
import ./layout { Layout, home_radius }
import ./placement { Placer }
import ./space { Point, Rect }
import ./svg { Drawing, pair }

// A quadratic Bézier curve.
pub data Arrow { start: Point, control: Point, end: Point, detour: Detour }

pub fn Arrow.at(self, share: F64) -> Point {
  rest = 1 - share
  @start.scale(rest * rest) + @control.scale(2 * rest * share) + @end.scale(share * share)
}

pub fn for_detours(detours: [Detour], layout: Layout) -> List<Arrow> {
  var arrows = List<Arrow>(), times_joined = Map<(Size, Size), Int>()
  for detour in detours {
    from = detour.button.page
    edit earlier = times_joined.get_or_insert((min(from, detour.to), max(from, detour.to)), 0)
    arrows.push(bowed_arrow(detour, layout, bow: 0.28 + 0.2 * F64(earlier)))
    earlier += 1
  }

  arrows
}

// The arrow bows away from home, and stops short of the markers at its ends. Those never touch, so
// it has a length.
fn bowed_arrow(detour: Detour, layout: Layout, bow: F64) -> Arrow {
  from = layout.page(detour.button.page).point()
  to = layout.page(detour.to).point()
  middle = (from + to).scale(0.5)
  sideways = vec2(from.y - to.y, to.x - from.x)
  outward = if sideways.dot(middle) < -1 { -1.0 } else { 1.0 }
  control = middle + sideways.scale(outward * (bow + 24 / sideways.length()))

  start_gap = if detour.button.page == home { home_radius } else { 9.0 }
  Arrow {
    start: space.toward(from, control, start_gap),
    control,
    end: space.toward(to, control, 11),
    detour,
  }
}

pub fn draw(arrows: [Arrow], edit placer: Placer) -> Drawing {
  var shapes = List<Html>(), bounds = Rect.around(vec2(0.0, 0.0), 0, 0)
  for arrow in arrows {
    points = space.along((arrow.end - arrow.start).length(), share => arrow.at(share))
    placer.add_line(points)
    for point in points { bounds = bounds.joined(Rect.around(point, 0, 0)) }
    shapes.push(shape(arrow.start, arrow.control, arrow.end))
  }

  Drawing { shapes: Html.join(shapes), bounds }
}

pub fn shape(start: Point, control: Point, end: Point) -> Html {
  neck = space.toward(end, control, 12)
  barb = vec2(neck.y - end.y, end.x - neck.x).scale(0.45)
  """
    <g class="detour">
    <path d="M{pair(start)}Q{pair(control)} {pair(neck)}" fill="none" stroke="{svg.orange}"
      stroke-width="2.5" stroke-dasharray="7 5"/>
    <path d="M{pair(end)}L{pair(neck + barb)}L{pair(neck - barb)}Z" fill="{svg.orange}"/>
    </g>

    """
}
