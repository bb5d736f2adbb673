// Puts each page and favorite on its spoke, as far from the center as its effort says.
part proofs/layout

import vectors { vec2 }
import ./board { home }
import ./effort
import ./lettering { Style }
import ./routes { Route }
import ./scale { Pixels, Scale }
import ./space { Point, Rect, Space }
import ./suggestions { Suggestion }
import ./survey { Survey }
import ./svg
import ./wedges { Spoke, Wedge, Wedges }

pub data Spot { radius: Pixels, angle: F64, wedge: Size }

pub fn Spot.point(self) -> Point { space.polar(scale.to_float(@radius), @angle) }

// The room that a marker needs.
pub fn Spot.marker(self) -> Rect { Rect.around(@point(), 20, 20) }

// The lists of spots line up with the pages, favorites and suggestions.
pub data Layout {
  scale: Scale,
  wedges: List<Wedge>,
  pages: List<Spot?>,
  favorites: List<Spot?>,
  suggestions: List<Spot?>,
}

pub const home_radius = 46.0

// The hub is the radius of an effort of 0, and the span is the distance from there to the rim.
const min_hub: Pixels = 64
const min_span: Pixels = 260
const span_for_one_slot: Pixels = 72

// A costlier page is never closer to the center than a cheaper one.
spec fn is_in_order(routes: [Route?], pages: [Spot?]) -> Bool {
  pages.size == routes.size and every a in 0..pages.size {
    every b in 0..pages.size {
      if pages[a] is some(spot_a) and pages[b] is some(spot_b) {
        routes[a] is some(route_a)
          and routes[b] is some(route_b)
          and (route_a.effort <= route_b.effort or spot_a.radius >= spot_b.radius)
      }
    }
  }
}

// Pages, favorites and suggestions are all on the scale that the rings are drawn to.
spec fn Layout.is_to_scale(self, survey: Survey, suggestions: [Suggestion]) -> Bool {
  @pages.size == survey.routes.size
    and @favorites.size == survey.favorites.size
    and @suggestions.size == suggestions.size
    and (every index in 0..@suggestions.size {
      is_to_scale(suggestions[index].route(), @suggestions[index], @scale)
    })
    and (every page in 1..@pages.size { is_to_scale(survey.routes[page], @pages[page], @scale) })
    and every index in 0..@favorites.size {
      is_to_scale(survey.favorites[index].route(), @favorites[index], @scale)
    }
}

// Starts with a small hub, and widens it until no marker touches another or a ring's number. That
// always ends, since every marker has an angle of its own, and none is straight up.
pub fn lay_out(survey: Survey, suggestions: [Suggestion] = []) -> Layout {
  claim is_in_order(survey.routes, result.pages)
  claim result.is_to_scale(survey, suggestions)

  shared = wedges.share_out(survey, suggestions)
  var hub = min_hub
  loop {
    layout = lay_out_around(survey, suggestions, shared, hub)
    if not layout.is_crowded() { return layout }
    hub += hub.div(4, :down)
  }
}

fn lay_out_around(
  survey: Survey,
  suggestions: [Suggestion],
  shared: Wedges,
  hub: Pixels,
) -> Layout {
  claim is_in_order(survey.routes, result.pages)
  claim result.is_to_scale(survey, suggestions)

  favorite_routes = survey.favorites.map(favorite => favorite.route())
  new_routes = suggestions.map(suggestion => suggestion.route())
  efforts = (survey.routes + favorite_routes + new_routes).filter_map(route => route?.effort)
  costliest = efforts.max() else panic("home has a route")

  extra_slots = (wedges.slots_per_suggestion - 1) * new_routes.count(route => route is not none)
  rings = Scale.covering(costliest, hub, span_for(efforts.size + extra_slots))

  var pages = spots(survey.routes, shared.pages, rings)
  pages[home] = Spot { radius: 0, angle: 0, wedge: 0 }
  proof spots_are_in_order(survey, pages, rings)
  Layout {
    scale: rings,
    wedges: shared.wedges,
    pages,
    favorites: spots(favorite_routes, shared.favorites, rings),
    suggestions: spots(new_routes, shared.suggestions, rings),
  }
}

// The map's area grows in step with the number of slots that its markers take.
fn span_for(slots: Size) -> Pixels { max(min_span, span_for_one_slot * slots.isqrt()) }

fn spots(routes: [Route?], spokes: [Spoke?], rings: Scale) -> List<Spot?> {
  claim result.size == routes.size
  claim every index in 0..result.size { is_to_scale(routes[index], result[index], rings) }

  List.filled_by(routes.size, index => spot(routes[index], spokes[index], rings))
}

fn spot(route: Route?, given: Spoke?, rings: Scale) -> Spot? {
  spoke = try given
  Spot { radius: rings.radius(try route?.effort), angle: spoke.angle, wedge: spoke.wedge }
}

pub fn Layout.markers(self) -> List<Rect> {
  (@pages + @favorites + @suggestions).filter_map(found => found.map(each => each.marker()))
}

pub data Ring { radius: F64, number: Text }

pub const ring_style = Style { size: 13, color: svg.faint_ink }

pub fn Layout.rings(self) -> List<Ring> {
  List.filled_by(@scale.ring_count, index => {
    ring_effort = @scale.ring_effort * (index + 1)
    Ring { radius: scale.to_float(@scale.radius(ring_effort)), number: effort.show(ring_effort) }
  })
}

// A ring's number stands on top of it.
pub fn Ring.number_point(self) -> Point { vec2(0.0, -@radius - 8) }

pub fn Ring.number_room(self) -> Rect {
  Rect.around(@number_point(), ring_style.width(@number) + 4, 14)
}

fn Layout.is_crowded(self) -> Bool {
  var taken = Space()
  for ring in @rings() { taken.occupy(ring.number_room()) }
  for marker in @markers() {
    if not taken.is_free(marker) { return true }
    taken.occupy(marker)
  }

  false
}

pub fn Layout.page(self, page: Size) -> Spot { @pages[page] else panic("the page can be reached") }
