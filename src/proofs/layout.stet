// Why drawing every page to one scale keeps them in order.
part of layout

spec fn is_to_scale(route: Route?, given: Spot?, rings: Scale) -> Bool {
  placed = given else return true
  route is some(found) and placed.radius.units == rings.exact_radius(found.effort)
}

// Home is the exception to the scale. It's at the very center, and nothing is cheaper.
proof fn spots_are_in_order(survey: Survey, pages: [Spot?], rings: Scale) {
  require pages.size == survey.routes.size, pages[home]?.radius == 0
  require every page in 1..pages.size { is_to_scale(survey.routes[page], pages[page], rings) }
  claim is_in_order(survey.routes, pages)
}
