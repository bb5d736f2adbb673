// Lists what's on the map. Each page, favorite or suggestion there is a pin, which gets a line, a
// marker and a label. Home isn't one, and nor is anything that has no route.
import ./layout { Layout, Spot }
import ./routes { Route }
import ./suggestions { Suggestion }
import ./survey { Survey }

pub type Kind = page | trap | favorite | buried | suggestion

pub data Pin { kind: Kind, name: Str, route: Route, spot: Spot, hangs_from: Spot }

// Each list keeps the order of the pages, favorites or suggestions that it came from.
pub data Pins { pages: List<Pin>, favorites: List<Pin>, suggestions: List<Pin> }

pub fn Pins.new(survey: Survey, suggestions: [Suggestion], layout: Layout) -> Pins {
  var pins = Pins { pages: [], favorites: [], suggestions: [] }
  for page, spot in layout.pages {
    kind: Kind = if survey.is_trap[page] { :trap } else { :page }
    add_if_on_map(edit pins.pages, kind, survey.name(page), survey.routes[page], spot, layout)
  }

  for index, spot in layout.favorites {
    favorite = survey.favorites[index]
    kind: Kind = if favorite.verdict() == :buried { :buried } else { :favorite }
    add_if_on_map(edit pins.favorites, kind, favorite.text, favorite.route(), spot, layout)
  }

  for index, spot in layout.suggestions {
    name = suggestions[index].favorite.text
    route = suggestions[index].route()
    add_if_on_map(edit pins.suggestions, :suggestion, name, route, spot, layout)
  }

  pins
}

fn add_if_on_map(
  edit pins: List<Pin>,
  kind: Kind,
  name: Str,
  route: Route?,
  spot: Spot?,
  layout: Layout,
) {
  from name

  if route is some(found) and found.last is some(choice) {
    placed = spot else panic("whatever has a route has a spot")
    pins.push(Pin { kind, name, route: found, spot: placed, hangs_from: layout.page(choice.page) })
  }
}

// Pages come first, from the center outward, since there's least room for a label there.
pub fn Pins.in_drawing_order(self) -> List<Pin> {
  @pages.sorted_by(pin => pin.route.effort) + @favorites + @suggestions
}
