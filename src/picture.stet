// Puts the whole map together as an SVG file.
import ./arrows
import ./dial
import ./direction { isolated }
import ./hazards { Detour }
import ./labels
import ./layout
import ./panel
import ./pins { Pins }
import ./placement { Placer }
import ./suggestions { Suggestion }
import ./survey { Survey }
import ./svg { Drawing }

const margin = 32.0

// A board with a row of links on every page has hundreds of detours, which would hide the rest.
pub const default_max_detours = 6

pub fn draw(
  survey: Survey,
  max_detours: Size = default_max_detours,
  suggestions: List<Suggestion>? = none,
) -> Text {
  drawn_detours = survey.detours.first_items(max_detours)
  map = draw_map(survey, suggestions else [], drawn_detours)
  column = panel.draw(survey, suggestions, drawn_detours, map.bounds.right + margin, map.bounds.top)
  whole = map.under(column)
  title = isolated(survey.preferences.title)
  svg.document(title, Drawing { ..whole, bounds: whole.bounds.grown(margin) })
}

fn draw_map(survey: Survey, suggestions: [Suggestion], drawn_detours: [Detour]) -> Drawing {
  spots = layout.lay_out(survey, suggestions)
  pins = Pins(survey, suggestions, spots)
  var placer = Placer()
  round_part = dial.draw(survey, spots, pins, edit placer)
  detours = arrows.for_detours(drawn_detours, spots, edit placer)
  names = labels.draw(pins, detours, edit placer)
  round_part.under(arrows.draw(detours)).under(names)
}
