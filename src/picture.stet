// Puts the whole map together as an SVG file.
import ./arrows
import ./dial
import ./direction { isolated }
import ./labels
import ./layout
import ./panel
import ./placement { Placer }
import ./suggestions { Suggestion }
import ./survey { Survey }
import ./svg { Drawing }

const margin = 32.0

// A board with a row of links on every page has hundreds of detours, which would hide the rest.
pub const default_max_detours = 6

pub fn draw(
  survey: Survey,
  max_detours: Size = default_max_detours,
  suggestions: List<Suggestion>? = none,
) -> Text {
  suggested = suggestions else []
  spots = layout.lay_out(survey, suggested)
  var placer = Placer()
  round_part = dial.draw(survey, suggested, spots, edit placer)
  drawn_detours = survey.detours.first_items(max_detours)
  detours = arrows.for_detours(drawn_detours, spots, edit placer)
  names = labels.draw(survey, suggested, spots, detours, edit placer)

  map = round_part.under(arrows.draw(detours)).under(names)
  column = panel.draw(survey, suggestions, drawn_detours, map.bounds.right + margin, map.bounds.top)
  whole = map.under(column)
  title = isolated(survey.preferences.title)
  svg.document(title, Drawing { ..whole, bounds: whole.bounds.grown(margin) })
}
