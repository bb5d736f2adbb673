// Puts the whole map together as an SVG file.
import ./dial
import ./labels
import ./layout
import ./placement { Placer }
import ./survey { Survey }
import ./svg { Drawing }

const margin = 32.0

pub fn draw(survey: Survey) -> Text {
  spots = layout.lay_out(survey)
  var placer = Placer()
  round_part = dial.draw(survey, spots, edit placer)
  map = round_part.under(labels.draw(survey, spots, edit placer))
  svg.document(survey.preferences.title, Drawing { ..map, bounds: map.bounds.grown(margin) })
}
