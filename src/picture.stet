// Puts the whole map together as an SVG file.
import ./dial
import ./layout
import ./survey { Survey }
import ./svg { Drawing }

const margin = 32.0

pub fn draw(survey: Survey) -> Text {
  round_part = dial.draw(survey, layout.lay_out(survey))
  whole = Drawing { shapes: round_part.shapes, bounds: round_part.bounds.grown(margin) }
  svg.document(survey.preferences.title, whole)
}
