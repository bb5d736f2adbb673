// Writes the column beside the map: how to read it, and what it found. Every number goes
// through `unbroken` with its words, so that they move to the next line together.
import markup
import vectors { vec2 }
import ./arrows
import ./direction { isolated }
import ./effort { Effort }
import ./hazards { Detour }
import ./lettering { Style, unbroken }
import ./offers { Offer }
import ./phrases { Favorite, Found }
import ./space { Rect }
import ./suggestions { Suggestion }
import ./survey { Survey }
import ./svg { Drawing }
import ./wording {
  button_position, cell_position, in_place_of, pages_opened, trail, verdict_words,
  waits_and_presses,
}

const width = 440.0
const indent = 34.0
const gap_after_details = 5.0

const title_style = Style { size: 32, color: svg.ink, is_bold: true }
const heading_style = Style { size: 20, color: svg.ink, is_bold: true }
const body_style = Style { size: 16, color: svg.ink }
const detail_style = Style { size: 13, color: svg.faint_ink }
const warning_style = Style { size: 16, color: svg.crimson, is_bold: true }

// Text flows down from the top left corner.
type Column { left: F64, y: F64, shapes: List<Html> = [] }

pub fn draw(
  survey: Survey,
  suggestions: List<Suggestion>?,
  drawn_detours: [Detour],
  left: F64,
  top: F64,
) -> Drawing {
  var column = Column { left, y: top }
  column.paragraph(isolated(survey.preferences.title), title_style, inset: 0)
  column.y += 4
  column.paragraph("The further from the center, the more effort.", body_style, inset: 0)
  column.paragraph(wording.weights_sentence(survey, unbroken), body_style, inset: 0)
  column.y += 10
  column.entry(svg.page_marker(svg.faint_ink), "A page, hanging from its cheapest route")
  if not survey.favorites.is_empty()
      and wording.buried_sentence(survey, unbroken) is some(sentence) {
    column.entry(svg.limit_line("M-12 0H14"), sentence.trim_suffix("."))
  }

  if suggestions is some(asked_for) and asked_for.any(each => each.offer is not none) {
    column.entry(svg.suggestion_marker(), "A suggested button, not on the board yet")
  }

  column.favorites(survey)
  if suggestions is some(asked_for) { column.suggestions(survey, asked_for) }
  column.detours(survey, drawn_detours)
  column.traps(survey)
  column.unreachable_pages(survey)

  bounds = Rect { left, top, right: left + width, bottom: column.y }
  Drawing { shapes: Html.join(column.shapes), bounds }
}

fn Column.favorites(edit self, survey: Survey) {
  if survey.favorites.is_empty() { return }
  @heading("Favorites")
  for favorite in survey.favorites {
    @favorite(survey, favorite)
    @y += gap_after_details
  }
}

fn Column.favorite(edit self, survey: Survey, favorite: Favorite) {
  (phrase, verdict) = (isolated(favorite.text), verdict_words(favorite.verdict()))
  match favorite.standing {
    :missing => {
      @entry(svg.lost_marker(), phrase, verdict, warning_style)
      @detail(["It isn't on any page."])
    }
    :out_of_reach(button) => {
      @entry(svg.lost_marker(), phrase, verdict, warning_style)
      @detail(["It's on {isolated(survey.name(button.page))}, which can't be reached."])
    }
    :found(Found { route, is_buried, .. }) => {
      (marker, amount) = (svg.favorite_marker(is_buried), effort.show(route.effort))
      if is_buried {
        @entry(marker, phrase, "{verdict}, {amount}", warning_style)
      } else {
        @entry(marker, phrase, amount)
      }

      @detail([trail(survey, route, isolated), unbroken(waits_and_presses(route.count))])
    }
  }
}

fn Column.suggestions(edit self, survey: Survey, suggestions: [Suggestion]) {
  @heading("Suggestions")
  for suggestion in suggestions {
    @suggestion(survey, suggestion)
    @y += gap_after_details
  }

  @paragraph(wording.conclusion(suggestions, unbroken), body_style, inset: 0)
}

fn Column.suggestion(edit self, survey: Survey, suggestion: Suggestion) {
  (phrase, verdict) = (isolated(suggestion.favorite.text), suggestion.verdict(survey))
  uses = unbroken("{suggestion.uses.with_noun("use", "uses")} a day")
  offer = suggestion.offer else {
    @entry(svg.lost_marker(), phrase, verdict_words(verdict), warning_style)
    return @detail([uses])
  }

  Offer { cell, route, replaces } = offer
  note = "{verdict_words(verdict)}, {effort.show(route.effort)}"
  note_style = if verdict == :ok { body_style } else { warning_style }
  @entry(svg.suggestion_marker(), phrase, note, note_style)
  @detail(["Add at {trail(survey, route, isolated)}", unbroken(cell_position(cell))])
  if replaces is some(spare) { @detail([in_place_of(survey, spare, isolated)]) }

  var counts: List<Text> = [unbroken(waits_and_presses(route.count)), uses]
  if suggestion.saving() is some(saving) {
    counts.push(unbroken("saves {effort.show_thousandths(saving)} a day"))
  }

  @detail(counts)
}

fn Column.detours(edit self, survey: Survey, drawn: [Detour]) {
  if survey.detours.is_empty() { return }
  @heading("Costly detours")
  marker = arrows.shape(vec2(-13.0, 0.0), vec2(-6.0, 0.0), vec2(14.0, 0.0))
  for detour in drawn {
    ends = "{isolated(survey.name(detour.button.page))} to {isolated(survey.name(detour.to))}"
    @entry(marker, ends, "+{effort.show(detour.extra)}")
    cost = unbroken("Opens {pages_opened(detour)} and costs {effort.show(detour.route.effort)}")
    cheapest = unbroken("not {effort.show(detour.route.effort - detour.extra)}")
    @detail(["{cost}, {cheapest}", unbroken(button_position(survey, detour.button))])
    @y += gap_after_details
  }

  left_out = survey.detours.size - drawn.size
  if left_out > 0 {
    @detail([unbroken("The report lists {left_out} more.")])
    @y += gap_after_details
  }
}

fn Column.traps(edit self, survey: Survey) {
  names = survey.traps().map(((page, _)) => isolated(survey.name(page)))
  if names.is_empty() { return }
  @heading("Pages with no way back")
  @entry(svg.trap_marker(), names.join(", "))
}

fn Column.unreachable_pages(edit self, survey: Survey) {
  names = survey.unreachable_pages().map(page => isolated(survey.name(page)))
  if names.is_empty() { return }
  @heading("Pages that can't be reached")
  @entry(svg.lost_marker(), names.join(", "))
}

fn Column.heading(edit self, text: Str) {
  @y += 20
  @paragraph(text, heading_style, inset: 0)
  @y += 4
}

// Writes a marker, some text, and a note at the right.
fn Column.entry(
  edit self,
  marker: Html,
  text: Str,
  note: Str = "",
  note_style: Style = body_style,
) {
  middle = @y + line_height(body_style) / 2
  @shapes.push(svg.moved_to(vec2(@left + 13, middle), marker))
  if not note.is_empty() {
    @shapes.push(note_style.write(note, vec2(@left + width, middle), :end))
  }

  @paragraph(text, body_style, inset: indent, reserved: note_style.width(note) + 8)
}

// Writes small print under an entry, with dots between its parts.
fn Column.detail(edit self, parts: [Text]) {
  @paragraph(parts.join(" · "), detail_style, inset: indent)
}

fn Column.paragraph(edit self, text: Str, style: Style, inset: F64, reserved: F64 = 0) {
  for line in style.wrapped(text, width - inset - reserved) {
    @shapes.push(style.write(line, vec2(@left + inset, @y + line_height(style) / 2)))
    @y += line_height(style)
  }
}

fn line_height(style: Style) -> F64 { style.size * 1.3 }
