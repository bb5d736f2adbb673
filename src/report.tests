import ./sample_boards { Phrase, Place, Sample, Walk, full_sample, shown, survey_of }
import ./sample_plans { Plan, suggestions_for, tight_plans }

fn report_of(text: Str) -> Text { write(survey_of(text)) }

const board = """
  title: Maya
  press: 1.25
  favorite: Yes
  favorite: Pizza
  favorite: Bye
  favorite: Thanks
  page: Home
  | -> Quick | Yes
  | No
  | Help | | | -> Food
  page: Food
  | Pizza | Yes
  page: Quick
  | -> Food | -> Home
  page: Old
  | Bye
  """

const expected = """
  Maya
  A wait counts 1, and a press counts 1.25.
  A favorite is buried above 3.5, the effort of the middle phrase.

  Favorites
  Effort  Waits  Presses  Phrase  Verdict       Route
       -      -        -  Thanks  missing       not on any page
       -      -        -  Bye     out of reach  Old, row 1, button 1
     7.5      0        6  Pizza   buried        Home > Quick > Food, row 1, button 1
     3.5      1        2  Yes     ok            Home, row 1, button 2

  Pages with no way back
  Effort  Waits  Presses  Page  Opened from
       5      0        4  Food  Quick, row 1, button 1

  Pages that can't be reached
  Old

  Costly detours
  Effort  Waits  Presses  To    Extra  Opens        From
     7.5      5        2  Food  +2.5   fewer pages  Home, row 3, button 4

  Pages
  Effort  Waits  Presses  Page   Opened from
       0      0        0  Home
     2.5      0        2  Quick  Home, row 1, button 1
       5      0        4  Food   Quick, row 1, button 1

  Phrases
  Effort  Waits  Presses  Phrase  Cheapest button
     3.5      1        2  Yes     Home, row 1, button 2
     3.5      1        2  No      Home, row 2, button 1
     4.5      2        2  Help    Home, row 3, button 1
     7.5      0        6  Pizza   Food, row 1, button 1
       -      -        -  Bye     Old, row 1, button 1

  """

test "shows every section" { expect report_of(board) == expected }

test "leaves out the sections that have nothing in them" {
  expect report_of("page: Home").lines() == [
    "Effort map",
    "A wait counts 1, and a press counts 1.",
    "",
    "Pages",
    "Effort  Waits  Presses  Page  Opened from",
    "     0      0        0  Home",
  ]
}

test "the tables say what trying every walk finds" (sample: Sample) { expect_true(sample) }

test "the tables say what trying every walk finds on full boards" {
  expect_true(full_sample(each(0..100)))
}

fn expect_true(sample: Sample) {
  report = report_of(sample.file())
  expect rows_under(report, "Favorites")
    == sample.worst_off_first().map(favorite => favorite_row(sample, favorite))

  expect rows_under(report, "Costly detours") == sample.long_ways().map(way => {
    "{counted(sample, way.walk)}|P{way.to}|+{shown(way.extra)}|{way.opens()}|{named(way.walk.last)}"
  })

  walks = [0, 1, 2, 3, 4, 5]
    .filter_map(page => sample.best_walk_to(page))
    .sorted_by(walk => sample.thousandths(walk))
  traps = walks.filter(walk => sample.has_no_way_back(walk.page()))
  expect rows_under(report, "Pages") == walks.map(walk => page_row(sample, walk))
  expect rows_under(report, "Pages with no way back") == traps.map(walk => page_row(sample, walk))

  sayable: List<Text> = Phrase.all.filter_map(phrase => {
    walk = try sample.best_walk_saying(phrase)
    "{counted(sample, walk)}|{phrase.name}|{named(walk.last)}"
  })

  expect rows_under(report, "Phrases").filter(row => not row.starts_with("-")).sorted()
    == sayable.sorted()
}

// Returns a table's rows without its headings, and with a bar between cells.
fn rows_under(report: Str, title: Str) -> List<Text> {
  found =
    report.split_text("\n\n").first_where(each => each.starts_with("{title}\n")) else return []
  found.lines()[2..].map(line => {
    line.split_text("  ").filter(cell => not cell.is_blank()).map(cell => cell.trim()).join("|")
  })
}

fn counted(sample: Sample, walk: Walk) -> Text {
  "{shown(sample.thousandths(walk))}|{walk.waits}|{walk.presses}"
}

fn named(cell: Place) -> Text { "P{cell.page}, {cell.position()}" }

fn page_row(sample: Sample, walk: Walk) -> Text {
  if walk.page() == 0 { return "0|0|0|P0" }
  "{counted(sample, walk)}|P{walk.page()}|{named(walk.last)}"
}

fn favorite_row(sample: Sample, favorite: Phrase) -> Text {
  name = favorite.name
  first = sample.first_place_of(favorite) else return "-|-|-|{name}|missing|not on any page"
  walk = sample.best_walk_saying(favorite) else return "-|-|-|{name}|out of reach|{named(first)}"
  verdict = if sample.is_buried(walk) { "buried" } else { "ok" }
  "{counted(sample, walk)}|{name}|{verdict}|{sample.trail_text(walk)}, {walk.last.position()}"
}

test "the suggestions are those that trying every cell finds" (plan: Plan) { expect_moves(plan) }

test "the suggestions are those that trying every cell finds on tight boards" {
  for plan in tight_plans(each(0..100)) { expect_moves(plan) }
}

fn expect_moves(plan: Plan) {
  survey = survey_of(plan.file())
  rows: List<Text> = plan.moves().map(move => {
    saves = if plan.saving(move) is some(amount) { "{shown(amount)}" } else { "-" }
    about = "{move.phrase.name}|{plan.verdict(move)}|{plan.uses(move.phrase)}|{saves}"
    walk = move.new else return "-|-|-|{about}|-"
    "{counted(plan.sample, walk)}|{about}|{plan.sample.trail_text(walk)}, {walk.last.position()}"
      + (if move.loss() is some(lost) { ", in place of {lost}" } else { "" })
  })

  report = write(survey, suggestions_for(survey))
  if rows.is_empty() {
    expect report.contains("\n\nSuggestions\n{plan.last_line()}\n\n")
  } else {
    expect rows_under(report, "Suggestions") == rows + [plan.last_line()]
  }

  // The rest is as it would be with no grid, uses or spare phrases.
  plain = report_of(plan.sample.file())
  expect write(survey) == plain
  expect without_suggestions(report) == plain
}

pub fn without_suggestions(report: Str) -> Text {
  report.split_text("\n\n").filter(section => not section.starts_with("Suggestions")).join("\n\n")
}
