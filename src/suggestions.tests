import ./sample_boards { Place, survey_of }
import ./sample_plans { Plan, suggestions_for, tight_plans }

// Says where each favorite goes, in turn.
fn places_in(text: Str) -> List<Text> {
  survey = survey_of(text)
  suggestions_for(survey).map(suggestion => {
    cell = suggestion.offer?.cell else return "{suggestion.favorite.text}: no room"
    "{suggestion.favorite.text}: {survey.name(cell.page)} {cell.row + 1} {cell.column + 1}"
  })
}

test "a buried favorite isn't given a cell that costs just what it does now" {
  expect places_in("grid: 2 by 2\nburied above: 0\nfavorite: b\npage: A\n| a\n| b")
    == ["b: no room"]
  expect places_in("grid: 1 by 2\nwait: 0\nburied above: 0\nfavorite: b\npage: A\n| | b")
    == ["b: no room"]
}

test "a buried favorite stays on its route, and a missing one may go anywhere" {
  expect places_in("""
    grid: 1 by 3
    buried above: 0
    favorite: Deep | 2 a day
    favorite: New
    page: Home
    | -> Near | a | -> Far
    page: Near
    | | | -> Home
    page: Far
    | -> Home | | Deep
    """)
    == ["Deep: Far 1 2", "New: Near 1 1"]
}

test "a page that can't be reached, or has no way back, gets no button" {
  expect places_in("grid: 1 by 2\nfavorite: b\npage: A\n| a | -> B\npage: B\npage: C\n| -> A")
    == ["b: no room"]
}

test "an empty cell wins a tie with a spare one, even with more waits or presses" {
  start = "grid: 1 by 3\nspare: a\nfavorite: b\npage: A\n"
  expect places_in("{start}| a | c") == ["b: A 1 1"]
  expect places_in("{start}| a | c\nwait: 0") == ["b: A 1 3"]
  expect places_in("{start}| -> B | c | a\npage: B\n| | -> A") == ["b: B 1 1"]
}

test "agrees with trying every cell" (plan: Plan) { expect_model(plan) }

test "agrees with trying every cell on tight boards" {
  for seed in 0..500 {
    for plan in tight_plans(seed) { expect_model(plan) }
  }
}

fn expect_model(plan: Plan) {
  (suggestions, moves) = (suggestions_for(survey_of(plan.file())), plan.moves())
  expect suggestions.size == moves.size
  for index, move in moves {
    Suggestion { favorite, uses, offer } = suggestions[index]
    expect favorite.text == move.phrase.name and uses == plan.uses(move.phrase)
    expect (offer is none) == (move.new is none)
    if offer is some(Offer { cell, route, replaces }) and move.new is some(walk) {
      expect replaces?.says == move.was.says.map(phrase => Text(phrase.name))
      expect replaces?.opens == move.was.opens.map(page => Size(page))
      expect Place { page: cell.page, row: cell.row, column: cell.column } == walk.last
      expect route.count.waits == walk.waits and route.count.presses == walk.presses
      expect route.effort.units == plan.sample.thousandths(walk)
    }
  }
}

// Writes a phrase into the offered cell of a board's file, as her therapist would.
fn with_button(text: Str, offer: Offer, phrase: Str) -> Text {
  cell = offer.cell
  var lines: List<Text> = text.lines().map(line => Text(line))
  var at = lines.find("page: P{cell.page}") else panic("there's no such page")
  for _ in 0..=cell.row {
    at += 1
    if not lines[at].starts_with("|") { lines.insert(at, "|") }
  }

  var cells: List<Text> = lines[at][1..].split('|').map(each => Text(each))
  while cells.size <= cell.column { cells.push("") }
  was = cells[cell.column]
  expect if offer.replaces is some(spare) {
    was == spare.says + (spare.opens.map(page => " -> P{page}") else "")
  } else {
    was.is_empty()
  }

  cells[cell.column] = phrase
  lines[at] = "|{cells.join("|")}"
  lines.join("\n")
}

test "adding any of the buttons does what's promised, and no more" (plan: Plan, chosen: u8) {
  expect_promises_kept(plan.file(), chosen)
}

test "adding any of the buttons does what's promised on tight boards" {
  for seed in 0..100 {
    for plan in tight_plans(seed) {
      for chosen in 0..16 { expect_promises_kept(plan.file(), chosen) }
    }
  }
}

// Each bit of `chosen` says whether to follow one suggestion.
fn expect_promises_kept(text: Str, chosen: Int) {
  before = survey_of(text)
  var changed: Text = text, expected = phrase_costs(before), replaced = Set<Text>()
  for index, suggestion in suggestions_for(before) {
    if (chosen >> index) & 1 == 1 and suggestion.offer is some(offer) {
      changed = with_button(changed, offer, suggestion.favorite.text)
      expected[suggestion.favorite.text] = cost(offer.route)
      if offer.replaces is some(spare) { replaced.add(spare.says) }
    }
  }

  after = survey_of(changed)
  var costs = phrase_costs(after)
  for spare in replaced {
    expect text.contains("spare: {spare.upper_ascii()}\n")
    costs.swap_remove(spare)
    expected.swap_remove(spare)
  }

  expect costs == expected
  expect after.routes.map(cost) == before.routes.map(cost)
  expect after.is_trap == before.is_trap
}

fn cost(route: Route?) -> Text {
  if route is some(found) { "{found.effort} for {found.count}" } else { "out of reach" }
}

fn phrase_costs(survey: Survey) -> Map<Text, Text> {
  Map.of(survey.phrases.values(), phrase => (phrase.text, cost(phrase.route)))
}
