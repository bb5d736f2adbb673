import random
import unicode
import ./sample_boards {
  LongWay, Phrase, Sample, Walk, crowded_board, full_sample, shown, survey_of,
}
import ./sample_plans { Move, Plan, spare_plan, suggestions_for, tight_plan, tight_plans }
import ./seen_map { Color, Look, Marker, Point, SeenMap, center, is_about }

test "the picture never has a costlier page closer to the center" (sample: Sample) {
  seen = seen_map_of(sample.file())
  var drawn = List<(Int, F64)>()
  for page in 1..sample.pages.size {
    best = sample.best_walk_to(page)
    radius = seen.find_marker("P{page}").map(marker => marker.at.distance(center))
    expect (radius is none) == (best is none)
    if best is some(walk) and radius is some(distance) {
      drawn.push((sample.thousandths(walk), distance))
    }
  }

  for (effort, radius) in drawn {
    expect drawn.all(
      ((other_effort, other_radius)) => other_effort <= effort or other_radius > radius + 0.001
    )
  }
}

test "her words can't become markup" {
  file = draw(survey_of("title: <b>&\nfavorite: <b>\npage: Home\n| <b> | -> <b>\npage: <b>"))
  expect not file.contains("<b>") and file.contains("&lt;b&gt;&amp;")
}

test "labels name each page and favorite, and say which pages have no way back" {
  seen =
    seen_map_of("favorite: Hi\npage: Start\n| -> Out | -> In\npage: Out\n| Hi -> Start\npage: In")
  for text in ["Start", "Out", "2", "In", "3, no way back", "“Hi”", "4"] {
    expect seen.words_in("text").has(text)
  }
}

test "draws as many detours as she asks for, with what each one adds" {
  survey = survey_of("page: Home\n| -> A | -> A | | | -> A\npage: A")
  both = SeenMap(draw(survey))
  expect both.arrows().size == 2 and both.panel().count("[arrow]") == 2
  expect both.words_in("text").has("+1") and both.words_in("text").has("+4")

  worst = SeenMap(draw(survey, max_detours: 1))
  expect worst.arrows().size == 1 and worst.panel().count("[arrow]") == 1
  expect worst.words_in("text").has("+4") and worst.panel_lines().has("The report lists 1 more.")
}

test "a crowd of labels leaves a detour's arrowhead in sight" {
  seen = seen_map_of("""
    wait: 800
    favorite: Phrase 0
    favorite: Phrase 1
    favorite: Phrase 2
    favorite: Phrase 3
    page: Home
    | -> Page 1 | | -> Page 4 | Phrase 3
    page: Page 1
    | -> Page 2 | -> Page 3
    page: Page 2
    | Phrase 1 | -> Page 4
    page: Page 3
    | Phrase 2 | -> Home
    | Phrase 0
    page: Page 4
    """)
  expect seen.arrows().size == 1
  for point in seen.arrowhead_points() {
    expect not seen.labels().any(label => label.area.has(point))
  }
}

test "a ring's long number isn't covered by the page beside it" {
  var text = "wait: 200000\npress: 600000\npage: Home\n"
  for number in 0..30 { text += "| -> P{number}\n" }
  for number in 0..30 { text += "page: P{number}\n" }

  seen = seen_map_of(text)
  expect seen.rings()[0].digits.distance(seen.marker("P0").at) > 9.9
}

test "home's name is in a tooltip when it's cut short" {
  seen = seen_map_of("page: Main menu for school")
  expect seen.words_in("text").any(words => words.ends_with("…"))
  expect seen.words_in("title").has("Main menu for school")
}

test "a Hebrew favorite that's cut short has a quotation mark at each end" {
  phrase = "אני רוצה מים, בבקשה!"
  seen = seen_map_of("buried above: 1\nfavorite: {phrase}\npage: Home\n| {phrase}")
  shown_phrase = seen.labels()[0].words[0]
  expect shown_phrase.starts_with("“\u{2067}אני רוצה") and shown_phrase.ends_with("…\u{2069}”")
}

test "a label quotes its phrase, or the start of it, in any language and at any length" {
  phrase = each("a", "W", "ab ", "אב ", "م", "あ", "👍", "a”", "iPad אב ").repeat(each(1..40)) + "!"
  limit = each(0, 9)
  seen = seen_with_suggestions(
    "grid: 1 by 2\nburied above: {limit}\nfavorite: {phrase}\npage: A\n| | {phrase}"
  )

  // A buried favorite has a second label, for its suggestion.
  expect seen.labels().size == if limit == 0 { 2 } else { 1 }
  for label in seen.labels() {
    words = label.words[0]
    expect words.starts_with("“") and words.ends_with("”")
    quoted =
      unicode.trim_where(words["“".size..words.size - "”".size], unicode.is_default_ignorable)
    expect quoted == phrase
      or (quoted.strip_suffix("…") is some(start) and phrase.starts_with(start))
  }
}

test "whatever is cut short is whole in a tooltip" (sample: Sample, length: u8) {
  var text = "grid: 3 by 4\n{sample.file()}", names = List<Text>()
  for name in ["P0", "P1", "P2", "P3", "P4", "P5", "yes", "no", "more", "stop"] {
    longer = name + "x".repeat(Int(length))
    text = text.replace(name, longer)
    names.push(longer)
  }

  seen = seen_either_way(text)
  for words in seen.words_in("text") {
    start = words.trim_prefix("“").trim_suffix("”").strip_suffix("…") else continue
    name = names.first_where(each => each.starts_with(start)) else panic("only names are cut short")
    expect seen.words_in("title").any(tip => tip.starts_with(name))
  }
}

test "her Hebrew is isolated from the program's words on every line" (seed: u32, length: u8) {
  pages = each(
    "grid: 3 by 4\n{full_sample(seed).file()}",
    tight_plan(seed).file(),
    spare_plan(seed).file(),
  )
  var text = "title: כותרת\n{pages}"
  for index, name in ["P0", "P1", "P2", "P3", "P4", "P5", "yes", "no", "more", "stop"] {
    text = text.replace(name, "א".repeat(index + 1) + " אב".repeat(Int(length) % 40))
  }

  seen = seen_either_way(text)
  for line in seen.words_in("text") + seen.words_in("title") {
    var is_isolated = false
    for c in line.chars {
      if c != ' ' { expect is_isolated == (c is 'א'..='ת' | '…' | '\u{2069}') }
      if c is '\u{2067}' | '\u{2069}' { is_isolated = not is_isolated }
    }

    expect not is_isolated
  }
}

test "a route never leaves a count on one line and its word on the next" {
  name = each("א", "a").repeat(each(1..100))
  seen = seen_map_of("favorite: Hi\npage: {name}\n| | Hi")
  expect seen.words_in("text").any(line => line.ends_with("1 wait, 2 presses"))
}

test "a board with nothing that runs from right to left gets no direction marks" (sample: Sample) {
  file = draw(survey_of(sample.file().replace("P1", "Été Жук ありがとう ❤")))
  expect not file.chars.any(c => c is '\u{2066}'..='\u{2069}')
}

test "every number in the picture is finite" (sample: Sample) {
  file = draw(survey_of(sample.file()), max_detours: 100).lower_ascii()
  expect not file.contains("nan") and not file.contains("inf")
}

test "the panel accounts for what has no place on the map" {
  seen = seen_map_of("favorite: Hi\nfavorite: Bye\npage: Home\npage: Old\n| Bye")
  for text in ["Hi", "missing", "Bye", "out of reach", "Old"] {
    expect seen.words_in("text").has(text)
  }
}

test "every favorite is in the panel, and has a star if she can say it" (sample: Sample) {
  seen = seen_map_of(sample.file())
  sayable = sample.walks_from(0).flat_map(walk => sample.selections(walk)).map(pair => pair.0.says)
  for favorite in sample.favorites {
    expect seen.words_in("text").count(words => words == favorite.name) == 1
    expect (seen.find_marker(favorite.name) is not none) == sayable.has(favorite)
  }
}

test "her limit is a dotted ring, which the panel explains" {
  seen = seen_map_of("buried above: 2.5\nfavorite: b\npage: Home\n| a | b")
  expect seen.limit() is not none and seen.count_dotted_lines() == 2
  expect seen.panel_lines().has("A favorite is buried above 2.5")
  expect seen.words_in("text").has("buried, 3")
}

test "the picture shows what trying every walk finds" (sample: Sample) { expect_true(sample) }

test "the picture shows what trying every walk finds on full boards" {
  expect_true(full_sample(each(0..60)))
}

test "the picture is true of any full board" (seed: u32) { expect_true(full_sample(seed)) }

test "nothing is hidden on crowded boards" {
  expect_legible(seen_map_of(crowded_board(each(0..100))))
}

test "nothing is hidden on any crowded board" (seed: u32) {
  expect_legible(seen_map_of(crowded_board(seed)))
}

pub fn seen_map_of(text: Str) -> SeenMap { SeenMap(draw(survey_of(text))) }

fn seen_with_suggestions(text: Str) -> SeenMap {
  survey = survey_of(text)
  SeenMap(draw(survey, suggestions: suggestions_for(survey)))
}

fn seen_either_way(text: Str) -> SeenMap {
  if each(false, true) { seen_with_suggestions(text) } else { seen_map_of(text) }
}

test "a grid and uses change nothing unless she asks for suggestions" (plan: Plan) {
  expect draw(survey_of(plan.file())) == draw(survey_of(plan.sample.file()))
}

test "the suggestions are those that trying every cell finds" (plan: Plan) { expect_moves(plan) }

test "the suggestions are those that trying every cell finds on tight boards" {
  for plan in tight_plans(each(0..60)) { expect_moves(plan) }
}

test "nothing is hidden on crowded boards with suggestions" (seed: u32, missing: u8) {
  var text = "grid: 30 by 6\n{crowded_board(seed)}"
  for number in 0..missing % 12 { text += "favorite: Missing {number}\n" }
  expect_legible(seen_with_suggestions(text))
}

test "a suggestion never leaves a number on one line and its word on the next" {
  name = each("א", "a", "i").repeat(each(1..120))
  seen = seen_with_suggestions(
    "grid: 1 by 3\nburied above: 0\nfavorite: Hi | 7 a day\npage: {name}\n| | | Hi"
  )
  for words in ["row 1, button 1", "0 waits, 2 presses", "7 uses a day", "saves 14 a day"] {
    expect seen.words_in("text").any(line => line.contains(words) and not line.contains("In all"))
  }
}

const maya: [u8] = embed "../examples/maya.txt"

test "a detour's row and button move to the next line together" {
  seen = seen_map_of(maya.utf8_lossy().replace("wait: 1\n", "wait: 1.125\n"))
  lines = seen.words_in("text")
  at = lines.find("Food to Snacks") else panic("the detour isn't in the panel")
  expect lines[at + 1..at + 3]
    == ["Opens as many pages and costs 18.75, not 17.625 ·", "row 2, button 3"]
}

// Each number in the panel's lines, which is written N here, belongs in one of these.
const numbers_with_words: List<Text> = [
  "wait counts N",
  "press counts N",
  "buried above N",
  "row N, button N",
  "N wait",
  "N press",
  "N use a day",
  "N uses a day",
  "saves N a day",
  "costs N",
  "not N",
  "lists N more",
]

fn expect_numbers_beside_words(seen: SeenMap) {
  expect seen.panel_lines().filter(has_a_parted_number) == []
}

fn has_a_parted_number(line: Text) -> Bool {
  var rest = line.words().map(with_n_for_a_number).join(" ")
  for words in numbers_with_words { rest = rest.replace(words, "") }
  rest.contains("N")
}

fn with_n_for_a_number(word: Str) -> Text {
  if not word[0].is_digit() { return word.lower_ascii() }
  if word.ends_with(",") { "N," } else { "N" }
}

// Has from one to `max_digits` digits before its point, and up to three after it.
fn random_number(edit rng: random.Rng, max_digits: Int) -> Text {
  "{rng.below(10.pow(1 + rng.below(max_digits)))}{["", ".5", ".25", ".125"][rng.below(4)]}"
}

// A tight board whose numbers and names have any length, so that its lines wrap at any word.
fn board_that_wraps(seed: Int) -> Text {
  var rng = random.new(u64(seed))
  var text = "wait: {random_number(edit rng, 6)}\npress: {random_number(edit rng, 6)}\n"
  if rng.below(2) == 0 { text += "buried above: {random_number(edit rng, 15)}\n" }

  var plan = spare_plan(seed)
  plan.sample.buried_above = none
  text += plan.file().lines()[2..].join("\n")
  for page in 0..6 {
    text = text.replace("P{page}", "P{page}{"i".repeat(rng.below(100))}")
  }

  text
}

test "however the panel's lines wrap, each number stays beside its word" (seed: u32) {
  expect_numbers_beside_words(seen_with_suggestions(board_that_wraps(seed)))
}

test "each number stays beside its word, whatever the length of the weights" {
  (wait, press) = (each(0..10), each(0..10))
  weights = [
    "1", "12", "123", "1234", "12345", "123456", "1000000", "1234.125", "12345.125", "123456.125",
  ]
  expect_numbers_beside_words(seen_with_suggestions("""
    wait: {weights[wait]}
    press: {weights[press]}
    buried above: 0
    grid: 1 by 5
    favorite: Hi | 1000 a day
    page: Home
    | | -> A | -> A
    page: A
    | -> Home | Hi
    """))
}

test "the panel has all of a replaced phrase, however long it is" {
  spare = "<b> & so on, ".repeat(each(1, 30)) + "bye"
  seen = seen_with_suggestions("grid: 1 by 1\nfavorite: Hi\nspare: {spare}\npage: A\n| {spare}")
  expect seen.panel().contains("row 1, button 1 in place of {spare} 0 waits")
}

fn expect_true(sample: Sample) {
  seen = seen_map_of(sample.file())
  expect_map(seen, sample, things_on(sample))
  expect seen.panel() == panel_of(sample)
}

fn expect_moves(plan: Plan) {
  seen = seen_with_suggestions(plan.file())
  suggested = plan.moves().filter_map(move => {
    walk = try move.new
    name = "{move.phrase.name}, if added"
    Thing { name, look: :boxed_plus, walk, effort: plan.sample.thousandths(walk) }
  })

  expect_map(seen, plan.sample, things_on(plan.sample) + suggested)
  expect seen.panel() == panel_of(plan.sample, plan)
}

fn expect_map(seen: SeenMap, sample: Sample, things: [Thing]) {
  expect_markers(seen, things)
  expect_rings(seen, things)
  expect_limit(seen, sample)
  expect_lines(seen, things)
  expect_wedges(seen, sample)
  expect_arrows(seen, sample)
  expect_labels(seen, sample, things)
  expect_legible(seen)
}

// A page, a favorite or a suggestion that should have a marker. Its effort is in thousandths.
type Thing { name: Text, look: Look, walk: Walk, effort: Int }

fn things_on(sample: Sample) -> List<Thing> {
  var things = List<Thing>()
  for page in 1..sample.pages.size {
    walk = sample.best_walk_to(page) else continue
    look: Look = if sample.has_no_way_back(page) { :no_entry } else { :dot }
    things.push(Thing { name: "P{page}", look, walk, effort: sample.thousandths(walk) })
  }

  for favorite in Set.of(sample.favorites) {
    walk = sample.best_walk_saying(favorite) else continue
    look: Look = if sample.is_buried(walk) { :star_on_red } else { :gold_star }
    things.push(Thing { name: favorite.name, look, walk, effort: sample.thousandths(walk) })
  }

  things
}

fn counts(walk: Walk) -> Text {
  "{walk.waits.with_noun("wait", "waits")}, {walk.presses} presses"
}

fn expect_markers(seen: SeenMap, things: [Thing]) {
  expect seen.markers().size == things.size
  for thing in things {
    marker = seen.marker(thing.name)
    expect marker.look == thing.look
    expect marker.tip == "{thing.name}: effort {shown(thing.effort)} ({counts(thing.walk)})"
  }
}

// How far out an effort is, going by the numbers on the first two rings.
fn radius_by_rings(seen: SeenMap, effort: F64) -> F64 {
  [first, second, ..] = seen.rings() else panic("it takes two rings to read a scale")
  share = (effort - first.effort) / (second.effort - first.effort)
  first.radius + share * (second.radius - first.radius)
}

fn expect_rings(seen: SeenMap, things: [Thing]) {
  rings = seen.rings()
  expect rings.is_empty() == things.all(thing => thing.effort == 0)
  outermost = rings.last() else return

  for ring in rings {
    expect is_about(ring.radius, radius_by_rings(seen, ring.effort))
  }

  for thing in things {
    radius = seen.marker(thing.name).at.distance(center)
    expect is_about(radius, radius_by_rings(seen, shown(thing.effort)))
    expect shown(thing.effort) <= outermost.effort
  }
}

fn expect_limit(seen: SeenMap, sample: Sample) {
  rim_effort = seen.rings().last()?.effort else 0
  if sample.limit() is some(limit) and shown(limit) <= rim_effort and sample.favorites.size > 0 {
    radius = seen.limit() else panic("there's no dotted ring")
    expect is_about(seen.pale_radius(), radius)
    if rim_effort > 0 { expect is_about(radius, radius_by_rings(seen, shown(limit))) }

    for star in seen.markers().filter(marker => marker.look is :gold_star | :star_on_red) {
      expect (star.at.distance(center) > radius + 0.001) == (star.look == :star_on_red)
    }
  } else {
    expect seen.limit() is none
    expect seen.wedges().all(wedge => is_about(wedge.radius, seen.pale_radius()))
  }
}

fn page_at(seen: SeenMap, page: Int) -> Point {
  if page == 0 { center } else { seen.marker("P{page}").at }
}

fn expect_lines(seen: SeenMap, things: [Thing]) {
  (solid, dashed) = (seen.lines(), seen.dashed_lines())
  expect solid.size + dashed.size == things.size
  for thing in things {
    lines = if thing.look == :boxed_plus { dashed } else { solid }
    (from, to) = (page_at(seen, thing.walk.last.page), seen.marker(thing.name).at)
    expect lines.any(line => line.from.is_at(from) and line.to.is_at(to))
  }
}

// Two pages share a wedge just when their routes leave home for the same page.
fn expect_wedges(seen: SeenMap, sample: Sample) {
  var placed = List<(Int, Int)>()
  for page in 1..sample.pages.size {
    if sample.best_walk_to(page) is none { continue }
    at = page_at(seen, page)
    wedge = seen.wedges().find_where(wedge => {
      wedge.from < at.angle() < wedge.to and at.distance(center) < wedge.radius
    }) else panic("the page is in no wedge")

    first = sample.trail_to(page)[1]
    expect placed.all(
      ((other_wedge, other_first)) => (other_wedge == wedge) == (other_first == first)
    )
    placed.push((wedge, first))
  }
}

// An arrow stops at the edge of a marker, or of home's disc.
fn touches(seen: SeenMap, point: Point, page: Int) -> Bool {
  point.distance(page_at(seen, page)) < (if page == 0 { 47.0 } else { 12.0 })
}

fn expect_arrows(seen: SeenMap, sample: Sample) {
  ways = sample.long_ways()
  arrows = seen.arrows()
  expect arrows.size == min(ways.size, 6)
  for index, arrow in arrows {
    way = ways[index]
    expect touches(seen, arrow.from, way.walk.last.page) and touches(seen, arrow.to, way.to)
  }
}

table label_color(look: Look) -> Color {
  :no_entry    => :black
  :gold_star   => :gold
  :star_on_red => :red
  else         => :white
}

fn Thing.words(self) -> List<Text> {
  effort = shown(@effort)
  match @look {
    :dot => [@name, "{effort}"]
    :no_entry => [@name, "{effort}, no way back"]
    :boxed_plus => ["“{@name.trim_suffix(", if added")}”", "{effort} if added"]
    else => ["“{@name}”", "{effort}"]
  }
}

fn expect_labels(seen: SeenMap, sample: Sample, things: [Thing]) {
  all = seen.labels()
  for thing in things {
    label = all.first_where(each => each.words == thing.words()) else panic("it has no label")
    expect label.color == label_color(thing.look)
    expect label.points_to.distance(seen.marker(thing.name).at) < 10.1
  }

  extras = sample.long_ways().first_items(6).map(way => "+{shown(way.extra)}")
  expect all.filter(label => label.words[0] == "detour").map(label => label.words[1]) == extras
  expect all.size == things.size + extras.size
}

// No label, marker, arrowhead or ring's number is covered, or cut off by the edge of the picture.
fn expect_legible(seen: SeenMap) {
  expect seen.is_background_behind()
  (all, markers, heads) = (seen.labels(), seen.markers(), seen.arrowhead_points())
  expect markers.all(marker => seen.view.has(marker.at)) and heads.all(at => seen.view.has(at))
  for ring in seen.rings() {
    expect markers.all(marker => ring.digits.distance(marker.at) > 9.9)
    expect all.all(label => label.area.is_apart_from(ring.digits))
  }

  for index, label in all {
    area = label.area
    expect all[..index].all(other => other.area.is_apart_from(area))
    expect markers.all(marker => area.distance(marker.at) > 9.9) and area.distance(center) > 45.9
    expect not heads.any(point => area.has(point))
    expect seen.view.has(Point { x: area.left, y: area.top })
    expect seen.view.has(Point { x: area.right, y: area.bottom })
  }
}

fn panel_of(sample: Sample, asked_for: Plan? = none) -> Text {
  var parts: List<Text> = [
    "Effort map The further from the center, the more effort.",
    "A wait counts {shown(500 * sample.wait)}, and a press counts {shown(500 * sample.press)}.",
    "[dot] A page, hanging from its cheapest route",
  ]
  if not sample.favorites.is_empty() {
    if sample.limit() is some(limit) {
      source = if sample.buried_above is none { ", the effort of the middle phrase" } else { "" }
      parts.push("[dotted_line] A favorite is buried above {shown(limit)}{source}")
    }
  }

  if asked_for is some(plan) and plan.moves().any(move => move.new is not none) {
    parts.push("[boxed_plus] A suggested button, not on the board yet")
  }

  if not sample.favorites.is_empty() { parts.push("Favorites") }
  for favorite in sample.worst_off_first() { parts.push(favorite_entry(sample, favorite)) }

  if asked_for is some(plan) {
    parts.push("Suggestions")
    for move in plan.moves() { parts.push(suggestion_entry(plan, move)) }
    parts.push(plan.last_line())
  }

  ways = sample.long_ways()
  if not ways.is_empty() { parts.push("Costly detours") }
  for way in ways.first_items(6) { parts.push(detour_entry(sample, way)) }
  if ways.size > 6 { parts.push("The report lists {ways.size - 6} more.") }

  traps = things_on(sample).filter(thing => thing.look == :no_entry).sorted_by(trap => trap.effort)
  if not traps.is_empty() {
    parts.push("Pages with no way back [no_entry] {traps.map(trap => trap.name).join(", ")}")
  }

  lost = [1, 2, 3, 4, 5].filter(page => sample.best_walk_to(page) is none).map(page => "P{page}")
  if not lost.is_empty() {
    parts.push("Pages that can't be reached [broken_circle] {lost.join(", ")}")
  }

  parts.join(" ")
}

fn favorite_entry(sample: Sample, favorite: Phrase) -> Text {
  name = favorite.name
  page = sample.first_page_with(favorite)
    else return "[broken_circle] {name} missing It isn't on any page."
  walk = sample.best_walk_saying(favorite)
    else return "[broken_circle] {name} out of reach It's on P{page}, which can't be reached."

  effort = shown(sample.thousandths(walk))
  route = "{sample.trail_text(walk)} · {counts(walk)}"
  if sample.is_buried(walk) {
    "[star_on_red] {name} buried, {effort} {route}"
  } else {
    "[gold_star] {name} {effort} {route}"
  }
}

fn suggestion_entry(plan: Plan, move: Move) -> Text {
  (name, uses) = (move.phrase.name, "{plan.uses(move.phrase).with_noun("use", "uses")} a day")
  walk = move.new else return "[broken_circle] {name} no room {uses}"
  saves = if plan.saving(move) is some(amount) { " · saves {shown(amount)} a day" } else { "" }
  goes = if move.loss() is some(lost) { " in place of {lost}" } else { "" }
  "[boxed_plus] {name} {plan.verdict(move)}, {shown(plan.sample.thousandths(walk))} Add at "
    + "{plan.sample.trail_text(walk)} · {walk.last.position()}{goes} {counts(walk)} · {uses}{saves}"
}

fn detour_entry(sample: Sample, way: LongWay) -> Text {
  effort = sample.thousandths(way.walk)
  "[arrow] P{way.walk.last.page} to P{way.to} +{shown(way.extra)} Opens {way.opens()} and costs "
    + "{shown(effort)}, not {shown(effort - way.extra)} · {way.walk.last.position()}"
}
