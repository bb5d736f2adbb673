import ./awkward_boards { crowded_board }
import ./map_model { expect_legible, expect_map, things_on, things_suggested }
import ./panel_model { panel_of }
import ./sample_boards { Sample, full_sample, survey_of }
import ./sample_plans { Plan, suggestions_for, tight_plans }
import ./seen_map { SeenMap, center }

pub fn seen_map_of(text: Str) -> SeenMap { SeenMap(draw(survey_of(text))) }

pub fn seen_with_suggestions(text: Str) -> SeenMap {
  survey = survey_of(text)
  SeenMap(draw(survey, suggestions: suggestions_for(survey)))
}

pub fn seen_either_way(text: Str) -> SeenMap {
  if each(false, true) { seen_with_suggestions(text) } else { seen_map_of(text) }
}

// What the picture shows.

test "the picture never has a costlier page closer to the center" (sample: Sample) {
  seen = seen_map_of(sample.file())
  var drawn = List<(Int, F64)>()
  for page in 1..sample.pages.size {
    best = sample.best_walk_to(page)
    radius = seen.find_marker("P{page}").map(marker => marker.at.distance(center))
    expect (radius is none) == (best is none)
    if best is some(walk) and radius is some(distance) {
      drawn.push((sample.thousandths(walk), distance))
    }
  }

  for (effort, radius) in drawn {
    expect drawn.all(
      ((other_effort, other_radius)) => other_effort <= effort or other_radius > radius + 0.001
    )
  }
}

test "her limit is a dotted ring, which the panel explains" {
  seen = seen_map_of("buried above: 2.5\nfavorite: b\npage: Home\n| a | b")
  expect seen.limit() is not none and seen.count_dotted_lines() == 2
  expect seen.panel_lines().has("A favorite is buried above 2.5")
  expect seen.words_in("text").has("buried, 3")
}

test "draws as many detours as she asks for, with what each one adds" {
  survey = survey_of("page: Home\n| -> A | -> A | | | -> A\npage: A")
  both = SeenMap(draw(survey))
  expect both.arrows().size == 2 and both.panel().count("[arrow]") == 2
  expect both.words_in("text").has("+1") and both.words_in("text").has("+4")

  worst = SeenMap(draw(survey, max_detours: 1))
  expect worst.arrows().size == 1 and worst.panel().count("[arrow]") == 1
  expect worst.words_in("text").has("+4") and worst.panel_lines().has("The report lists 1 more.")
}

test "the picture shows what trying every walk finds" (sample: Sample) { expect_true(sample) }

test "the picture shows what trying every walk finds on full boards" {
  expect_true(full_sample(each(0..60)))
}

test "the picture is true of any full board" (seed: u32) { expect_true(full_sample(seed)) }

fn expect_true(sample: Sample) {
  seen = seen_map_of(sample.file())
  expect_map(seen, sample, things_on(sample))
  expect seen.panel() == panel_of(sample)
}

// Its suggestions.

test "a grid and uses change nothing unless she asks for suggestions" (plan: Plan) {
  expect draw(survey_of(plan.file())) == draw(survey_of(plan.sample.file()))
}

test "the suggestions are those that trying every cell finds" (plan: Plan) { expect_moves(plan) }

test "the suggestions are those that trying every cell finds on tight boards" {
  for plan in tight_plans(each(0..60)) { expect_moves(plan) }
}

fn expect_moves(plan: Plan) {
  seen = seen_with_suggestions(plan.file())
  expect_map(seen, plan.sample, things_on(plan.sample) + things_suggested(plan))
  expect seen.panel() == panel_of(plan.sample, plan)
}

// Nothing in it is hidden.

test "a crowd of labels leaves a detour's arrowhead in sight" {
  seen = seen_map_of("""
    wait: 800
    favorite: Phrase 0
    favorite: Phrase 1
    favorite: Phrase 2
    favorite: Phrase 3
    page: Home
    | -> Page 1 | | -> Page 4 | Phrase 3
    page: Page 1
    | -> Page 2 | -> Page 3
    page: Page 2
    | Phrase 1 | -> Page 4
    page: Page 3
    | Phrase 2 | -> Home
    | Phrase 0
    page: Page 4
    """)
  expect seen.arrows().size == 1
  for point in seen.arrowhead_points() {
    expect not seen.labels().any(label => label.area.has(point))
  }
}

test "a ring's long number isn't covered by the page beside it" {
  var text = "wait: 200000\npress: 600000\npage: Home\n"
  for number in 0..30 { text += "| -> P{number}\n" }
  for number in 0..30 { text += "page: P{number}\n" }

  seen = seen_map_of(text)
  expect seen.rings()[0].digits.distance(seen.marker("P0").at) > 9.9
}

test "nothing is hidden on crowded boards" {
  expect_legible(seen_map_of(crowded_board(each(0..100))))
}

test "nothing is hidden on any crowded board" (seed: u32) {
  expect_legible(seen_map_of(crowded_board(seed)))
}

test "nothing is hidden on crowded boards with suggestions" (seed: u32, missing: u8) {
  var text = "grid: 30 by 6\n{crowded_board(seed)}"
  for number in 0..missing % 12 { text += "favorite: Missing {number}\n" }
  expect_legible(seen_with_suggestions(text))
}

// The file's own text, which SeenMap doesn't show.

test "her words can't become markup" {
  file = draw(survey_of("title: <b>&\nfavorite: <b>\npage: Home\n| <b> | -> <b>\npage: <b>"))
  expect not file.contains("<b>") and file.contains("&lt;b&gt;&amp;")
}

test "every number in the picture is finite" (sample: Sample) {
  file = draw(survey_of(sample.file()), max_detours: 100).lower_ascii()
  expect not file.contains("nan") and not file.contains("inf")
}
