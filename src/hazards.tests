import ./sample_boards { Sample, full_sample, place_of, survey_of }
import ./wording { pages_opened }

test "pages that only open each other have no way back" {
  survey = survey_of("""
    page: Home
    | -> Far | -> Ping
    page: Far
    | -> Near
    page: Near
    | Thanks -> Home
    page: Ping
    | -> Pong
    page: Pong
    | -> Ping
    page: Unused
    """)
  expect survey.is_trap == [false, false, false, true, true, false]
}

test "a page is a trap just when a walk gets there and none gets home" (sample: Sample) {
  for page, is_trap in survey_of(sample.file()).is_trap {
    expect is_trap == sample.has_no_way_back(page)
  }
}

test "a false shortcut comes first, and a way back or a tie is no detour" {
  survey = survey_of("""
    page: Home
    | -> Quick | -> Chat | -> Games
    | a | b | c | d | e | -> Food
    page: Quick
    | -> Food | -> Home | -> Quick
    | -> Chat | a | b | c | d | e | f | -> Games
    page: Food
    | -> Quick | -> Home
    page: Chat
    page: Games
    """)
  found = survey.detours.map(detour => {
    ends = "{survey.name(detour.button.page)} to {survey.name(detour.to)}"
    "{ends} +{detour.extra}, {pages_opened(detour)}"
  })

  expect found == [
    "Home to Food +4.000, fewer pages",
    "Quick to Games +8.000, more pages",
    "Quick to Chat +2.000, more pages",
  ]

  tie = survey_of("page: Home\n| -> A | | -> B\npage: A\n| -> B\npage: B")
  expect tie.detours.is_empty()
}

test "the detours are the costlier ways to carry on from each page" (sample: Sample) {
  expect_detours(sample)
}

test "the detours are the costlier ways to carry on from each page on full boards" {
  for seed in 0..200 { expect_detours(full_sample(seed)) }
}

fn expect_detours(sample: Sample) {
  survey = survey_of(sample.file())
  found = survey.detours.map(detour => {
    (place_of(survey.board, detour.button), Int(detour.to), detour.extra.units)
  })

  expect found == sample.long_ways().map(way => (way.walk.last, way.to, way.extra))
}
