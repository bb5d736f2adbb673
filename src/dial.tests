import ./sample_boards { survey_of }

// Food is in the far corner of home, and also first on the first page.
const two_ways = "page: Home\n| -> Quick\n| | | | | -> Food\npage: Quick\n| -> Food\npage: Food"

// Returns the pages that a line is drawn from to Food.
fn food_hangs_from(text: Str) -> List<Text> {
  survey = survey_of(text)
  spots = layout.lay_out(survey)
  var placer = Placer()
  shapes = draw(survey, [], spots, edit placer).shapes.into_text()
  lines = shapes.lines().filter(line => line.contains("L{pair(spots.page(2).point())}"))

  [0, 1]
    .filter(page => lines.any(line => line.contains("M{pair(spots.page(page).point())}")))
    .map(page => Text(survey.name(page)))
}

test "a page's line comes from its cheapest route, even when another opens fewer pages" {
  expect food_hangs_from(two_ways) == ["Quick"]
  expect food_hangs_from("press: 3\n{two_ways}") == ["Home"]
}
