import ./sample_boards { Sample, survey_of }

test "a page is between the two that hang from it" {
  shared = share_out(survey_of("page: Home\n| -> A\npage: A\n| -> B | -> C\npage: B\npage: C"))
  [a, b, c] = shared.pages.filter_map(spoke => spoke?.angle) else panic("expected three spokes")
  expect b < a < c and (a - 180).abs() < 0.001
}

test "a board with only a home page has no wedges" {
  expect share_out(survey_of("page: Home")).wedges.is_empty()
}

test "everything has its own spoke, in the wedge of its route's first page" (sample: Sample) {
  survey = survey_of(sample.file())
  shared = share_out(survey)

  var placed = List<(Spoke, Size)>()  // Each spoke, with the page that it's for or on.
  for page, spoke in shared.pages {
    expect (spoke is not none) == (page != home and survey.routes[page] is not none)
    if spoke is some(given) { placed.push((given, page)) }
  }

  for index, favorite in survey.favorites {
    if favorite.standing is :found(found) {
      placed.push((shared.favorites[index] else panic("it has no spoke"), found.button.page))
    } else {
      expect shared.favorites[index] is none
    }
  }

  for (spoke, page) in placed {
    choices = (survey.routes[page] else panic("it has no route")).choices(survey.routes)
    wedge = shared.wedges[spoke.wedge]
    expect wedge.page == (choices.get(1)?.page else page)
    expect 0 < wedge.from < spoke.angle < wedge.to < 360
    expect placed.count(((other, _)) => (other.angle - spoke.angle).abs() < 1) == 1
  }

  for i in 1..shared.wedges.size { expect shared.wedges[i - 1].to <= shared.wedges[i].from }
}
