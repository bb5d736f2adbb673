import ./sample_boards { Sample, survey_of }

test "a costlier page is never closer, and only reachable pages are placed" (sample: Sample) {
  layout = lay_out(survey_of(sample.file()))
  var placed = List<(Int, Pixels)>()
  for page, found in layout.pages {
    best = sample.best_walk_to(page)
    expect (found is none) == (best is none)
    if best is some(walk) {
      placed.push((sample.thousandths(walk), layout.page(page).radius))
    }
  }

  for (effort, radius) in placed {
    expect placed.all(((other_effort, other_radius)) => {
      other_effort <= effort or other_radius > radius
    })
  }
}

test "the hub widens to make room for many pages that cost the same" {
  var text = "wait: 0\npress: 0\npage: Home\n"
  for number in 0..100 { text += "| -> P{number}\n" }
  for number in 0..100 { text += "page: P{number}\n" }

  markers = lay_out(survey_of(text)).markers()
  expect markers.size == 101
  expect markers.all(marker => markers.count(other => other.overlaps(marker)) == 1)
}
