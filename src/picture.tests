import ./sample_boards { Sample, survey_of }

// Returns how far from the center the SVG puts a page's marker.
fn drawn_radius(file: Str, name: Str) -> F64? {
  line = try file.lines().first_where(line => line.contains("<title>{name}: effort"))
  (try line.cut_text("translate(0 -").1).cut(')').0.to_float()
}

test "the file never has a costlier page closer to the center" (sample: Sample) {
  file = draw(survey_of(sample.file()))
  var drawn = List<(Int, F64)>()
  for page in 1..sample.pages.size {
    best = sample.best_walk_to(page)
    radius = drawn_radius(file, "P{page}")
    expect (radius is none) == (best is none)
    if best is some(walk) and radius is some(distance) {
      drawn.push((sample.thousandths(walk), distance))
    }
  }

  for (effort, radius) in drawn {
    expect drawn.all(
      ((other_effort, other_radius)) => other_effort <= effort or other_radius > radius
    )
  }
}

test "her words can't become markup" {
  file = draw(survey_of("title: <b>&\nfavorite: <b>\npage: Home\n| <b> | -> <b>\npage: <b>"))
  expect not file.contains("<b>") and file.contains("&lt;b&gt;&amp;")
}

test "labels name each page and favorite, and say which pages have no way back" {
  file = draw(
    survey_of("favorite: Hi\npage: Start\n| -> Out | -> In\npage: Out\n| Hi -> Start\npage: In")
  )
  for text in ["Start", "Out", "2", "In", "3, no way back", "“Hi”", "4"] {
    expect file.contains(">{text}</text>")
  }
}

// Each detour has an arrow on the map, and a small one in the panel.
fn arrow_count(file: Str) -> Int { file.count("class=\"detour\"") / 2 }

test "draws as many detours as she asks for, with what each one adds" {
  survey = survey_of("page: Home\n| -> A | -> A | | | -> A\npage: A")
  both = draw(survey)
  expect arrow_count(both) == 2 and both.contains(">+1<") and both.contains(">+4<")

  worst = draw(survey, max_detours: 1)
  expect arrow_count(worst) == 1 and worst.contains(">+4<") and worst.contains("lists 1 more")
}

test "every number in the picture is finite" (sample: Sample) {
  file = draw(survey_of(sample.file()), max_detours: 100).lower_ascii()
  expect not file.contains("nan") and not file.contains("inf")
}

test "the panel accounts for what has no place on the map" {
  file = draw(survey_of("favorite: Hi\nfavorite: Bye\npage: Home\npage: Old\n| Bye"))
  for text in ["Hi", "missing", "Bye", "out of reach", "Old"] {
    expect file.contains(">{text}</text>")
  }
}

test "every favorite is in the panel, and has a star if she can say it" (sample: Sample) {
  file = draw(survey_of(sample.file()))
  sayable = sample.walks_from(0).flat_map(walk => sample.selections(walk)).map(pair => pair.0.says)
  for favorite in sample.favorites {
    expect file.count(">{favorite.name}</text>") == 1
    expect file.contains("<title>{favorite.name}: effort") == sayable.has(favorite)
  }
}

test "her limit is a dotted ring, which the panel explains" {
  file = draw(survey_of("buried above: 2.5\nfavorite: b\npage: Home\n| a | b"))
  expect file.count("0.5 6") == 2 and file.contains(">A favorite is buried above 2.5</text>")
  expect file.contains(">buried, 3</text>")
}
