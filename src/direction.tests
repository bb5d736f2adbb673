import ./awkward_boards { sample_names }
import ./picture { seen_either_way }
import ./sample_boards { Sample, full_sample, survey_of }
import ./sample_plans { spare_plan, tight_plan }

test "her Hebrew is isolated from the program's words on every line" (seed: u32, length: u8) {
  pages = each(
    "grid: 3 by 4\n{full_sample(seed).file()}",
    tight_plan(seed).file(),
    spare_plan(seed).file(),
  )
  var text = "title: כותרת\n{pages}"
  for index, name in sample_names {
    text = text.replace(name, "א".repeat(index + 1) + " אב".repeat(Int(length) % 40))
  }

  seen = seen_either_way(text)
  for line in seen.words_in("text") + seen.words_in("title") {
    var is_isolated = false
    for c in line.chars {
      if c != ' ' { expect is_isolated == (c is 'א'..='ת' | '…' | '\u{2069}') }
      if c is '\u{2067}' | '\u{2069}' { is_isolated = not is_isolated }
    }

    expect not is_isolated
  }
}

test "a board with nothing that runs from right to left gets no direction marks" (sample: Sample) {
  file = picture.draw(survey_of(sample.file().replace("P1", "Été Жук ありがとう ❤")))
  expect not file.chars.any(c => c is '\u{2066}'..='\u{2069}')
}
