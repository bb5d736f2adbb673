import unicode
import ./awkward_boards { sample_names }
import ./picture { seen_either_way, seen_map_of, seen_with_suggestions }
import ./sample_boards { Sample }

test "labels name each page and favorite, and say which pages have no way back" {
  seen =
    seen_map_of("favorite: Hi\npage: Start\n| -> Out | -> In\npage: Out\n| Hi -> Start\npage: In")
  for text in ["Start", "Out", "2", "In", "3, no way back", "“Hi”", "4"] {
    expect seen.words_in("text").has(text)
  }
}

test "a Hebrew favorite that's cut short has a quotation mark at each end" {
  phrase = "אני רוצה מים, בבקשה!"
  seen = seen_map_of("buried above: 1\nfavorite: {phrase}\npage: Home\n| {phrase}")
  shown_phrase = seen.labels()[0].words[0]
  expect shown_phrase.starts_with("“\u{2067}אני רוצה") and shown_phrase.ends_with("…\u{2069}”")
}

test "a label quotes its phrase, or the start of it, in any language and at any length" {
  phrase = each("a", "W", "ab ", "אב ", "م", "あ", "👍", "a”", "iPad אב ").repeat(each(1..40)) + "!"
  limit = each(0, 9)
  seen = seen_with_suggestions(
    "grid: 1 by 2\nburied above: {limit}\nfavorite: {phrase}\npage: A\n| | {phrase}"
  )

  // A buried favorite has a second label, for its suggestion.
  expect seen.labels().size == if limit == 0 { 2 } else { 1 }
  for label in seen.labels() {
    words = label.words[0]
    expect words.starts_with("“") and words.ends_with("”")
    quoted =
      unicode.trim_where(words["“".size..words.size - "”".size], unicode.is_default_ignorable)
    expect quoted == phrase
      or (quoted.strip_suffix("…") is some(start) and phrase.starts_with(start))
  }
}

test "home's name is in a tooltip when it's cut short" {
  seen = seen_map_of("page: Main menu for school")
  expect seen.words_in("text").any(words => words.ends_with("…"))
  expect seen.words_in("title").has("Main menu for school")
}

test "whatever is cut short is whole in a tooltip" (sample: Sample, length: u8) {
  var text = "grid: 3 by 4\n{sample.file()}", names = List<Text>()
  for name in sample_names {
    longer = name + "x".repeat(Int(length))
    text = text.replace(name, longer)
    names.push(longer)
  }

  seen = seen_either_way(text)
  for words in seen.words_in("text") {
    start = words.trim_prefix("“").trim_suffix("”").strip_suffix("…") else continue
    name = names.first_where(each => each.starts_with(start)) else panic("only names are cut short")
    expect seen.words_in("title").any(tip => tip.starts_with(name))
  }
}
