import ./sample_boards { Sample, full_sample, place_of, survey_of }

pub fn favorites_of(text: Str) -> List<Favorite> { survey_of(text).favorites }

fn buried_in(text: Str) -> List<Text> {
  favorites_of(text)
    .filter(favorite => favorite.standing is :found(found) and found.is_buried)
    .map(favorite => favorite.text)
}

const four_in_a_row = "favorite: b\nfavorite: c\nfavorite: d\npage: Home\n| a | b | c | d"

test "a favorite is buried if it costs more than the middle phrase" {
  expect buried_in(four_in_a_row) == ["d", "c"]
}

test "a favorite that costs exactly her limit isn't buried" {
  expect buried_in("buried above: 4\n{four_in_a_row}") == ["d"]
  expect buried_in("buried above: 3.999\n{four_in_a_row}") == ["d", "c"]
}

test "a button that only opens a page doesn't say its name" {
  expect favorites_of("favorite: Food\npage: Home\n| -> Food\npage: Food")[0].standing == :missing
}

test "every favorite stands where trying every walk puts it" (sample: Sample) {
  expect_standings(sample)
}

test "every favorite stands where trying every walk puts it on full boards" {
  for seed in 0..500 { expect_standings(full_sample(seed)) }
}

fn expect_standings(sample: Sample) {
  survey = survey_of(sample.file())
  favorites = survey.favorites
  expect survey.buried_above?.units == sample.limit()
  expect favorites.size == Set.of(sample.favorites).size

  for wanted in sample.favorites {
    favorite = favorites.first_where(each => each.text == wanted.name) else panic("it's left out")
    walk = sample.best_walk_saying(wanted)
    match favorite.standing {
      :missing => expect sample.first_page_with(wanted) is none
      :out_of_reach(button) => {
        expect sample.first_page_with(wanted) == Int(button.page) and walk is none
      }
      :found(found) => {
        best = walk else panic("no walk says it")
        expect found.route.effort.units == sample.thousandths(best)
        expect found.route.count.waits == best.waits and found.route.count.presses == best.presses
        expect place_of(survey.board, found.button) == best.last
        expect found.is_buried == sample.is_buried(best)
      }
    }
  }
}
