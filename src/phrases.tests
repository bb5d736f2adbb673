import ./sample_boards { Sample, Walk, full_sample, survey_of }

fn favorites_of(text: Str) -> List<Favorite> { survey_of(text).favorites }

fn buried_in(text: Str) -> List<Text> {
  favorites_of(text)
    .filter(favorite => favorite.standing is :found(found) and found.is_buried)
    .map(favorite => favorite.text)
}

const four_in_a_row = "favorite: b\nfavorite: c\nfavorite: d\npage: Home\n| a | b | c | d"

test "a favorite is buried if it costs more than the middle phrase" {
  expect buried_in(four_in_a_row) == ["d", "c"]
}

test "a favorite that costs exactly her limit isn't buried" {
  expect buried_in("buried above: 4\n{four_in_a_row}") == ["d"]
  expect buried_in("buried above: 3.999\n{four_in_a_row}") == ["d", "c"]
}

test "a favorite is listed once, however it's spelled" {
  [favorite] = favorites_of("favorite: I’m OK\nfavorite: i'm ok\npage: Home\n| I'M  OK")
    else panic("expected one favorite")
  expect favorite.text == "I’m OK" and favorite.standing is :found(_)
}

test "a button that only opens a page doesn't say its name" {
  expect favorites_of("favorite: Food\npage: Home\n| -> Food\npage: Food")[0].standing == :missing
}

test "every favorite stands where trying every walk puts it" (sample: Sample) {
  expect_standings(sample)
}

test "every favorite stands where trying every walk puts it on full boards" {
  for seed in 0..500 { expect_standings(full_sample(seed)) }
}

fn expect_standings(sample: Sample) {
  favorites = favorites_of(sample.file())
  expect favorites.size == Set.of(sample.favorites).size

  selections = sample.walks_from(0).flat_map(walk => sample.selections(walk))
  for wanted in sample.favorites {
    favorite = favorites.first_where(each => each.text == wanted.name) else panic("it's left out")
    walks: List<Walk> = selections.filter(((cell, _)) => cell.says == wanted).map(pair => pair.1)
    is_on_board = sample.pages.any(rows => rows.any(row => row.any(cell => cell.says == wanted)))

    match favorite.standing {
      :missing => expect not is_on_board
      :out_of_reach(_) => expect is_on_board and walks.is_empty()
      :found(found) => {
        best = sample.best(walks) else panic("no walk says it")
        expect found.route.effort.units == sample.thousandths(best)
        expect found.route.count.waits == best.waits and found.route.count.presses == best.presses
      }
    }
  }
}
