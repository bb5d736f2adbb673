// These tests run the real main on a simulated machine.
import server/scenarios { CommandResult, read_file, run_command }
import ./seen_map { SeenMap }

const small_board = "page: Home\n| Yes | -> Food\npage: Food\n| Pizza"

fn with_board(text: Str, scene: fn()) {
  scenarios.run(main, autostart: false, files: [("board", text)], scene)
}

test "prints a report" with scenarios {
  with_board(small_board, () => {
    ran = run_command("board --report")
    expect ran.exit_code == 0 and ran.stderr == ""
    expect ran.stdout.contains("3      1        2  Food  Home, row 1, button 2\n")
  })
}

test "saves the picture that it would print" with scenarios {
  with_board(small_board, () => {
    printed = run_command("board").stdout
    expect printed.starts_with("<svg ") and printed.ends_with("</svg>\n")
    expect run_command("board -o map.svg") == CommandResult {}
    expect read_file("map.svg") == printed
  })
}

test "--detours says how many detours to draw" with scenarios {
  with_board("page: Home\n{"| -> A".repeat(10)}\npage: A", () => {
    expect SeenMap(run_command("board").stdout).arrows().size == 6
    expect SeenMap(run_command("board --detours 8").stdout).arrows().size == 8
    expect SeenMap(run_command("board --detours 0").stdout).arrows().size == 0
  })
}

test "never overwrites the board" with scenarios {
  with_board(small_board, () => {
    expect run_command("board -o {each("board", "./board")}")
      == CommandResult { exit_code: 2, stderr: "effort-map: --out would overwrite the board\n" }
    expect read_file("board") == small_board
  })
}

test "a picture that can't be saved exits with 3" with scenarios {
  with_board(small_board, () => { expect run_command("board -o no/map.svg").exit_code == 3 })
}

test "a mistake in the board exits with 1, and names its line" with scenarios {
  with_board("page: Home\n| -> Fod", () => {
    expect run_command("board") == CommandResult {
      exit_code: 1,
      stderr: "effort-map: line 2: there's no page called \"Fod\"\n",
    }
  })
}

test "a board that can't be read exits with 2" with scenarios {
  with_board(small_board, () => {
    expect run_command("x")
      == CommandResult { exit_code: 2, stderr: "effort-map: \"x\": no such file or folder\n" }
  })
}

// The board is refused with this message, and nothing is printed or saved.
fn expect_refused(text: Str, message: Str) {
  with_board(text, () => {
    for command in ["board", "board --report", "board -o map.svg"] {
      expect run_command(command)
        == CommandResult { exit_code: 1, stderr: "effort-map: {message}\n" }
    }

    expect read_file("map.svg") is none
  })
}

test "an arrow in a row that isn't quite -> is shown, with how to write a link" with scenarios {
  (text, line, mark) = each(
    (
      "favorite: Louder\npage: Home\n| -> Quick | Yes | No | Help | -> Music\n"
        + "page: Quick\n| → Music | -> Home\npage: Music\n| Louder | -> Home\n",
      5,
      "→",
    ),
    ("page: Home\n| Yes | --> Food\npage: Food\n| Water | -> Home\n", 2, "-->"),
    ("page: Home\n| Yes | -> Food\npage: Food\n| Water | I'm full –> Home\n| —> Home\n", 4, "–>"),
    ("page: Home\n| Yes | No\n| ← | →\n", 3, "→"),
  )
  expect_refused(text, "line {line}: a row can't have {mark} in it. A link is written ->")
}

test "such an arrow is a mistake in a favorite" with scenarios {
  expect_refused(
    "# Her favorites\nfavorite: I'm hungry —> Food\n"
      + "page: Home\n| I'm hungry -> Food\npage: Food\n| -> Home\n",
    "line 2: a favorite can't have —> in it",
  )
}

test "such an arrow is a mistake in a page's name" with scenarios {
  expect_refused(
    "page: Home\n| Yes\npage: Food → Drinks\n| Water | -> Home\n",
    "line 3: a page's name can't have → in it",
  )
}

test "a title or a comment may have such an arrow, and other signs are phrases" with scenarios {
  text = """
    # Home --> Math → Home
    title: Spring → Summer
    favorite: 3 > 2
    page: Home
    | - -> Math | => Math
    page: Math
    | 3 > 2 | -> Home
    """
  stdout = """
    Spring → Summer
    A wait counts 1, and a press counts 1.
    A favorite is buried above 3, the effort of the middle phrase.

    Favorites
    Effort  Waits  Presses  Phrase  Verdict  Route
         4      0        4  3 > 2   buried   Home > Math, row 1, button 1

    Pages
    Effort  Waits  Presses  Page  Opened from
         0      0        0  Home
         2      0        2  Math  Home, row 1, button 1

    Phrases
    Effort  Waits  Presses  Phrase   Cheapest button
         2      0        2  -        Home, row 1, button 1
         3      1        2  => Math  Home, row 1, button 2
         4      0        4  3 > 2    Math, row 1, button 1

    """
  with_board(text, () => {
    expect run_command("board --report") == CommandResult { stdout }
  })
}

test "the report has Hebrew names just as she wrote them" with scenarios {
  text = """
    buried above: 6
    favorite: מים
    page: בית
    | כן | לא | -> אוכל
    page: אוכל
    | -> בית | מים
    """
  stdout = """
    Effort map
    A wait counts 1, and a press counts 1.
    A favorite is buried above 6.

    Favorites
    Effort  Waits  Presses  Phrase  Verdict  Route
         7      3        4  מים     buried   בית > אוכל, row 1, button 2

    Pages
    Effort  Waits  Presses  Page  Opened from
         0      0        0  בית
         4      2        2  אוכל  בית, row 1, button 3

    Phrases
    Effort  Waits  Presses  Phrase  Cheapest button
         2      0        2  כן      בית, row 1, button 1
         3      1        2  לא      בית, row 1, button 2
         7      3        4  מים     אוכל, row 1, button 2

    """
  with_board(text, () => {
    expect run_command("board --report") == CommandResult { stdout }
  })
}

test "a button outside the grid is refused, though the grid comes last" with scenarios {
  expect_refused(
    "page: Home\n| Yes | No | |\n| Help | | Stop\n| Again\ngrid: 2 by 2\n",
    "line 3: row 2, button 3 is outside the grid",
  )
}

test "two different uses for one favorite are refused on the later line" with scenarios {
  expect_refused(
    "grid: 2 by 2\nfavorite: Yes | 3 a day\nfavorite: yes | 3 a day\nfavorite: YES | 4 a day\n"
      + "page: Home\n| Yes\n",
    "line 4: this favorite was already given as 3 a day",
  )
}
