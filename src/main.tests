// These tests run the real main on a simulated machine.
import server/scenarios { CommandResult, read_file, run_command }
import ./report { without_suggestions }
import ./seen_map { SeenMap }

const small_board = "page: Home\n| Yes | -> Food\npage: Food\n| Pizza"

pub fn with_board(text: Str, scene: fn()) {
  scenarios.run(main, autostart: false, files: [("board", text)], scene)
}

pub fn expect_report(text: Str, stdout: Str) {
  with_board(text, () => {
    expect run_command("board --report") == CommandResult { stdout }
  })
}

// The Suggestions section is all that --suggest adds.
pub fn expect_report_with_suggestions(text: Str, stdout: Str) {
  with_board(text, () => {
    expect run_command("board --report --suggest") == CommandResult { stdout }
    expect run_command("board --report") == CommandResult { stdout: without_suggestions(stdout) }
  })
}

test "prints a report" with scenarios {
  with_board(small_board, () => {
    ran = run_command("board --report")
    expect ran.exit_code == 0 and ran.stderr == ""
    expect ran.stdout.contains("3      1        2  Food  Home, row 1, button 2\n")
  })
}

test "saves the picture that it would print" with scenarios {
  with_board(small_board, () => {
    printed = run_command("board").stdout
    expect printed.starts_with("<svg ") and printed.ends_with("</svg>\n")
    expect run_command("board -o map.svg") == CommandResult {}
    expect read_file("map.svg") == printed
  })
}

test "--detours says how many detours to draw" with scenarios {
  with_board("page: Home\n{"| -> A".repeat(10)}\npage: A", () => {
    expect SeenMap(run_command("board").stdout).arrows().size == 6
    expect SeenMap(run_command("board --detours 8").stdout).arrows().size == 8
    expect SeenMap(run_command("board --detours 0").stdout).arrows().size == 0
  })
}

test "never overwrites the board" with scenarios {
  with_board(small_board, () => {
    expect run_command("board -o {each("board", "./board")}")
      == CommandResult { exit_code: 2, stderr: "effort-map: --out would overwrite the board\n" }
    expect read_file("board") == small_board
  })
}

test "a picture that can't be saved exits with 3" with scenarios {
  with_board(small_board, () => { expect run_command("board -o no/map.svg").exit_code == 3 })
}

test "a mistake in the board exits with 1, and names its line" with scenarios {
  with_board("page: Home\n| -> Fod", () => {
    expect run_command("board") == CommandResult {
      exit_code: 1,
      stderr: "effort-map: line 2: there's no page called \"Fod\"\n",
    }
  })
}

test "a board that can't be read exits with 2" with scenarios {
  with_board(small_board, () => {
    expect run_command("x")
      == CommandResult { exit_code: 2, stderr: "effort-map: \"x\": no such file or folder\n" }
  })
}

test "a title or a comment may have such an arrow, and other signs are phrases" with scenarios {
  text = """
    # Home --> Math → Home
    title: Spring → Summer
    favorite: 3 > 2
    page: Home
    | - -> Math | => Math
    page: Math
    | 3 > 2 | -> Home
    """
  stdout = """
    Spring → Summer
    A wait counts 1, and a press counts 1.
    A favorite is buried above 3, the effort of the middle phrase.

    Favorites
    Effort  Waits  Presses  Phrase  Verdict  Route
         4      0        4  3 > 2   buried   Home > Math, row 1, button 1

    Pages
    Effort  Waits  Presses  Page  Opened from
         0      0        0  Home
         2      0        2  Math  Home, row 1, button 1

    Phrases
    Effort  Waits  Presses  Phrase   Cheapest button
         2      0        2  -        Home, row 1, button 1
         3      1        2  => Math  Home, row 1, button 2
         4      0        4  3 > 2    Math, row 1, button 1

    """
  expect_report(text, stdout)
}

test "the report has Hebrew names just as she wrote them" with scenarios {
  text = """
    buried above: 6
    favorite: מים
    page: בית
    | כן | לא | -> אוכל
    page: אוכל
    | -> בית | מים
    """
  stdout = """
    Effort map
    A wait counts 1, and a press counts 1.
    A favorite is buried above 6.

    Favorites
    Effort  Waits  Presses  Phrase  Verdict  Route
         7      3        4  מים     buried   בית > אוכל, row 1, button 2

    Pages
    Effort  Waits  Presses  Page  Opened from
         0      0        0  בית
         4      2        2  אוכל  בית, row 1, button 3

    Phrases
    Effort  Waits  Presses  Phrase  Cheapest button
         2      0        2  כן      בית, row 1, button 1
         3      1        2  לא      בית, row 1, button 2
         7      3        4  מים     אוכל, row 1, button 2

    """
  expect_report(text, stdout)
}

test "--suggest exits with 2 if the board has no grid" with scenarios {
  with_board("favorite: Help\npage: Home\n| Yes | No\n", () => {
    ran = run_command("board --suggest{each("", " --report", " -o map.svg")}")
    expect ran.exit_code == 2 and ran.stdout == "" and ran.stderr.contains("grid:")
    expect read_file("map.svg") is none
  })
}

test "--suggest marks the picture, and adds a section to its panel" with scenarios {
  with_board("grid: 1 by 3\nfavorite: Help\n{small_board}", () => {
    seen = SeenMap(run_command("board --suggest").stdout)
    expect seen.markers().count(marker => marker.look == :boxed_plus) == 1
    expect seen.panel().contains("Help buried, 4 Add at Home · row 1, button 3 2 waits, 2 presses")
  })
}

test "other tabs are spacing, and other dashes are phrases" with scenarios {
  text = """
    buried above: 4
    favorite: My\t#1 fan
    page: Home
    |\tYes\t|\tNo\t
    |-|-|
    | --- | My #1 fan
    """
  stdout = """
    Effort map
    A wait counts 1, and a press counts 1.
    A favorite is buried above 4.

    Favorites
    Effort  Waits  Presses  Phrase     Verdict  Route
         5      3        2  My #1 fan  buried   Home, row 3, button 2

    Pages
    Effort  Waits  Presses  Page  Opened from
         0      0        0  Home

    Phrases
    Effort  Waits  Presses  Phrase     Cheapest button
         2      0        2  Yes        Home, row 1, button 1
         3      1        2  No         Home, row 1, button 2
         3      1        2  -          Home, row 2, button 1
         4      2        2  ---        Home, row 3, button 1
         5      3        2  My #1 fan  Home, row 3, button 2

    """
  expect_report(text, stdout)
}

test "a joiner after an ellipsis hides neither a favorite nor a page" with scenarios {
  text = """
    buried above: 4
    grid: 1 by 3
    spare: Bye
    favorite: Wait…\u{200c}
    page: Home
    | Wait… | -> More…\u{200c} | Bye
    page: More…
    | Yes | -> Home
    """
  stdout = """
    Effort map
    A wait counts 1, and a press counts 1.
    A favorite is buried above 4.

    Favorites
    Effort  Waits  Presses  Phrase  Verdict  Route
         2      0        2  Wait…   ok       Home, row 1, button 1

    Suggestions
    No favorite needs a new button.

    Pages
    Effort  Waits  Presses  Page   Opened from
         0      0        0  Home
         3      1        2  More…  Home, row 1, button 2

    Phrases
    Effort  Waits  Presses  Phrase  Cheapest button
         2      0        2  Wait…   Home, row 1, button 1
         4      2        2  Bye     Home, row 1, button 3
         5      1        4  Yes     More…, row 1, button 1

    """
  expect_report_with_suggestions(text, stdout)
}

test "the marks that her keyboard chooses match, and are shown as written" with scenarios {
  text = """
    buried above: 4
    favorite: Wait...
    favorite: Say "hi"
    favorite: צ'יפס
    favorite: Help!
    page: Home
    | Wait… | Say “hi” | -> Food...
    | Help !
    page: Food…
    | צ׳יפס | -> Home
    """
  stdout = """
    Effort map
    A wait counts 1, and a press counts 1.
    A favorite is buried above 4.

    Favorites
    Effort  Waits  Presses  Phrase    Verdict  Route
         -      -        -  Help!     missing  not on any page
         6      2        4  צ'יפס     buried   Home > Food…, row 1, button 1
         3      1        2  Say "hi"  ok       Home, row 1, button 2
         2      0        2  Wait...   ok       Home, row 1, button 1

    Pages
    Effort  Waits  Presses  Page   Opened from
         0      0        0  Home
         4      2        2  Food…  Home, row 1, button 3

    Phrases
    Effort  Waits  Presses  Phrase    Cheapest button
         2      0        2  Wait…     Home, row 1, button 1
         3      1        2  Say “hi”  Home, row 1, button 2
         3      1        2  Help !    Home, row 2, button 1
         6      2        4  צ׳יפס     Food…, row 1, button 1

    """
  expect_report(text, stdout)
}
