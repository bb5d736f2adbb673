// These tests run the real main on a simulated machine.
import server/scenarios { CommandResult, read_file, run_command }
import ./report { without_suggestions }
import ./seen_map { SeenMap }

const small_board = "page: Home\n| Yes | -> Food\npage: Food\n| Pizza"

pub fn with_board(text: Str, scene: fn()) {
  scenarios.run(main, autostart: false, files: [("board", text)], scene)
}

pub fn expect_report(text: Str, stdout: Str) {
  with_board(text, () => {
    expect run_command("board --report") == CommandResult { stdout }
  })
}

// The Suggestions section is all that --suggest adds.
pub fn expect_report_with_suggestions(text: Str, stdout: Str) {
  with_board(text, () => {
    expect run_command("board --report --suggest") == CommandResult { stdout }
    expect run_command("board --report") == CommandResult { stdout: without_suggestions(stdout) }
  })
}

test "prints a report" with scenarios {
  with_board(small_board, () => {
    ran = run_command("board --report")
    expect ran.exit_code == 0 and ran.stderr == ""
    expect ran.stdout.contains("3      1        2  Food  Home, row 1, button 2\n")
  })
}

test "saves the picture that it would print" with scenarios {
  with_board(small_board, () => {
    printed = run_command("board").stdout
    expect printed.starts_with("<svg ") and printed.ends_with("</svg>\n")
    expect run_command("board -o map.svg") == CommandResult {}
    expect read_file("map.svg") == printed
  })
}

test "--detours says how many detours to draw" with scenarios {
  with_board("page: Home\n{"| -> A".repeat(10)}\npage: A", () => {
    expect SeenMap(run_command("board").stdout).arrows().size == 6
    expect SeenMap(run_command("board --detours 8").stdout).arrows().size == 8
    expect SeenMap(run_command("board --detours 0").stdout).arrows().size == 0
  })
}

test "never overwrites the board" with scenarios {
  with_board(small_board, () => {
    expect run_command("board -o {each("board", "./board")}")
      == CommandResult { exit_code: 2, stderr: "effort-map: --out would overwrite the board\n" }
    expect read_file("board") == small_board
  })
}

test "a picture that can't be saved exits with 3" with scenarios {
  with_board(small_board, () => { expect run_command("board -o no/map.svg").exit_code == 3 })
}

test "a mistake in the board exits with 1, and names its line" with scenarios {
  with_board("page: Home\n| -> Fod", () => {
    expect run_command("board") == CommandResult {
      exit_code: 1,
      stderr: "effort-map: line 2: there's no page called \"Fod\"\n",
    }
  })
}

test "a board that can't be read exits with 2" with scenarios {
  with_board(small_board, () => {
    expect run_command("x")
      == CommandResult { exit_code: 2, stderr: "effort-map: \"x\": no such file or folder\n" }
  })
}

test "a title or a comment may have such an arrow, and other signs are phrases" with scenarios {
  text = """
    # Home --> Math → Home
    title: Spring → Summer
    favorite: 3 > 2
    page: Home
    | - -> Math | => Math
    page: Math
    | 3 > 2 | -> Home
    """
  stdout = """
    Spring → Summer
    A wait counts 1, and a press counts 1.
    A favorite is buried above 3, the effort of the middle phrase.

    Favorites
    Effort  Waits  Presses  Phrase  Verdict  Route
         4      0        4  3 > 2   buried   Home > Math, row 1, button 1

    Pages
    Effort  Waits  Presses  Page  Opened from
         0      0        0  Home
         2      0        2  Math  Home, row 1, button 1

    Phrases
    Effort  Waits  Presses  Phrase   Cheapest button
         2      0        2  -        Home, row 1, button 1
         3      1        2  => Math  Home, row 1, button 2
         4      0        4  3 > 2    Math, row 1, button 1

    """
  expect_report(text, stdout)
}

test "the report has Hebrew names just as she wrote them" with scenarios {
  text = """
    buried above: 6
    favorite: מים
    page: בית
    | כן | לא | -> אוכל
    page: אוכל
    | -> בית | מים
    """
  stdout = """
    Effort map
    A wait counts 1, and a press counts 1.
    A favorite is buried above 6.

    Favorites
    Effort  Waits  Presses  Phrase  Verdict  Route
         7      3        4  מים     buried   בית > אוכל, row 1, button 2

    Pages
    Effort  Waits  Presses  Page  Opened from
         0      0        0  בית
         4      2        2  אוכל  בית, row 1, button 3

    Phrases
    Effort  Waits  Presses  Phrase  Cheapest button
         2      0        2  כן      בית, row 1, button 1
         3      1        2  לא      בית, row 1, button 2
         7      3        4  מים     אוכל, row 1, button 2

    """
  expect_report(text, stdout)
}

test "--suggest exits with 2 if the board has no grid" with scenarios {
  with_board("favorite: Help\npage: Home\n| Yes | No\n", () => {
    ran = run_command("board --suggest{each("", " --report", " -o map.svg")}")
    expect ran.exit_code == 2 and ran.stdout == "" and ran.stderr.contains("grid:")
    expect read_file("map.svg") is none
  })
}

test "--suggest marks the picture, and adds a section to its panel" with scenarios {
  with_board("grid: 1 by 3\nfavorite: Help\n{small_board}", () => {
    seen = SeenMap(run_command("board --suggest").stdout)
    expect seen.markers().count(marker => marker.look == :boxed_plus) == 1
    expect seen.panel().contains("Help buried, 4 Add at Home · row 1, button 3 2 waits, 2 presses")
  })
}

test "--suggest adds a table after the favorites, and changes nothing else" with scenarios {
  text = """
    title: Maya
    press: 3
    buried above: 15
    grid: 2 by 3
    favorite: Knock knock
    favorite: My hip hurts | 6 a day
    favorite: Leave me alone | 2 a day
    favorite: Merry Christmas | 0 a day
    favorite: Pizza, please | 9 a day
    favorite: Yes | 40 a day
    favorite: my hip HURTS
    page: Home
    | -> Jokes | -> Food | Yes
    | -> Body | No
    page: Jokes
    | Just kidding
    | Guess what | | Knock knock
    page: Food
    | Water | | -> Home
    | Pasta | Tacos | Pizza, please
    page: Body
    | I'm hot | I'm cold | -> Home
    | -> Pain
    page: Pain
    | My head hurts | My hip hurts | -> Body
    page: Holidays
    | Merry Christmas
    """
  stdout = """
    Maya
    A wait counts 1, and a press counts 3.
    A favorite is buried above 15.

    Favorites
    Effort  Waits  Presses  Phrase           Verdict       Route
         -      -        -  Leave me alone   missing       not on any page
         -      -        -  Merry Christmas  out of reach  Holidays, row 1, button 1
        21      3        6  My hip hurts     buried        Home > Body > Pain, row 1, button 2
        16      4        4  Pizza, please    buried        Home > Food, row 2, button 3
        15      3        4  Knock knock      ok            Home > Jokes, row 2, button 3
         8      2        2  Yes              ok            Home, row 1, button 3

    Suggestions
    Effort  Waits  Presses  Phrase           Verdict  Uses  Saves  Add at
         9      3        2  Pizza, please    ok       9     63     Home, row 2, button 3
        15      3        4  My hip hurts     ok       6     36     Home > Body, row 2, button 2
        14      2        4  Leave me alone   ok       2     -      Home > Food, row 1, button 2
        16      4        4  Merry Christmas  buried   0     -      Home > Body, row 2, button 3
    In all, this saves 99 a day.

    Pages with no way back
    Effort  Waits  Presses  Page   Opened from
         6      0        2  Jokes  Home, row 1, button 1

    Pages that can't be reached
    Holidays

    Pages
    Effort  Waits  Presses  Page   Opened from
         0      0        0  Home
         6      0        2  Jokes  Home, row 1, button 1
         7      1        2  Food   Home, row 1, button 2
         7      1        2  Body   Home, row 2, button 1
        14      2        4  Pain   Body, row 2, button 1

    Phrases
    Effort  Waits  Presses  Phrase           Cheapest button
         8      2        2  Yes              Home, row 1, button 3
         8      2        2  No               Home, row 2, button 2
        12      0        4  Just kidding     Jokes, row 1, button 1
        13      1        4  Guess what       Jokes, row 2, button 1
        13      1        4  Water            Food, row 1, button 1
        13      1        4  I'm hot          Body, row 1, button 1
        14      2        4  Pasta            Food, row 2, button 1
        14      2        4  I'm cold         Body, row 1, button 2
        15      3        4  Knock knock      Jokes, row 2, button 3
        15      3        4  Tacos            Food, row 2, button 2
        16      4        4  Pizza, please    Food, row 2, button 3
        20      2        6  My head hurts    Pain, row 1, button 1
        21      3        6  My hip hurts     Pain, row 1, button 2
         -      -        -  Merry Christmas  Holidays, row 1, button 1

    """
  expect_report_with_suggestions(text, stdout)
}

test "on a nearly full board, the favorite with most uses gets the last cell" with scenarios {
  text = """
    title: Nearly full
    wait: 0.5
    press: 1.25
    grid: 1 by 4
    favorite: Rain | 3 a day
    favorite: Snow | 2 a day
    favorite: Fog | 5 a day
    page: Home
    | Yes | No | Help | -> More |
    page: More
    | -> Weather | Hello | -> Home | Stop
    page: Weather
    | | Rain | Snow -> Home | Fog
    """
  stdout = """
    Nearly full
    A wait counts 0.5, and a press counts 1.25.
    A favorite is buried above 7, the effort of the middle phrase.

    Favorites
    Effort  Waits  Presses  Phrase  Verdict  Route
      10.5      6        6  Fog     buried   Home > More > Weather, row 1, button 4
        10      5        6  Snow    buried   Home > More > Weather, row 1, button 3
       9.5      4        6  Rain    buried   Home > More > Weather, row 1, button 2

    Suggestions
    Effort  Waits  Presses  Phrase  Verdict  Uses  Saves  Add at
         9      3        6  Fog     buried   5     7.5    Home > More > Weather, row 1, button 1
         -      -        -  Rain    no room  3     -      -
         -      -        -  Snow    no room  2     -      -
    In all, this saves 7.5 a day.

    Pages
    Effort  Waits  Presses  Page     Opened from
         0      0        0  Home
         4      3        2  More     Home, row 1, button 4
       6.5      3        4  Weather  More, row 1, button 1

    Phrases
    Effort  Waits  Presses  Phrase  Cheapest button
       2.5      0        2  Yes     Home, row 1, button 1
         3      1        2  No      Home, row 1, button 2
       3.5      2        2  Help    Home, row 1, button 3
         7      4        4  Hello   More, row 1, button 2
         8      6        4  Stop    More, row 1, button 4
       9.5      4        6  Rain    Weather, row 1, button 2
        10      5        6  Snow    Weather, row 1, button 3
      10.5      6        6  Fog     Weather, row 1, button 4

    """
  expect_report_with_suggestions(text, stdout)
}

test "ties between cells go by presses, then by page, and then by row" with scenarios {
  text = """
    title: Ties
    grid: 3 by 3
    buried above: 4
    favorite: One | 3 a day
    favorite: Two | 3 a day
    favorite: Far | 2 a day
    favorite: Three
    favorite: Four
    favorite: Five
    page: Home
    | a | -> Right
    | -> Left
    | d | Far
    page: Left
    | | -> Home
    page: Right
    | | -> Home
    """
  stdout = """
    Ties
    A wait counts 1, and a press counts 1.
    A favorite is buried above 4.

    Favorites
    Effort  Waits  Presses  Phrase  Verdict  Route
         -      -        -  One     missing  not on any page
         -      -        -  Two     missing  not on any page
         -      -        -  Three   missing  not on any page
         -      -        -  Four    missing  not on any page
         -      -        -  Five    missing  not on any page
         5      3        2  Far     buried   Home, row 3, button 2

    Suggestions
    Effort  Waits  Presses  Phrase  Verdict  Uses  Saves  Add at
         4      2        2  One     ok       3     -      Home, row 1, button 3
         4      2        2  Two     ok       3     -      Home, row 2, button 2
         -      -        -  Far     no room  2     -      -
         5      3        2  Three   buried   1     -      Home, row 2, button 3
         5      1        4  Four    buried   1     -      Home > Left, row 1, button 1
         5      1        4  Five    buried   1     -      Home > Right, row 1, button 1
    In all, this saves 0 a day.

    Pages
    Effort  Waits  Presses  Page   Opened from
         0      0        0  Home
         3      1        2  Left   Home, row 2, button 1
         3      1        2  Right  Home, row 1, button 2

    Phrases
    Effort  Waits  Presses  Phrase  Cheapest button
         2      0        2  a       Home, row 1, button 1
         4      2        2  d       Home, row 3, button 1
         5      3        2  Far     Home, row 3, button 2

    """
  expect_report_with_suggestions(text, stdout)
}

test "the report says so when no favorite needs a new button" with scenarios {
  text = """
    title: All close
    grid: 2 by 2
    favorite: Yes | 1000 a day
    page: Home
    | Yes | No
    """
  stdout = """
    All close
    A wait counts 1, and a press counts 1.
    A favorite is buried above 2, the effort of the middle phrase.

    Favorites
    Effort  Waits  Presses  Phrase  Verdict  Route
         2      0        2  Yes     ok       Home, row 1, button 1

    Suggestions
    No favorite needs a new button.

    Pages
    Effort  Waits  Presses  Page  Opened from
         0      0        0  Home

    Phrases
    Effort  Waits  Presses  Phrase  Cheapest button
         2      0        2  Yes     Home, row 1, button 1
         3      1        2  No      Home, row 1, button 2

    """
  expect_report_with_suggestions(text, stdout)
}

test "on a full board, favorites take the place of spare phrases" with scenarios {
  text = """
    title: Maya
    press: 3
    buried above: 12
    grid: 2 by 2
    favorite: My hip hurts | 6 a day
    favorite: Leave me alone | 2 a day
    favorite: I love you
    spare: goodbye
    spare: I'm hot
    page: Home
    | Yes | Goodbye
    | -> Body | No
    page: Body
    | I'm hot | I'm cold
    | -> Home | My hip hurts
    """
  stdout = """
    Maya
    A wait counts 1, and a press counts 3.
    A favorite is buried above 12.

    Favorites
    Effort  Waits  Presses  Phrase          Verdict  Route
         -      -        -  Leave me alone  missing  not on any page
         -      -        -  I love you      missing  not on any page
        15      3        4  My hip hurts    buried   Home > Body, row 2, button 2

    Suggestions
    Effort  Waits  Presses  Phrase          Verdict  Uses  Saves  Add at
         7      1        2  My hip hurts    ok       6     48     Home, row 1, button 2, in place of Goodbye
        13      1        4  Leave me alone  buried   2     -      Home > Body, row 1, button 1, in place of I'm hot
         -      -        -  I love you      no room  1     -      -
    In all, this saves 48 a day.

    Pages
    Effort  Waits  Presses  Page  Opened from
         0      0        0  Home
         7      1        2  Body  Home, row 2, button 1

    Phrases
    Effort  Waits  Presses  Phrase        Cheapest button
         6      0        2  Yes           Home, row 1, button 1
         7      1        2  Goodbye       Home, row 1, button 2
         8      2        2  No            Home, row 2, button 2
        13      1        4  I'm hot       Body, row 1, button 1
        14      2        4  I'm cold      Body, row 1, button 2
        15      3        4  My hip hurts  Body, row 2, button 2

    """
  expect_report_with_suggestions(text, stdout)
}

test "an empty cell comes before a spare one that costs the same" with scenarios {
  text = """
    title: Maya
    buried above: 3
    grid: 2 by 2
    favorite: Help | 3 a day
    favorite: Stop | 2 a day
    favorite: More
    page: Home
    | Yes | Goodbye
    spare: Goodbye
    spare: GOODBYE
    spare: Happy Easter
    """
  stdout = """
    Maya
    A wait counts 1, and a press counts 1.
    A favorite is buried above 3.

    Favorites
    Effort  Waits  Presses  Phrase  Verdict  Route
         -      -        -  Help    missing  not on any page
         -      -        -  Stop    missing  not on any page
         -      -        -  More    missing  not on any page

    Suggestions
    Effort  Waits  Presses  Phrase  Verdict  Uses  Saves  Add at
         3      1        2  Help    ok       3     -      Home, row 2, button 1
         3      1        2  Stop    ok       2     -      Home, row 1, button 2, in place of Goodbye
         4      2        2  More    buried   1     -      Home, row 2, button 2
    In all, this saves 0 a day.

    Pages
    Effort  Waits  Presses  Page  Opened from
         0      0        0  Home

    Phrases
    Effort  Waits  Presses  Phrase   Cheapest button
         2      0        2  Yes      Home, row 1, button 1
         3      1        2  Goodbye  Home, row 1, button 2

    """
  expect_report_with_suggestions(text, stdout)
}

test "a spare phrase may go from each of its buttons, as each spells it" with scenarios {
  text = """
    title: Maya
    buried above: 4
    grid: 1 by 3
    favorite: Pizza | 5 a day
    favorite: Help | 2 a day
    favorite: Stop
    favorite: More | 0 a day
    spare: Okay
    spare: Clay
    page: Home
    | -> Chat | -> Food | -> Art
    page: Chat
    | Okay | Hello | -> Home
    page: Food
    | -> Home | Pizza | OKAY
    page: Art
    | Clay | Paint | Glue
    """
  stdout = """
    Maya
    A wait counts 1, and a press counts 1.
    A favorite is buried above 4.

    Favorites
    Effort  Waits  Presses  Phrase  Verdict  Route
         -      -        -  Help    missing  not on any page
         -      -        -  Stop    missing  not on any page
         -      -        -  More    missing  not on any page
         6      2        4  Pizza   buried   Home > Food, row 1, button 2

    Suggestions
    Effort  Waits  Presses  Phrase  Verdict  Uses  Saves  Add at
         -      -        -  Pizza   no room  5     -      -
         4      0        4  Help    ok       2     -      Home > Chat, row 1, button 1, in place of Okay
         7      3        4  Stop    buried   1     -      Home > Food, row 1, button 3, in place of OKAY
         -      -        -  More    no room  0     -      -
    In all, this saves 0 a day.

    Pages with no way back
    Effort  Waits  Presses  Page  Opened from
         4      2        2  Art   Home, row 1, button 3

    Pages
    Effort  Waits  Presses  Page  Opened from
         0      0        0  Home
         2      0        2  Chat  Home, row 1, button 1
         3      1        2  Food  Home, row 1, button 2
         4      2        2  Art   Home, row 1, button 3

    Phrases
    Effort  Waits  Presses  Phrase  Cheapest button
         4      0        4  Okay    Chat, row 1, button 1
         5      1        4  Hello   Chat, row 1, button 2
         6      2        4  Pizza   Food, row 1, button 2
         6      2        4  Clay    Art, row 1, button 1
         7      3        4  Paint   Art, row 1, button 2
         8      4        4  Glue    Art, row 1, button 3

    """
  expect_report_with_suggestions(text, stdout)
}

test "a suggestion says which link goes with the button that it replaces" with scenarios {
  text = """
    grid: 1 by 3
    favorite: Help
    spare: Bye
    page: Home
    | -> Chat | Yes | No
    page: Chat
    | Bye -> Home | Hi | -> Jokes
    page: Jokes
    | Ha | Ho | -> Home
    """
  stdout = """
    Effort map
    A wait counts 1, and a press counts 1.
    A favorite is buried above 4, the effort of the middle phrase.

    Favorites
    Effort  Waits  Presses  Phrase  Verdict  Route
         -      -        -  Help    missing  not on any page

    Suggestions
    Effort  Waits  Presses  Phrase  Verdict  Uses  Saves  Add at
         4      0        4  Help    ok       1     -      Home > Chat, row 1, button 1, in place of Bye and its link to Home
    In all, this saves 0 a day.

    Pages
    Effort  Waits  Presses  Page   Opened from
         0      0        0  Home
         2      0        2  Chat   Home, row 1, button 1
         6      2        4  Jokes  Chat, row 1, button 3

    Phrases
    Effort  Waits  Presses  Phrase  Cheapest button
         3      1        2  Yes     Home, row 1, button 2
         4      2        2  No      Home, row 1, button 3
         4      0        4  Bye     Chat, row 1, button 1
         5      1        4  Hi      Chat, row 1, button 2
         8      2        6  Ha      Jokes, row 1, button 1
         9      3        6  Ho      Jokes, row 1, button 2

    """
  expect_report_with_suggestions(text, stdout)
  with_board(text, () => {
    expect SeenMap(run_command("board --suggest").stdout)
      .panel()
      .contains("row 1, button 1 in place of Bye and its link to Home 0 waits")
  })
}

test "other tabs are spacing, and other dashes are phrases" with scenarios {
  text = """
    buried above: 4
    favorite: My\t#1 fan
    page: Home
    |\tYes\t|\tNo\t
    |-|-|
    | --- | My #1 fan
    """
  stdout = """
    Effort map
    A wait counts 1, and a press counts 1.
    A favorite is buried above 4.

    Favorites
    Effort  Waits  Presses  Phrase     Verdict  Route
         5      3        2  My #1 fan  buried   Home, row 3, button 2

    Pages
    Effort  Waits  Presses  Page  Opened from
         0      0        0  Home

    Phrases
    Effort  Waits  Presses  Phrase     Cheapest button
         2      0        2  Yes        Home, row 1, button 1
         3      1        2  No         Home, row 1, button 2
         3      1        2  -          Home, row 2, button 1
         4      2        2  ---        Home, row 3, button 1
         5      3        2  My #1 fan  Home, row 3, button 2

    """
  expect_report(text, stdout)
}

test "a joiner after an ellipsis hides neither a favorite nor a page" with scenarios {
  text = """
    buried above: 4
    grid: 1 by 3
    spare: Bye
    favorite: Wait…\u{200c}
    page: Home
    | Wait… | -> More…\u{200c} | Bye
    page: More…
    | Yes | -> Home
    """
  stdout = """
    Effort map
    A wait counts 1, and a press counts 1.
    A favorite is buried above 4.

    Favorites
    Effort  Waits  Presses  Phrase  Verdict  Route
         2      0        2  Wait…   ok       Home, row 1, button 1

    Suggestions
    No favorite needs a new button.

    Pages
    Effort  Waits  Presses  Page   Opened from
         0      0        0  Home
         3      1        2  More…  Home, row 1, button 2

    Phrases
    Effort  Waits  Presses  Phrase  Cheapest button
         2      0        2  Wait…   Home, row 1, button 1
         4      2        2  Bye     Home, row 1, button 3
         5      1        4  Yes     More…, row 1, button 1

    """
  expect_report_with_suggestions(text, stdout)
}

test "the marks that her keyboard chooses match, and are shown as written" with scenarios {
  text = """
    buried above: 4
    favorite: Wait...
    favorite: Say "hi"
    favorite: צ'יפס
    favorite: Help!
    page: Home
    | Wait… | Say “hi” | -> Food...
    | Help !
    page: Food…
    | צ׳יפס | -> Home
    """
  stdout = """
    Effort map
    A wait counts 1, and a press counts 1.
    A favorite is buried above 4.

    Favorites
    Effort  Waits  Presses  Phrase    Verdict  Route
         -      -        -  Help!     missing  not on any page
         6      2        4  צ'יפס     buried   Home > Food…, row 1, button 1
         3      1        2  Say "hi"  ok       Home, row 1, button 2
         2      0        2  Wait...   ok       Home, row 1, button 1

    Pages
    Effort  Waits  Presses  Page   Opened from
         0      0        0  Home
         4      2        2  Food…  Home, row 1, button 3

    Phrases
    Effort  Waits  Presses  Phrase    Cheapest button
         2      0        2  Wait…     Home, row 1, button 1
         3      1        2  Say “hi”  Home, row 1, button 2
         3      1        2  Help !    Home, row 2, button 1
         6      2        4  צ׳יפס     Food…, row 1, button 1

    """
  expect_report(text, stdout)
}

test "a spare phrase matches by such a mark, and a link's page is spelled as its own line has it"
    with scenarios {
  text = """
    buried above: 5
    grid: 1 by 3
    favorite: Help | 3 a day
    favorite: Stop | 2 a day
    spare: Maybe...
    spare: hungry
    page: Home
    | -> Food | Hungry -> FOOD | Maybe…
    page: Food
    | Water | Pizza | -> Home
    """
  stdout = """
    Effort map
    A wait counts 1, and a press counts 1.
    A favorite is buried above 5.

    Favorites
    Effort  Waits  Presses  Phrase  Verdict  Route
         -      -        -  Help    missing  not on any page
         -      -        -  Stop    missing  not on any page

    Suggestions
    Effort  Waits  Presses  Phrase  Verdict  Uses  Saves  Add at
         3      1        2  Help    ok       3     -      Home, row 1, button 2, in place of Hungry and its link to Food
         4      2        2  Stop    ok       2     -      Home, row 1, button 3, in place of Maybe…
    In all, this saves 0 a day.

    Costly detours
    Effort  Waits  Presses  To    Extra  Opens          From
         3      1        2  Food  +1     as many pages  Home, row 1, button 2

    Pages
    Effort  Waits  Presses  Page  Opened from
         0      0        0  Home
         2      0        2  Food  Home, row 1, button 1

    Phrases
    Effort  Waits  Presses  Phrase  Cheapest button
         3      1        2  Hungry  Home, row 1, button 2
         4      2        2  Maybe…  Home, row 1, button 3
         4      0        4  Water   Food, row 1, button 1
         5      1        4  Pizza   Food, row 1, button 2

    """
  expect_report_with_suggestions(text, stdout)
}
