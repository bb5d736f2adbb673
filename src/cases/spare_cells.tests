// Whole reports whose suggestions replace spare buttons.
import server/scenarios { run_command }
import /src/main { expect_report_with_suggestions, with_board }
import /src/seen_map { SeenMap }

test "on a full board, favorites take the place of spare phrases" with scenarios {
  text = """
    title: Maya
    press: 3
    buried above: 12
    grid: 2 by 2
    favorite: My hip hurts | 6 a day
    favorite: Leave me alone | 2 a day
    favorite: I love you
    spare: goodbye
    spare: I'm hot
    page: Home
    | Yes | Goodbye
    | -> Body | No
    page: Body
    | I'm hot | I'm cold
    | -> Home | My hip hurts
    """
  stdout = """
    Maya
    A wait counts 1, and a press counts 3.
    A favorite is buried above 12.

    Favorites
    Effort  Waits  Presses  Phrase          Verdict  Route
         -      -        -  Leave me alone  missing  not on any page
         -      -        -  I love you      missing  not on any page
        15      3        4  My hip hurts    buried   Home > Body, row 2, button 2

    Suggestions
    Effort  Waits  Presses  Phrase          Verdict  Uses  Saves  Add at
         7      1        2  My hip hurts    ok       6     48     Home, row 1, button 2, in place of Goodbye
        13      1        4  Leave me alone  buried   2     -      Home > Body, row 1, button 1, in place of I'm hot
         -      -        -  I love you      no room  1     -      -
    In all, this saves 48 a day.

    Pages
    Effort  Waits  Presses  Page  Opened from
         0      0        0  Home
         7      1        2  Body  Home, row 2, button 1

    Phrases
    Effort  Waits  Presses  Phrase        Cheapest button
         6      0        2  Yes           Home, row 1, button 1
         7      1        2  Goodbye       Home, row 1, button 2
         8      2        2  No            Home, row 2, button 2
        13      1        4  I'm hot       Body, row 1, button 1
        14      2        4  I'm cold      Body, row 1, button 2
        15      3        4  My hip hurts  Body, row 2, button 2

    """
  expect_report_with_suggestions(text, stdout)
}

test "a spare phrase may go from each of its buttons, as each spells it" with scenarios {
  text = """
    title: Maya
    buried above: 4
    grid: 1 by 3
    favorite: Pizza | 5 a day
    favorite: Help | 2 a day
    favorite: Stop
    favorite: More | 0 a day
    spare: Okay
    spare: Clay
    page: Home
    | -> Chat | -> Food | -> Art
    page: Chat
    | Okay | Hello | -> Home
    page: Food
    | -> Home | Pizza | OKAY
    page: Art
    | Clay | Paint | Glue
    """
  stdout = """
    Maya
    A wait counts 1, and a press counts 1.
    A favorite is buried above 4.

    Favorites
    Effort  Waits  Presses  Phrase  Verdict  Route
         -      -        -  Help    missing  not on any page
         -      -        -  Stop    missing  not on any page
         -      -        -  More    missing  not on any page
         6      2        4  Pizza   buried   Home > Food, row 1, button 2

    Suggestions
    Effort  Waits  Presses  Phrase  Verdict  Uses  Saves  Add at
         -      -        -  Pizza   no room  5     -      -
         4      0        4  Help    ok       2     -      Home > Chat, row 1, button 1, in place of Okay
         7      3        4  Stop    buried   1     -      Home > Food, row 1, button 3, in place of OKAY
         -      -        -  More    no room  0     -      -
    In all, this saves 0 a day.

    Pages with no way back
    Effort  Waits  Presses  Page  Opened from
         4      2        2  Art   Home, row 1, button 3

    Pages
    Effort  Waits  Presses  Page  Opened from
         0      0        0  Home
         2      0        2  Chat  Home, row 1, button 1
         3      1        2  Food  Home, row 1, button 2
         4      2        2  Art   Home, row 1, button 3

    Phrases
    Effort  Waits  Presses  Phrase  Cheapest button
         4      0        4  Okay    Chat, row 1, button 1
         5      1        4  Hello   Chat, row 1, button 2
         6      2        4  Pizza   Food, row 1, button 2
         6      2        4  Clay    Art, row 1, button 1
         7      3        4  Paint   Art, row 1, button 2
         8      4        4  Glue    Art, row 1, button 3

    """
  expect_report_with_suggestions(text, stdout)
}

test "an empty cell comes before a spare one that costs the same" with scenarios {
  text = """
    title: Maya
    buried above: 3
    grid: 2 by 2
    favorite: Help | 3 a day
    favorite: Stop | 2 a day
    favorite: More
    page: Home
    | Yes | Goodbye
    spare: Goodbye
    spare: GOODBYE
    spare: Happy Easter
    """
  stdout = """
    Maya
    A wait counts 1, and a press counts 1.
    A favorite is buried above 3.

    Favorites
    Effort  Waits  Presses  Phrase  Verdict  Route
         -      -        -  Help    missing  not on any page
         -      -        -  Stop    missing  not on any page
         -      -        -  More    missing  not on any page

    Suggestions
    Effort  Waits  Presses  Phrase  Verdict  Uses  Saves  Add at
         3      1        2  Help    ok       3     -      Home, row 2, button 1
         3      1        2  Stop    ok       2     -      Home, row 1, button 2, in place of Goodbye
         4      2        2  More    buried   1     -      Home, row 2, button 2
    In all, this saves 0 a day.

    Pages
    Effort  Waits  Presses  Page  Opened from
         0      0        0  Home

    Phrases
    Effort  Waits  Presses  Phrase   Cheapest button
         2      0        2  Yes      Home, row 1, button 1
         3      1        2  Goodbye  Home, row 1, button 2

    """
  expect_report_with_suggestions(text, stdout)
}

test "when waits are free, a far empty cell comes before a near spare one" with scenarios {
  text = """
    wait: 0
    grid: 1 by 4
    buried above: 2
    favorite: Help | 3 a day
    favorite: Stop | 2 a day
    favorite: More
    spare: Bye
    page: Home
    | Bye | -> Food | -> Food
    page: Food
    | Water | -> Home
    """
  stdout = """
    Effort map
    A wait counts 0, and a press counts 1.
    A favorite is buried above 2.

    Favorites
    Effort  Waits  Presses  Phrase  Verdict  Route
         -      -        -  Help    missing  not on any page
         -      -        -  Stop    missing  not on any page
         -      -        -  More    missing  not on any page

    Suggestions
    Effort  Waits  Presses  Phrase  Verdict  Uses  Saves  Add at
         2      3        2  Help    ok       3     -      Home, row 1, button 4
         2      0        2  Stop    ok       2     -      Home, row 1, button 1, in place of Bye
         4      3        4  More    buried   1     -      Home > Food, row 1, button 3
    In all, this saves 0 a day.

    Pages
    Effort  Waits  Presses  Page  Opened from
         0      0        0  Home
         2      1        2  Food  Home, row 1, button 2

    Phrases
    Effort  Waits  Presses  Phrase  Cheapest button
         2      0        2  Bye     Home, row 1, button 1
         4      1        4  Water   Food, row 1, button 1

    """
  expect_report_with_suggestions(text, stdout)
}

test "a suggestion says which link goes with the button that it replaces" with scenarios {
  text = """
    grid: 1 by 3
    favorite: Help
    spare: Bye
    page: Home
    | -> Chat | Yes | No
    page: Chat
    | Bye -> Home | Hi | -> Jokes
    page: Jokes
    | Ha | Ho | -> Home
    """
  stdout = """
    Effort map
    A wait counts 1, and a press counts 1.
    A favorite is buried above 4, the effort of the middle phrase.

    Favorites
    Effort  Waits  Presses  Phrase  Verdict  Route
         -      -        -  Help    missing  not on any page

    Suggestions
    Effort  Waits  Presses  Phrase  Verdict  Uses  Saves  Add at
         4      0        4  Help    ok       1     -      Home > Chat, row 1, button 1, in place of Bye and its link to Home
    In all, this saves 0 a day.

    Pages
    Effort  Waits  Presses  Page   Opened from
         0      0        0  Home
         2      0        2  Chat   Home, row 1, button 1
         6      2        4  Jokes  Chat, row 1, button 3

    Phrases
    Effort  Waits  Presses  Phrase  Cheapest button
         3      1        2  Yes     Home, row 1, button 2
         4      2        2  No      Home, row 1, button 3
         4      0        4  Bye     Chat, row 1, button 1
         5      1        4  Hi      Chat, row 1, button 2
         8      2        6  Ha      Jokes, row 1, button 1
         9      3        6  Ho      Jokes, row 1, button 2

    """
  expect_report_with_suggestions(text, stdout)
  with_board(text, () => {
    expect SeenMap(run_command("board --suggest").stdout)
      .panel()
      .contains("row 1, button 1 in place of Bye and its link to Home 0 waits")
  })
}

test "a spare button stays if she needs its link, and of two ways back the costlier stays"
    with scenarios {
  text = """
    grid: 1 by 3
    buried above: 6
    favorite: Help | 3 a day
    favorite: Stop | 2 a day
    spare: Hungry
    spare: Bye
    page: Home
    | Hungry -> Food | -> Chat | Yes
    page: Food
    | Bye -> Home | Water | Pizza
    page: Chat
    | Hi | Bye -> Home | Bye -> Home
    """
  stdout = """
    Effort map
    A wait counts 1, and a press counts 1.
    A favorite is buried above 6.

    Favorites
    Effort  Waits  Presses  Phrase  Verdict  Route
         -      -        -  Help    missing  not on any page
         -      -        -  Stop    missing  not on any page

    Suggestions
    Effort  Waits  Presses  Phrase  Verdict  Uses  Saves  Add at
         6      2        4  Help    ok       3     -      Home > Chat, row 1, button 2, in place of Bye and its link to Home
         -      -        -  Stop    no room  2     -      -
    In all, this saves 0 a day.

    Pages
    Effort  Waits  Presses  Page  Opened from
         0      0        0  Home
         2      0        2  Food  Home, row 1, button 1
         3      1        2  Chat  Home, row 1, button 2

    Phrases
    Effort  Waits  Presses  Phrase  Cheapest button
         2      0        2  Hungry  Home, row 1, button 1
         4      2        2  Yes     Home, row 1, button 3
         4      0        4  Bye     Food, row 1, button 1
         5      1        4  Water   Food, row 1, button 2
         5      1        4  Hi      Chat, row 1, button 1
         6      2        4  Pizza   Food, row 1, button 3

    """
  expect_report_with_suggestions(text, stdout)
}

test "a spare phrase matches by another mark, and a link's page is spelled as its own line has it"
    with scenarios {
  text = """
    buried above: 5
    grid: 1 by 3
    favorite: Help | 3 a day
    favorite: Stop | 2 a day
    spare: Maybe...
    spare: hungry
    page: Home
    | -> Food | Hungry -> FOOD | Maybe…
    page: Food
    | Water | Pizza | -> Home
    """
  stdout = """
    Effort map
    A wait counts 1, and a press counts 1.
    A favorite is buried above 5.

    Favorites
    Effort  Waits  Presses  Phrase  Verdict  Route
         -      -        -  Help    missing  not on any page
         -      -        -  Stop    missing  not on any page

    Suggestions
    Effort  Waits  Presses  Phrase  Verdict  Uses  Saves  Add at
         3      1        2  Help    ok       3     -      Home, row 1, button 2, in place of Hungry and its link to Food
         4      2        2  Stop    ok       2     -      Home, row 1, button 3, in place of Maybe…
    In all, this saves 0 a day.

    Costly detours
    Effort  Waits  Presses  To    Extra  Opens          From
         3      1        2  Food  +1     as many pages  Home, row 1, button 2

    Pages
    Effort  Waits  Presses  Page  Opened from
         0      0        0  Home
         2      0        2  Food  Home, row 1, button 1

    Phrases
    Effort  Waits  Presses  Phrase  Cheapest button
         3      1        2  Hungry  Home, row 1, button 2
         4      2        2  Maybe…  Home, row 1, button 3
         4      0        4  Water   Food, row 1, button 1
         5      1        4  Pizza   Food, row 1, button 2

    """
  expect_report_with_suggestions(text, stdout)
}
