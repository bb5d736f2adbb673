// Whole reports whose suggestions fill empty cells.
import server/scenarios
import /src/main { expect_report_with_suggestions }

test "--suggest adds a table after the favorites, and changes nothing else" with scenarios {
  text = """
    title: Maya
    press: 3
    buried above: 15
    grid: 2 by 3
    favorite: Knock knock
    favorite: My hip hurts | 6 a day
    favorite: Leave me alone | 2 a day
    favorite: Merry Christmas | 0 a day
    favorite: Pizza, please | 9 a day
    favorite: Yes | 40 a day
    favorite: my hip HURTS
    page: Home
    | -> Jokes | -> Food | Yes
    | -> Body | No
    page: Jokes
    | Just kidding
    | Guess what | | Knock knock
    page: Food
    | Water | | -> Home
    | Pasta | Tacos | Pizza, please
    page: Body
    | I'm hot | I'm cold | -> Home
    | -> Pain
    page: Pain
    | My head hurts | My hip hurts | -> Body
    page: Holidays
    | Merry Christmas
    """
  stdout = """
    Maya
    A wait counts 1, and a press counts 3.
    A favorite is buried above 15.

    Favorites
    Effort  Waits  Presses  Phrase           Verdict       Route
         -      -        -  Leave me alone   missing       not on any page
         -      -        -  Merry Christmas  out of reach  Holidays, row 1, button 1
        21      3        6  My hip hurts     buried        Home > Body > Pain, row 1, button 2
        16      4        4  Pizza, please    buried        Home > Food, row 2, button 3
        15      3        4  Knock knock      ok            Home > Jokes, row 2, button 3
         8      2        2  Yes              ok            Home, row 1, button 3

    Suggestions
    Effort  Waits  Presses  Phrase           Verdict  Uses  Saves  Add at
         9      3        2  Pizza, please    ok       9     63     Home, row 2, button 3
        15      3        4  My hip hurts     ok       6     36     Home > Body, row 2, button 2
        14      2        4  Leave me alone   ok       2     -      Home > Food, row 1, button 2
        16      4        4  Merry Christmas  buried   0     -      Home > Body, row 2, button 3
    In all, this saves 99 a day.

    Pages with no way back
    Effort  Waits  Presses  Page   Opened from
         6      0        2  Jokes  Home, row 1, button 1

    Pages that can't be reached
    Holidays

    Pages
    Effort  Waits  Presses  Page   Opened from
         0      0        0  Home
         6      0        2  Jokes  Home, row 1, button 1
         7      1        2  Food   Home, row 1, button 2
         7      1        2  Body   Home, row 2, button 1
        14      2        4  Pain   Body, row 2, button 1

    Phrases
    Effort  Waits  Presses  Phrase           Cheapest button
         8      2        2  Yes              Home, row 1, button 3
         8      2        2  No               Home, row 2, button 2
        12      0        4  Just kidding     Jokes, row 1, button 1
        13      1        4  Guess what       Jokes, row 2, button 1
        13      1        4  Water            Food, row 1, button 1
        13      1        4  I'm hot          Body, row 1, button 1
        14      2        4  Pasta            Food, row 2, button 1
        14      2        4  I'm cold         Body, row 1, button 2
        15      3        4  Knock knock      Jokes, row 2, button 3
        15      3        4  Tacos            Food, row 2, button 2
        16      4        4  Pizza, please    Food, row 2, button 3
        20      2        6  My head hurts    Pain, row 1, button 1
        21      3        6  My hip hurts     Pain, row 1, button 2
         -      -        -  Merry Christmas  Holidays, row 1, button 1

    """
  expect_report_with_suggestions(text, stdout)
}

test "the report says so when no favorite needs a new button" with scenarios {
  text = """
    title: All close
    grid: 2 by 2
    favorite: Yes | 1000 a day
    page: Home
    | Yes | No
    """
  stdout = """
    All close
    A wait counts 1, and a press counts 1.
    A favorite is buried above 2, the effort of the middle phrase.

    Favorites
    Effort  Waits  Presses  Phrase  Verdict  Route
         2      0        2  Yes     ok       Home, row 1, button 1

    Suggestions
    No favorite needs a new button.

    Pages
    Effort  Waits  Presses  Page  Opened from
         0      0        0  Home

    Phrases
    Effort  Waits  Presses  Phrase  Cheapest button
         2      0        2  Yes     Home, row 1, button 1
         3      1        2  No      Home, row 1, button 2

    """
  expect_report_with_suggestions(text, stdout)
}

test "on a nearly full board, the favorite with most uses gets the last cell" with scenarios {
  text = """
    title: Nearly full
    wait: 0.5
    press: 1.25
    grid: 1 by 4
    favorite: Rain | 3 a day
    favorite: Snow | 2 a day
    favorite: Fog | 5 a day
    page: Home
    | Yes | No | Help | -> More |
    page: More
    | -> Weather | Hello | -> Home | Stop
    page: Weather
    | | Rain | Snow -> Home | Fog
    """
  stdout = """
    Nearly full
    A wait counts 0.5, and a press counts 1.25.
    A favorite is buried above 7, the effort of the middle phrase.

    Favorites
    Effort  Waits  Presses  Phrase  Verdict  Route
      10.5      6        6  Fog     buried   Home > More > Weather, row 1, button 4
        10      5        6  Snow    buried   Home > More > Weather, row 1, button 3
       9.5      4        6  Rain    buried   Home > More > Weather, row 1, button 2

    Suggestions
    Effort  Waits  Presses  Phrase  Verdict  Uses  Saves  Add at
         9      3        6  Fog     buried   5     7.5    Home > More > Weather, row 1, button 1
         -      -        -  Rain    no room  3     -      -
         -      -        -  Snow    no room  2     -      -
    In all, this saves 7.5 a day.

    Pages
    Effort  Waits  Presses  Page     Opened from
         0      0        0  Home
         4      3        2  More     Home, row 1, button 4
       6.5      3        4  Weather  More, row 1, button 1

    Phrases
    Effort  Waits  Presses  Phrase  Cheapest button
       2.5      0        2  Yes     Home, row 1, button 1
         3      1        2  No      Home, row 1, button 2
       3.5      2        2  Help    Home, row 1, button 3
         7      4        4  Hello   More, row 1, button 2
         8      6        4  Stop    More, row 1, button 4
       9.5      4        6  Rain    Weather, row 1, button 2
        10      5        6  Snow    Weather, row 1, button 3
      10.5      6        6  Fog     Weather, row 1, button 4

    """
  expect_report_with_suggestions(text, stdout)
}

test "ties between cells go by presses, then by page, and then by row" with scenarios {
  text = """
    title: Ties
    grid: 3 by 3
    buried above: 4
    favorite: One | 3 a day
    favorite: Two | 3 a day
    favorite: Far | 2 a day
    favorite: Three
    favorite: Four
    favorite: Five
    page: Home
    | a | -> Right
    | -> Left
    | d | Far
    page: Left
    | | -> Home
    page: Right
    | | -> Home
    """
  stdout = """
    Ties
    A wait counts 1, and a press counts 1.
    A favorite is buried above 4.

    Favorites
    Effort  Waits  Presses  Phrase  Verdict  Route
         -      -        -  One     missing  not on any page
         -      -        -  Two     missing  not on any page
         -      -        -  Three   missing  not on any page
         -      -        -  Four    missing  not on any page
         -      -        -  Five    missing  not on any page
         5      3        2  Far     buried   Home, row 3, button 2

    Suggestions
    Effort  Waits  Presses  Phrase  Verdict  Uses  Saves  Add at
         4      2        2  One     ok       3     -      Home, row 1, button 3
         4      2        2  Two     ok       3     -      Home, row 2, button 2
         -      -        -  Far     no room  2     -      -
         5      3        2  Three   buried   1     -      Home, row 2, button 3
         5      1        4  Four    buried   1     -      Home > Left, row 1, button 1
         5      1        4  Five    buried   1     -      Home > Right, row 1, button 1
    In all, this saves 0 a day.

    Pages
    Effort  Waits  Presses  Page   Opened from
         0      0        0  Home
         3      1        2  Left   Home, row 2, button 1
         3      1        2  Right  Home, row 1, button 2

    Phrases
    Effort  Waits  Presses  Phrase  Cheapest button
         2      0        2  a       Home, row 1, button 1
         4      2        2  d       Home, row 3, button 1
         5      3        2  Far     Home, row 3, button 2

    """
  expect_report_with_suggestions(text, stdout)
}
