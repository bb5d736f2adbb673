// Whole reports with costly detours, or pages with no way back.
import server/scenarios
import /src/main { expect_report }

test "detours are listed by the pages that they open, and a way back isn't one" with scenarios {
  text = """
    buried above: 5
    favorite: Louder
    page: Home
    | -> Quick | -> Chat | Yes
    | No | Help | Stop | -> Music
    page: Quick
    | -> Music | -> Home | -> Quick
    | | | | -> Chat
    page: Chat
    | -> Home | Hello | -> Music
    page: Music
    | Louder | -> Quick
    """
  stdout = """
    Effort map
    A wait counts 1, and a press counts 1.
    A favorite is buried above 5.

    Favorites
    Effort  Waits  Presses  Phrase  Verdict  Route
         6      0        6  Louder  buried   Home > Quick > Music, row 1, button 1

    Costly detours
    Effort  Waits  Presses  To     Extra  Opens          From
         6      4        2  Music  +2     fewer pages    Home, row 2, button 4
         7      3        4  Music  +3     as many pages  Chat, row 1, button 3
         8      4        4  Chat   +5     more pages     Quick, row 2, button 4

    Pages
    Effort  Waits  Presses  Page   Opened from
         0      0        0  Home
         2      0        2  Quick  Home, row 1, button 1
         3      1        2  Chat   Home, row 1, button 2
         4      0        4  Music  Quick, row 1, button 1

    Phrases
    Effort  Waits  Presses  Phrase  Cheapest button
         3      1        2  No      Home, row 2, button 1
         4      2        2  Yes     Home, row 1, button 3
         4      2        2  Help    Home, row 2, button 2
         5      3        2  Stop    Home, row 2, button 3
         6      2        4  Hello   Chat, row 1, button 2
         6      0        6  Louder  Music, row 1, button 1

    """
  expect_report(text, stdout)
}

test "a favorite can be ok on a page with no way back, here in a file from Windows" with scenarios {
  text = """
    buried above: 6
    favorite: Help
    page: Home
    | -> Art | -> Body
    page: Art
    | Help | -> Paint
    page: Paint
    | Red | -> Art
    page: Body
    | Help | -> Home

    """
  stdout = """
    Effort map
    A wait counts 1, and a press counts 1.
    A favorite is buried above 6.

    Favorites
    Effort  Waits  Presses  Phrase  Verdict  Route
         4      0        4  Help    ok       Home > Art, row 1, button 1

    Pages with no way back
    Effort  Waits  Presses  Page   Opened from
         2      0        2  Art    Home, row 1, button 1
         5      1        4  Paint  Art, row 1, button 2

    Pages
    Effort  Waits  Presses  Page   Opened from
         0      0        0  Home
         2      0        2  Art    Home, row 1, button 1
         3      1        2  Body   Home, row 1, button 2
         5      1        4  Paint  Art, row 1, button 2

    Phrases
    Effort  Waits  Presses  Phrase  Cheapest button
         4      0        4  Help    Art, row 1, button 1
         7      1        6  Red     Paint, row 1, button 1

    """
  expect_report("\u{feff}" + text.replace("\n", "\r\n"), stdout)
}
