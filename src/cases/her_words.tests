// Whole reports that show how her words are read, matched and written.
import server/scenarios
import /src/main { expect_report, expect_report_with_suggestions }

test "a title or a comment may have any arrow, and other signs are phrases" with scenarios {
  text = """
    # Home --> Math → Home
    title: Spring → Summer
    favorite: 3 > 2
    page: Home
    | - -> Math | => Math
    page: Math
    | 3 > 2 | -> Home
    """
  stdout = """
    Spring → Summer
    A wait counts 1, and a press counts 1.
    A favorite is buried above 3, the effort of the middle phrase.

    Favorites
    Effort  Waits  Presses  Phrase  Verdict  Route
         4      0        4  3 > 2   buried   Home > Math, row 1, button 1

    Pages
    Effort  Waits  Presses  Page  Opened from
         0      0        0  Home
         2      0        2  Math  Home, row 1, button 1

    Phrases
    Effort  Waits  Presses  Phrase   Cheapest button
         2      0        2  -        Home, row 1, button 1
         3      1        2  => Math  Home, row 1, button 2
         4      0        4  3 > 2    Math, row 1, button 1

    """
  expect_report(text, stdout)
}

test "tabs are spacing and dashes are phrases, unless they look like a table's" with scenarios {
  text = """
    buried above: 4
    favorite: My\t#1 fan
    page: Home
    |\tYes\t|\tNo\t
    |-|-|
    | --- | My #1 fan
    """
  stdout = """
    Effort map
    A wait counts 1, and a press counts 1.
    A favorite is buried above 4.

    Favorites
    Effort  Waits  Presses  Phrase     Verdict  Route
         5      3        2  My #1 fan  buried   Home, row 3, button 2

    Pages
    Effort  Waits  Presses  Page  Opened from
         0      0        0  Home

    Phrases
    Effort  Waits  Presses  Phrase     Cheapest button
         2      0        2  Yes        Home, row 1, button 1
         3      1        2  No         Home, row 1, button 2
         3      1        2  -          Home, row 2, button 1
         4      2        2  ---        Home, row 3, button 1
         5      3        2  My #1 fan  Home, row 3, button 2

    """
  expect_report(text, stdout)
}

test "the report has Hebrew names just as she wrote them" with scenarios {
  text = """
    buried above: 6
    favorite: מים
    page: בית
    | כן | לא | -> אוכל
    page: אוכל
    | -> בית | מים
    """
  stdout = """
    Effort map
    A wait counts 1, and a press counts 1.
    A favorite is buried above 6.

    Favorites
    Effort  Waits  Presses  Phrase  Verdict  Route
         7      3        4  מים     buried   בית > אוכל, row 1, button 2

    Pages
    Effort  Waits  Presses  Page  Opened from
         0      0        0  בית
         4      2        2  אוכל  בית, row 1, button 3

    Phrases
    Effort  Waits  Presses  Phrase  Cheapest button
         2      0        2  כן      בית, row 1, button 1
         3      1        2  לא      בית, row 1, button 2
         7      3        4  מים     אוכל, row 1, button 2

    """
  expect_report(text, stdout)
}

test "the marks that her keyboard chooses match, and are shown as written" with scenarios {
  text = """
    buried above: 4
    favorite: Wait...
    favorite: Say "hi"
    favorite: צ'יפס
    favorite: Help!
    page: Home
    | Wait… | Say “hi” | -> Food...
    | Help !
    page: Food…
    | צ׳יפס | -> Home
    """
  stdout = """
    Effort map
    A wait counts 1, and a press counts 1.
    A favorite is buried above 4.

    Favorites
    Effort  Waits  Presses  Phrase    Verdict  Route
         -      -        -  Help!     missing  not on any page
         6      2        4  צ'יפס     buried   Home > Food…, row 1, button 1
         3      1        2  Say "hi"  ok       Home, row 1, button 2
         2      0        2  Wait...   ok       Home, row 1, button 1

    Pages
    Effort  Waits  Presses  Page   Opened from
         0      0        0  Home
         4      2        2  Food…  Home, row 1, button 3

    Phrases
    Effort  Waits  Presses  Phrase    Cheapest button
         2      0        2  Wait…     Home, row 1, button 1
         3      1        2  Say “hi”  Home, row 1, button 2
         3      1        2  Help !    Home, row 2, button 1
         6      2        4  צ׳יפס     Food…, row 1, button 1

    """
  expect_report(text, stdout)
}

test "a joiner after an ellipsis hides neither a favorite nor a page" with scenarios {
  text = """
    buried above: 4
    grid: 1 by 3
    spare: Bye
    favorite: Wait…\u{200c}
    page: Home
    | Wait… | -> More…\u{200c} | Bye
    page: More…
    | Yes | -> Home
    """
  stdout = """
    Effort map
    A wait counts 1, and a press counts 1.
    A favorite is buried above 4.

    Favorites
    Effort  Waits  Presses  Phrase  Verdict  Route
         2      0        2  Wait…   ok       Home, row 1, button 1

    Suggestions
    No favorite needs a new button.

    Pages
    Effort  Waits  Presses  Page   Opened from
         0      0        0  Home
         3      1        2  More…  Home, row 1, button 2

    Phrases
    Effort  Waits  Presses  Phrase  Cheapest button
         2      0        2  Wait…   Home, row 1, button 1
         4      2        2  Bye     Home, row 1, button 3
         5      1        4  Yes     More…, row 1, button 1

    """
  expect_report_with_suggestions(text, stdout)
}
