import ./sample_boards { survey_of }

fn report_of(text: Str) -> Text { write(survey_of(text)) }

const board = """
  title: Maya
  press: 1.25
  favorite: Yes
  favorite: Pizza
  favorite: Bye
  favorite: Thanks
  page: Home
  | -> Quick | Yes
  | No
  | Help | | | -> Food
  page: Food
  | Pizza | Yes
  page: Quick
  | -> Food | -> Home
  page: Old
  | Bye
  """

const expected = """
  Maya
  A wait counts 1, and a press counts 1.25.
  A favorite is buried above 3.5, the effort of the middle phrase.

  Favorites
  Effort  Waits  Presses  Phrase  Verdict       Route
       -      -        -  Thanks  missing       not on any page
       -      -        -  Bye     out of reach  Old, row 1, button 1
     7.5      0        6  Pizza   buried        Home > Quick > Food, row 1, button 1
     3.5      1        2  Yes     ok            Home, row 1, button 2

  Pages with no way back
  Effort  Waits  Presses  Page  Opened from
       5      0        4  Food  Quick, row 1, button 1

  Pages that can't be reached
  Old

  Costly detours
  Effort  Waits  Presses  To    Extra  Opens        From
     7.5      5        2  Food  +2.5   fewer pages  Home, row 3, button 4

  Pages
  Effort  Waits  Presses  Page   Opened from
       0      0        0  Home
     2.5      0        2  Quick  Home, row 1, button 1
       5      0        4  Food   Quick, row 1, button 1

  Phrases
  Effort  Waits  Presses  Phrase  Cheapest button
     3.5      1        2  Yes     Home, row 1, button 2
     3.5      1        2  No      Home, row 2, button 1
     4.5      2        2  Help    Home, row 3, button 1
     7.5      0        6  Pizza   Food, row 1, button 1
       -      -        -  Bye     Old, row 1, button 1

  """

test "shows every section" { expect report_of(board) == expected }

test "leaves out the sections that have nothing in them" {
  expect report_of("page: Home").lines() == [
    "Effort map",
    "A wait counts 1, and a press counts 1.",
    "",
    "Pages",
    "Effort  Waits  Presses  Page  Opened from",
    "     0      0        0  Home",
  ]
}
