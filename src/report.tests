import ./board_file

fn report_of(text: Str) -> Text {
  file = board_file.parse(text)
  write(Survey(file.board, file.preferences))
}

test "shows every section" {
  expect report_of("""
    title: Maya
    press: 1.25
    page: Home
    | -> Quick | Yes
    | No
    | Help | | | -> Food
    page: Food
    | Pizza | Yes
    page: Quick
    | -> Food | -> Home
    page: Old
    | Bye
    """)
    == """
      Maya
      A wait counts 1, and a press counts 1.25.

      Pages that can't be reached
      Old

      Pages
      Effort  Waits  Presses  Page   Opened from
           0      0        0  Home
         2.5      0        2  Quick  Home, row 1, button 1
           5      0        4  Food   Quick, row 1, button 1

      """
}
