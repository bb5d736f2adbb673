// What the command says about a board with a mistake in it.
import server/scenarios { CommandResult, read_file, run_command }
import /src/main { with_board }

// The board is refused with this message, and nothing is printed or saved.
fn expect_refused(text: Str, message: Str) {
  with_board(text, () => {
    for command in ["board", "board --report", "board --suggest", "board -o map.svg"] {
      expect run_command(command)
        == CommandResult { exit_code: 1, stderr: "effort-map: {message}\n" }
    }

    expect read_file("map.svg") is none
  })
}

// Arrows that aren't quite ->.

test "an arrow in a row that isn't quite -> is shown, with how to write a link" with scenarios {
  (text, line, mark) = each(
    (
      "favorite: Louder\npage: Home\n| -> Quick | Yes | No | Help | -> Music\n"
        + "page: Quick\n| → Music | -> Home\npage: Music\n| Louder | -> Home\n",
      5,
      "→",
    ),
    ("page: Home\n| Yes | --> Food\npage: Food\n| Water | -> Home\n", 2, "-->"),
    ("page: Home\n| Yes | -> Food\npage: Food\n| Water | I'm full –> Home\n| —> Home\n", 4, "–>"),
    ("page: Home\n| Yes | No\n| ← | →\n", 3, "→"),
  )
  expect_refused(text, "line {line}: a row can't have {mark} in it. A link is written ->")
}

test "such an arrow is a mistake in a favorite" with scenarios {
  expect_refused(
    "# Her favorites\nfavorite: I'm hungry —> Food\n"
      + "page: Home\n| I'm hungry -> Food\npage: Food\n| -> Home\n",
    "line 2: a favorite can't have —> in it",
  )
}

test "such an arrow is a mistake in a page's name" with scenarios {
  expect_refused(
    "page: Home\n| Yes\npage: Food → Drinks\n| Water | -> Home\n",
    "line 3: a page's name can't have → in it",
  )
}

test "such an arrow is reported before a bar, even if it comes after it" with scenarios {
  (setting, subject) =
    each(("favorite", "a favorite"), ("spare", "a spare phrase"), ("page", "a page's name"))
  expect_refused("{setting}: a | b | →", "line 1: {subject} can't have → in it")
}

// Pasted tables.

test "the line of dashes in a Markdown table is refused" with scenarios {
  expect_refused(
    "favorite: Help\npage: Home\n| Yes | No |\n|---|---|\n| Help | Stop |\n",
    "line 4: this looks like the line under a table's heading. Remove it, "
      + "or write just | for an empty row",
  )
}

test "a spreadsheet's cells with tabs between them are refused" with scenarios {
  expect_refused(
    "favorite: Help\npage: Home\n| Yes\tNo\tHelp\n",
    "line 3: a cell can't have a tab inside it. Write | between buttons, or a space between words",
  )
}

// Favorites and spare phrases.

test "two different uses for one favorite are refused on the later line" with scenarios {
  expect_refused(
    "grid: 2 by 2\nfavorite: Yes | 3 a day\nfavorite: yes | 3 a day\nfavorite: YES | 4 a day\n"
      + "page: Home\n| Yes\n",
    "line 4: this favorite was already given as 3 a day",
  )
}

test "a favorite with a link is refused" with scenarios {
  expect_refused(
    "favorite: I'm hungry -> Food\n",
    "line 1: a favorite is just what one button says, so it can't have | or -> in it. "
      + "Its uses may follow it, as in \"Yes | 6 a day\"",
  )
}

test "two spare phrases on one line are refused" with scenarios {
  expect_refused(
    "page: Home\n| Hello | Goodbye\nspare: Hello | Goodbye\n",
    "line 3: a spare phrase is just what one button says, so it can't have | or -> in it",
  )
}

test "a phrase is refused on the first line that makes it spare and a favorite" with scenarios {
  (text, line, phrase) = each(
    (
      "grid: 1 by 2\nspare: Goodbye\npage: Home\n| Yes | Goodbye\nfavorite: GOODBYE | 2 a day\n"
        + "spare: Goodbye\n",
      5,
      "GOODBYE",
    ),
    ("favorite: Yes\nspare: yes\npage: Home\n| Yes | Goodbye\n", 2, "yes"),
  )
  expect_refused(text, "line {line}: \"{phrase}\" can't be both spare and a favorite")
}

test "a phrase can't be spare and a favorite by way of other marks" with scenarios {
  expect_refused(
    "favorite: Say “hi”…\npage: Home\n| Yes | Say “hi”…\nspare: say \"hi\"...\n",
    "line 4: \"say \"hi\"...\" can't be both spare and a favorite",
  )
}

// Pages and their grid.

test "a button outside the grid is refused, though the grid comes last" with scenarios {
  expect_refused(
    "page: Home\n| Yes | No | |\n| Help | | Stop\n| Again\ngrid: 2 by 2\n",
    "line 3: row 2, button 3 is outside the grid",
  )
}

test "two spellings of one page's name are one page given twice" with scenarios {
  expect_refused(
    "page: Home\n| -> More…\npage: More…\n| -> Home\npage: More...\n| Yes\n",
    "line 5: there's already a page called \"More...\"",
  )
}

test "a page's name with a bar is refused" with scenarios {
  expect_refused("page: Food | Drinks\n", "line 1: a page's name can't have | or -> in it")
}

// Boards with two mistakes.

test "a link to no page is reported before a later button outside the grid" with scenarios {
  expect_refused(
    "grid: 2 by 2\npage: Home\n| Yes | -> Fod\n| No | Help | Stop\n",
    "line 3: there's no page called \"Fod\"",
  )
}

test "a grid below a line that can't be read isn't applied" with scenarios {
  expect_refused(
    "page: Home\n| Yes | No | Help\nfavourite: Help\ngrid: 1 by 2\n",
    "line 3: expected a row that starts with |, or one of title:, wait:, press:, buried above:, "
      + "grid:, favorite:, spare: and page:",
  )
}
