// These tests run the real main on a simulated machine, to try its options, files and exit codes.
// Those in cases/ use the helpers here to try whole reports and refusals.
import server/scenarios { CommandResult, read_file, run_command }
import ./report { without_suggestions }
import ./seen_map { SeenMap }

const small_board = "page: Home\n| Yes | -> Food\npage: Food\n| Pizza"

pub fn with_board(text: Str, scene: fn()) {
  scenarios.run(main, autostart: false, files: [("board", text)], scene)
}

pub fn expect_report(text: Str, stdout: Str) {
  with_board(text, () => {
    expect run_command("board --report") == CommandResult { stdout }
  })
}

// The Suggestions section is all that --suggest adds.
pub fn expect_report_with_suggestions(text: Str, stdout: Str) {
  with_board(text, () => {
    expect run_command("board --report --suggest") == CommandResult { stdout }
    expect run_command("board --report") == CommandResult { stdout: without_suggestions(stdout) }
  })
}

test "prints a report" with scenarios {
  with_board(small_board, () => {
    ran = run_command("board --report")
    expect ran.exit_code == 0 and ran.stderr == ""
    expect ran.stdout.contains("3      1        2  Food  Home, row 1, button 2\n")
  })
}

test "saves the picture that it would print" with scenarios {
  with_board(small_board, () => {
    printed = run_command("board").stdout
    expect printed.starts_with("<svg ") and printed.ends_with("</svg>\n")
    expect run_command("board -o map.svg") == CommandResult {}
    expect read_file("map.svg") == printed
  })
}

test "--detours says how many detours to draw" with scenarios {
  with_board("page: Home\n{"| -> A".repeat(10)}\npage: A", () => {
    expect SeenMap(run_command("board").stdout).arrows().size == 6
    expect SeenMap(run_command("board --detours 8").stdout).arrows().size == 8
    expect SeenMap(run_command("board --detours 0").stdout).arrows().size == 0
  })
}

test "--suggest marks the picture, and adds a section to its panel" with scenarios {
  with_board("grid: 1 by 3\nfavorite: Help\n{small_board}", () => {
    seen = SeenMap(run_command("board --suggest").stdout)
    expect seen.markers().count(marker => marker.look == :boxed_plus) == 1
    expect seen.panel().contains("Help buried, 4 Add at Home · row 1, button 3 2 waits, 2 presses")
  })
}

test "a mistake in the board exits with 1, and names its line" with scenarios {
  with_board("page: Home\n| -> Fod", () => {
    expect run_command("board") == CommandResult {
      exit_code: 1,
      stderr: "effort-map: line 2: there's no page called \"Fod\"\n",
    }
  })
}

test "a board that can't be read exits with 2" with scenarios {
  with_board(small_board, () => {
    expect run_command("x")
      == CommandResult { exit_code: 2, stderr: "effort-map: \"x\": no such file or folder\n" }
  })
}

test "--suggest exits with 2 if the board has no grid" with scenarios {
  with_board("favorite: Help\npage: Home\n| Yes | No\n", () => {
    ran = run_command("board --suggest{each("", " --report", " -o map.svg")}")
    expect ran.exit_code == 2 and ran.stdout == "" and ran.stderr.contains("grid:")
    expect read_file("map.svg") is none
  })
}

test "never overwrites the board" with scenarios {
  with_board(small_board, () => {
    expect run_command("board {each("-o", "--out")} {each("board", "./board")}")
      == CommandResult { exit_code: 2, stderr: "effort-map: --out would overwrite the board\n" }
    expect read_file("board") == small_board
  })
}

test "a picture that can't be saved exits with 3" with scenarios {
  with_board(small_board, () => { expect run_command("board -o no/map.svg").exit_code == 3 })
}
