// These tests run the real main on a simulated machine.
import server/scenarios { CommandResult, read_file, run_command }
import ./seen_map { SeenMap }

const small_board = "page: Home\n| Yes | -> Food\npage: Food\n| Pizza"

fn with_board(text: Str, scene: fn()) {
  scenarios.run(main, autostart: false, files: [("board", text)], scene)
}

test "prints a report" with scenarios {
  with_board(small_board, () => {
    ran = run_command("board --report")
    expect ran.exit_code == 0 and ran.stderr == ""
    expect ran.stdout.contains("3      1        2  Food  Home, row 1, button 2\n")
  })
}

test "saves the picture that it would print" with scenarios {
  with_board(small_board, () => {
    printed = run_command("board").stdout
    expect printed.starts_with("<svg ") and printed.ends_with("</svg>\n")
    expect run_command("board -o map.svg") == CommandResult {}
    expect read_file("map.svg") == printed
  })
}

test "--detours says how many detours to draw" with scenarios {
  with_board("page: Home\n{"| -> A".repeat(10)}\npage: A", () => {
    expect SeenMap(run_command("board").stdout).arrows().size == 6
    expect SeenMap(run_command("board --detours 8").stdout).arrows().size == 8
    expect SeenMap(run_command("board --detours 0").stdout).arrows().size == 0
  })
}

test "never overwrites the board" with scenarios {
  with_board(small_board, () => {
    expect run_command("board -o {each("board", "./board")}")
      == CommandResult { exit_code: 2, stderr: "effort-map: --out would overwrite the board\n" }
    expect read_file("board") == small_board
  })
}

test "a picture that can't be saved exits with 3" with scenarios {
  with_board(small_board, () => { expect run_command("board -o no/map.svg").exit_code == 3 })
}

test "a mistake in the board exits with 1, and names its line" with scenarios {
  with_board("page: Home\n| -> Fod", () => {
    expect run_command("board") == CommandResult {
      exit_code: 1,
      stderr: "effort-map: line 2: there's no page called \"Fod\"\n",
    }
  })
}

test "a board that can't be read exits with 2" with scenarios {
  with_board(small_board, () => {
    expect run_command("x")
      == CommandResult { exit_code: 2, stderr: "effort-map: \"x\": no such file or folder\n" }
  })
}
