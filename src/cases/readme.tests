// Keeps the example in README.md true.
import server/scenarios { run_command }
import /src/main { with_board }

const readme: [u8] = embed "../../README.md"
const example: [u8] = embed "../../examples/small.txt"

test "README.md shows its example board, and just what the command prints for it" with scenarios {
  text = example.utf8_lossy()
  expect readme.contains(as_code_block(text))
  with_board(text, () => {
    expect readme.contains(as_code_block(run_command("board --report --suggest").stdout))
  })
}

fn as_code_block(text: Str) -> Text {
  lines: List<Text> = text.lines().map(line => if line.is_empty() { "" } else { "    {line}" })
  ":\n\n{lines.join("\n")}\n\n"
}
