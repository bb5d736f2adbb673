// The effort-map command. This is the only module that touches files or prints.
import cli
import io
import system
import ./board_file
import ./report
import ./survey { Survey }

// Counts the waits and presses that it takes to reach everything on a speech board.
data Options { board: cli.File }

Options is cli.Cli { board as "BOARD" }

fn run(options: Options) -> u8 {
  text = io.read_text(options.board.path()) catch e { return report_error(2, "{e}") }
  file = board_file.parse(text) catch mistake {
    return report_error(1, "line {mistake.line}: {mistake.problem.message()}")
  }

  output = report.write(Survey(file.board, file.preferences))
  io.write_stdout(output) catch e { return report_error(3, "the output wasn't written: {e}") }
  0
}

fn report_error(exit_code: u8, message: Str) -> u8 {
  io.report(exit_code, "effort-map: {system.unquoted_line(message)}")
}

fn main() -> u8 {
  options = cli.read<Options>("effort-map") catch e { return cli.report(e) }
  run(options)
}
