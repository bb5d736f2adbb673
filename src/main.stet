// The effort-map command. This is the only module that touches files or prints.
import cli
import io
import system
import ./board_file
import ./picture
import ./report
import ./suggestions { Suggestion, suggest }
import ./survey { Survey }

// Counts the waits and presses that it takes to reach everything on a speech board, and draws its
// pages in rings by that effort, as an SVG.
data Options {
  board: cli.File,
  out: cli.File?,  // save to this file, in place of printing
  report: Bool,  // write tables of text, in place of the picture
  suggest: Bool,  // suggest where to add the favorites that are hard to say
  detours: Size = picture.default_max_detours,  // draw at most this many detours
}

Options is cli.Cli { board as "BOARD", out as "-o --out" }

const bad_board: u8 = 1
const bad_command: u8 = 2
const not_written: u8 = 3

data Failure { exit_code: u8, message: Text }

// Rule 6: a file is only saved once the board has been read without a mistake, and found to be a
// different file. Nothing else changes a file.
claim before io.save_or_print(path, _) {
  board_file.parse returned _
    and io.read_text returned _
    and if path is some(out) {
      every io.read_text(source) returned _ { io.is_same_file(out, source) returned false }
    }
}

claim never uses files except [files.read, io.save_or_print]

fn run(options: Options) {
  survey = read_survey(options)
  suggestions = suggestions_if_asked(options, survey)
  output = if options.report {
    report.write(survey, suggestions)
  } else {
    picture.draw(survey, options.detours, suggestions)
  }

  write_output(options, output) catch io.Error(e) {
    fail Failure { exit_code: not_written, message: "the output wasn't written: {e}" }
  }
}

fn read_survey(options: Options) -> Survey {
  text = io.read_text(options.board.path()) catch e {
    fail Failure { exit_code: bad_command, message: "{e}" }
  }

  file = board_file.parse(text) catch mistake {
    fail Failure {
      exit_code: bad_board,
      message: "line {mistake.line}: {mistake.problem.message()}",
    }
  }

  Survey(file.board, file.preferences)
}

fn suggestions_if_asked(options: Options, survey: Survey) -> List<Suggestion>? {
  if not options.suggest { return none }
  grid = survey.preferences.grid else fail Failure {
    exit_code: bad_command,
    message: "--suggest needs the size of a page. Add a line such as \"grid: 5 by 6\" to the board",
  }

  suggest(survey, grid)
}

fn write_output(options: Options, output: Str) {
  if options.out is some(out) and io.is_same_file(out.path(), options.board.path()) {
    fail Failure { exit_code: bad_command, message: "--out would overwrite the board" }
  }

  io.save_or_print(options.out?.path(), add => add(output))
}

fn main() -> u8 {
  options = cli.read<Options>("effort-map") catch e { return cli.report(e) }
  run(options) catch failure {
    return io.report(failure.exit_code, "effort-map: {system.unquoted_line(failure.message)}")
  }

  0
}
