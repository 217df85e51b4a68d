// carcass-cost FILE
//
// Exits with 1 for a mistake in the sheet, with 2 for a wrong argument or a file that can't be
// read, and with 3 if the report couldn't be written.
import cli
import io
import system
import ./account
import ./report
import ./sections { Problem }
import ./sheet

// Spreads a carcass's purchase cost across its cuts by sales value, and accounts for its weight.
data Options {
  file: cli.FileOrDash,  // the cutting sheet, or - for standard input
}

Options is cli.Cli { file as "FILE" }

pub fn cost_carcass(input: [u8]) -> Text {
  // Whatever the file holds, there is a report or a message.
  claim never panics

  written = sheet.read(sections.decode(input))
  report.render(written, account.settle(written))
}

// Prints the message on standard error, with any control characters escaped, and returns the code.
fn report_error(exit_code: u8, message: Str) -> u8 {
  io.report(exit_code, "carcass-cost: {system.unquoted_line(message)}")
}

fn main() -> u8 {
  // Nothing is reported until the whole sheet has been found to be right.
  claim before io.with_stdout(_) { cost_carcass returned _ }
  claim never uses Stdout except [io.with_stdout, cli.read, cli.report]
  claim if cost_carcass failed _ { result == 1 }
  claim if result == 1 { cost_carcass failed _ or cli.report called }

  // An exit of 0 means that the whole report was printed, unless only --help was asked for.
  claim if result == 0 { cost_carcass returned _ or cli.report called }
  claim if result == 0 {
    every cost_carcass(_) returned text { io.printed() == text.bytes }
  }

  // Any other exit has a cause outside the sheet: the command line, the reading or the writing.
  claim result <= 3 or cli.read failed _
  claim if result == 2 {
    cli.read failed _ or io.reader_or_stdin failed _ or io.Reader.read_all failed _
  }

  claim if result == 3 { cli.read failed _ or io.with_stdout failed _ }

  // What is costed is all that was read.
  claim before cost_carcass(costed) { io.Reader.read_all returned costed }

  options = cli.read<Options>("carcass-cost") catch e { return cli.report(e) }
  input = io.reader_or_stdin(options.file.path()).read_all() catch e {
    return report_error(2, "{e}")
  }

  output = cost_carcass(input) catch problem {
    place = if problem.line is some(line) { "line {line}: " } else { "" }
    return report_error(1, "{place}{problem.message}")
  }

  io.with_stdout(print => print(output)) catch e {
    return report_error(3, "the report is incomplete: {e}")
  }

  0
}
