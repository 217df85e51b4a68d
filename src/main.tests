// Tests the command itself: its arguments, its output and its exit codes. The tests in cases/ give
// it whole sheets, with a file for each subject. Both run the real main on a simulated machine.
import server/scenarios { CommandResult, run_command, start_command, write_file }

pub const lamb_sheet: Str = embed "../examples/lamb.txt"
pub const lamb_report: Str = embed "../test/lamb.out"
const pig_sheet: Str = embed "../examples/pig.txt"
const pig_report: Str = embed "../test/pig.out"

pub fn with_tool(files: [(Str, [u8])] = [], scene: fn()) {
  scenarios.run(main, autostart: false, files: files, scene)
}

pub fn refusal(exit_code: u8, message: Str) -> CommandResult {
  CommandResult { exit_code, stderr: "carcass-cost: {message}\n" }
}

// Gives the tool this sheet on standard input, and expects it to print just this report.
pub fn expect_report(input: [u8], stdout: Str) {
  with_tool(() => { expect run_command("-", input) == CommandResult { stdout } })
}

// Gives the tool this sheet on standard input, and expects just this message and an exit code of 1.
pub fn expect_mistake(input: [u8], message: Str) {
  with_tool(() => { expect run_command("-", input) == refusal(1, message) })
}

test "the example is costed from a file or from standard input" with scenarios {
  with_tool([("lamb.txt", lamb_sheet)], () => {
    expect run_command("lamb.txt") == CommandResult { stdout: lamb_report }
    expect run_command("-", input: lamb_sheet) == CommandResult { stdout: lamb_report }
  })
}

test "half a pig is made into bacon and sausages" with scenarios {
  with_tool(() => {
    write_file("pig.txt", pig_sheet)
    expect run_command("pig.txt") == CommandResult { stdout: pig_report }
  })
}

test "the command line" with scenarios {
  with_tool(() => {
    expect run_command("x") == refusal(2, `"x": no such file or folder`)
    expect run_command("lamb.txt") == refusal(2, `"lamb.txt": no such file or folder`)
    expect run_command("").exit_code == 2
    expect run_command("--help").stdout.contains("usage")
  })
}

test "a reader that goes away ends the tool with 141" with scenarios {
  with_tool([("lamb.txt", lamb_sheet)], () => {
    process = start_command("lamb.txt")
    process.close_output()
    expect process.wait_for_exit(1m) == 141
  })
}

test "a mistake in the sheet gets a message and no report" with scenarios {
  expect_mistake(
    lamb_sheet.replace("rack = 1.9", "rack = 19"),
    "line 19: the pieces weigh 24.050 kg, but their source is only 7.100 kg",
  )
  expect_mistake(
    "{lamb_sheet}cut shoulder:\nneck = 1\n",
    `line 39: "shoulder" was already used up on line 13`,
  )
  expect_mistake("", `there is no "purchase:" section`)
}

test "a name in a message can't send control characters to the terminal" with scenarios {
  expect_mistake(
    "{lamb_sheet}cut \u{1b}[2J\u{202e}:\n",
    `line 39: there is no piece called "\x1b[2J\xe2\x80\xae" above this line`,
  )
}

test "a long message is printed whole" with scenarios {
  name = "{"boned and rolled ".repeat(20)}neck"
  expect_mistake(
    "{lamb_sheet}cut {name}:\n",
    "line 39: there is no piece called \"{name}\" above this line",
  )
}

// Changes one byte of an example, or cuts it off there.
test "a damaged sheet is costed or refused, and never crashes" (position: u16, new_byte: u8?) {
  var input = copy each(lamb_sheet, pig_sheet).bytes
  index = Int(position) % input.size
  if new_byte is some(byte) { input[index] = byte } else { input.truncate(index) }
  output = cost_carcass(input) catch problem {
    expect not problem.message.is_empty()
    return
  }

  expect output.starts_with("Bought ")
}
