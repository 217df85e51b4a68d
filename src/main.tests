// These tests run the real main on a simulated machine.
import server/scenarios { CommandResult, run_command, start_command, write_file }

const lamb_sheet: Str = embed "../examples/lamb.txt"
const lamb_report: Str = embed "../test/lamb.out"

fn with_tool(scene: fn()) {
  scenarios.run(main, autostart: false, files: [("lamb.txt", lamb_sheet)], scene)
}

fn refusal(exit_code: u8, message: Str) -> CommandResult {
  CommandResult { exit_code, stderr: "carcass-cost: {message}\n" }
}

test "the example is costed from a file or from standard input" with scenarios {
  with_tool(() => {
    expect run_command("lamb.txt") == CommandResult { stdout: lamb_report }
    expect run_command("-", input: lamb_sheet) == CommandResult { stdout: lamb_report }
  })
}

test "a mistake in the sheet gets a message and no report" with scenarios {
  with_tool(() => {
    expect run_command("-", input: lamb_sheet.replace("rack = 1.9", "rack = 19"))
      == refusal(1, "line 19: the pieces weigh 24.050 kg, but their source is only 7.100 kg")
    expect run_command("-", input: "{lamb_sheet}cut shoulder:\nneck = 1\n")
      == refusal(1, `line 39: "shoulder" was already used up on line 13`)
    expect run_command("-", input: "") == refusal(1, `there is no "purchase:" section`)

    write_file("latin1.txt", [0xc9, 'p'])
    expect run_command("latin1.txt") == refusal(1, "the file isn't UTF-8 text")
  })
}

test "a comment that ends with a CR doesn't swallow the next line" with scenarios {
  with_tool(() => {
    mixed = lamb_sheet.replace("rack = 1.9\n", "rack = 1.9 # frenched\r")
    expect run_command("-", input: mixed) == CommandResult { stdout: lamb_report }
    expect run_command("-", input: mixed.replace("chops = 2.6", "chops = 26"))
      == refusal(1, "line 19: the pieces weigh 30.350 kg, but their source is only 7.100 kg")
    expect run_command("-", input: lamb_sheet.replace("\n", "\r"))
      == CommandResult { stdout: lamb_report }
  })
}

test "a sheet can be joined to a price list that starts with a byte order mark" with scenarios {
  with_tool(() => {
    expect run_command("-", input: lamb_sheet.replace("prices:", "\u{feff}prices:"))
      == CommandResult { stdout: lamb_report }
  })
}

test "a name pasted with a zero-width space is the same name" with scenarios {
  with_tool(() => {
    expect run_command("-", input: "{lamb_sheet}rack\u{200b} = 42.00\n")
      == refusal(1, `line 39: "rack" is already listed on line 31`)
    expect run_command("-", input: lamb_sheet.replace("rack = 38", "rack\u{200b} = 38"))
      == CommandResult { stdout: lamb_report }
  })
}

test "a name in a message can't send control characters to the terminal" with scenarios {
  with_tool(() => {
    expect run_command("-", input: "{lamb_sheet}cut \u{1b}[2J\u{202e}:\n")
      == refusal(1, `line 39: there is no piece called "\x1b[2J\xe2\x80\xae" above this line`)
  })
}

test "a long message is printed whole" with scenarios {
  with_tool(() => {
    name = "{"boned and rolled ".repeat(20)}neck"
    expect run_command("-", input: "{lamb_sheet}cut {name}:\n")
      == refusal(1, "line 39: there is no piece called \"{name}\" above this line")
  })
}

test "the command line" with scenarios {
  with_tool(() => {
    expect run_command("x") == refusal(2, `"x": no such file or folder`)
    expect run_command("").exit_code == 2
    expect run_command("--help").stdout.contains("usage")
  })
}

test "a reader that goes away ends the tool with 141" with scenarios {
  with_tool(() => {
    process = start_command("lamb.txt")
    process.close_output()
    expect process.wait_for_exit(1m) == 141
  })
}

// The marks are a byte order mark, a zero-width space, a word joiner and the three direction marks.
test "an invisible mark changes nothing, wherever it is" {
  mark = each("\u{feff}", "\u{200b}", "\u{2060}", "\u{200e}", "\u{200f}", "\u{61c}")
  for at in 0..=lamb_sheet.size {
    expect cost_carcass("{lamb_sheet[..at]}{mark}{lamb_sheet[at..]}") == lamb_report
  }
}

// Changes one byte of the example, or cuts it off there.
test "a damaged sheet is costed or refused, and never crashes" (position: u16, new_byte: u8?) {
  var input = copy lamb_sheet.bytes
  index = Int(position) % input.size
  if new_byte is some(byte) { input[index] = byte } else { input.truncate(index) }
  output = cost_carcass(input) catch problem {
    expect not problem.message.is_empty()
    return
  }

  expect output.starts_with("Bought ")
}
