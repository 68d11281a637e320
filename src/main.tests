// These tests run the real main on a simulated machine. This file has the helpers, and the tests of
// input, output and exit codes. end_to_end/ has a file for each other subject.
import server/scenarios { CommandResult, run_command, start_command }

const week = """
  stations: 3
  loaded: white, -, black
  2027-01-12 | Band hoodies | white, gold
  2027-01-11 | Bike club tees | white, red, navy
  """

const week_sheet = """
  Run sheet: 2 jobs on 3 stations
  Start with white (1), black (3)

  Due Monday 2027-01-11
    1. Bike club tees
       Station 2: load navy
       Station 3: wash out black, load red
       Print with white (1), navy (2), red (3)

  Due Tuesday 2027-01-12
    2. Band hoodies
       Station 3: wash out red, load gold
       Print with white (1), gold (3)

  2 ink changes
  The order as listed takes 2. The search scored 0 orders.

  """

pub fn with_tool(scene: fn()) {
  scenarios.run(main, autostart: false, files: [("week", week)], scene)
}

pub fn expect_sheet(options: Str, file: Str, sheet: Str) {
  with_tool(() => {
    expect run_command(options, input: file) == CommandResult { stdout: sheet }
  })
}

pub fn expect_refusal(file: Str, message: Str) {
  with_tool(() => {
    expect run_command("", input: file)
      == CommandResult { exit_code: 1, stderr: "inkplan: {message}\n" }
  })
}

// The sheet's count of changes, and the number of orders that were scored.
pub fn figures(sheet: Str) -> (Text, Text) {
  [changes, comparison] = sheet.lines().last_items(2) else panic("the sheet is cut short")
  (changes, comparison.cut_text("scored ").1 else panic("the last line is wrong"))
}

test "prints the sheet for a file, or for standard input" with scenarios {
  with_tool(() => {
    expect run_command("week") == CommandResult { stdout: week_sheet }
    expect run_command("", input: week) == CommandResult { stdout: week_sheet }
    expect run_command("-", input: week) == CommandResult { stdout: week_sheet }
  })
}

test "a file with no jobs gets an empty sheet" with scenarios {
  with_tool(() => {
    expect run_command("", input: "stations: 1").stdout
      == "Run sheet: 0 jobs on 1 station\nStart with an empty press\n\n0 ink changes\n"
        + "The order as listed takes 0. The search scored 0 orders.\n"
  })
}

test "each kind of failure has its message and exit code" with scenarios {
  with_tool(() => {
    expect run_command("", input: "stations: 1\n2027-01-11 | a | red, blue") == CommandResult {
      exit_code: 1,
      stderr: "inkplan: line 2: the job needs 2 inks, and the press holds 1\n",
    }

    expect run_command("", input: "").stderr
      == "inkplan: a line such as \"stations: 6\" has to say how many inks the press holds\n"
    expect run_command("x")
      == CommandResult { exit_code: 2, stderr: "inkplan: \"x\": no such file or folder\n" }
    expect run_command("--help").stdout.contains("stations: 4")
    expect run_command("--help").stdout.contains("gold | rush\n")
  })
}

test "a reader that goes away ends the tool with 141" with scenarios {
  with_tool(() => {
    process = start_command("week")
    process.close_output()
    expect process.wait_for_exit(1m) == 141
  })
}
