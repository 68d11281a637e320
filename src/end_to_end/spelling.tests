// How names are matched, checked against an `inks:` line, and printed.
import server/scenarios { run_command }
import ../main { expect_refusal, expect_sheet, with_tool }

test "an ink isn't washed out to load the same one, with a stray space in its name" with scenarios {
  name = each("navy  blue", "navy\u{a0}blue", "navy blue\u{200b}")
  with_tool(() => {
    run = run_command("", input: "stations: 1\nloaded: navy blue\n2027-01-11 | Tees | {name}")
    expect run.stdout.contains("1. Tees\n     Print with navy blue (1)\n\n0 ink changes\n")
  })
}

test "a slip in a name is refused if the file lists its inks" with scenarios {
  with_note = """
    stations: 2
    loaded: red, white
    2027-01-11 | Tees | white, red # rush
    2027-01-11 | Caps | nvay
    inks: white, red, navy
    """
  with_none = "inks: white, red\nstations: 1\nloaded: none\n2027-01-11 | Tees | red\n"
  expect_refusal(with_note, `line 3: "red # rush" isn't in the list of inks`)
  expect_refusal(with_none, `line 3: "none" isn't in the list of inks`)
}

test "the list can have more than 64 inks, and doesn't set their spellings" with scenarios {
  file = """
    inks: {List.filled_by(70, n => "PMS {100 + n}").join(", ")}, NAVY  BLUE, White
    stations: 3
    loaded: -, white
    2027-01-11 | Tees | navy blue, white, PMS 169
    """
  expected = """
    Run sheet: 1 job on 3 stations
    Start with white (2)

    Due Monday 2027-01-11
      1. Tees
         Station 1: load navy blue
         Station 3: load PMS 169
         Print with navy blue (1), white (2), PMS 169 (3)

    0 ink changes
    The order as listed takes 0. The search scored 0 orders.

    """
  expect_sheet("", file, expected)
}

test "a name can't send commands to the terminal" with scenarios {
  with_tool(() => {
    printed = run_command("", input: "stations: 1\n2027-01-11 | a\u{1b}b | c\u{1b}d").stdout
    expect printed.contains("a\u{fffd}b") and not printed.contains("\u{1b}")
    expect run_command("", input: "stations: 1\nstation 1: closed a\u{1b}b").stdout
      .contains("\nStation 1 is closed a\u{fffd}b\n")
    refused = run_command("", input: "\u{1b} | a | b")
    expect refused.exit_code == 1 and not refused.stderr.contains("\u{1b}")
  })
}

test "the sheet has an ink's first spelling, in a file whose lines end with CR" with scenarios {
  file = "stations: 2\rloaded: -, Navy blue\r# winter\r"
    + "2028-02-29 | Tees | navy  BLUE, red\r2027-12-31 | Caps | navy\u{a0}blue\r"
  expected = """
    Run sheet: 2 jobs on 2 stations
    Start with Navy blue (2)

    Due Friday 2027-12-31
      1. Caps
         Print with Navy blue (2)

    Due Tuesday 2028-02-29
      2. Tees
         Station 1: load red
         Print with red (1), Navy blue (2)

    0 ink changes
    The order as listed takes 0. The search scored 0 orders.

    """
  expect_sheet("-", file, expected)
}
