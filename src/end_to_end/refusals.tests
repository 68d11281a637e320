// The message for each mistake in a file.
import server/scenarios { CommandResult, run_command }
import ../main { expect_refusal, with_tool }

test "each mistake in a file is explained" with scenarios {
  many_inks = List.filled_by(65, n => "ink{n}").join(",")
  cases: List<(Text, Text)> = [
    ("tees", `1: expected "stations: COUNT", "loaded: INKS" or "DUE DAY | JOB | INKS"`),
    ("stations: 0", "1: the number of stations has to be a whole number, from 1 up"),
    ("loaded:\nloaded:", "2: an earlier line has already set this"),
    ("loaded: a, b\nstations: 1", "1: the press has only 1 station"),
    ("station 5: closed\nstations: 4", "1: the press has only 4 stations"),
    ("station one: closed", "1: a station's number has to be a whole number, from 1 up"),
    ("station 1: white", `1: expected "closed", or "only" and one ink`),
    ("stations: 2\nstation 1: only for\n2027-01-11 | Tees | red\n", "2: an ink's name is missing"),
    (
      "stations: 3\nstation 1: only red\nstation 2: only for red\n2027-01-11 | Tees | red\n",
      `3: "red" is listed twice`,
    ),
    (
      "stations: 4\n2027-01-11 | a | gold, red, navy\nstation 1: only white\nstation 2: closed",
      "2: the job needs 3 free stations, and the press has 2",
    ),
    ("2027-01-11 | | red", "1: the job has no name"),
    ("2027-01-11 | a |", "1: an ink's name is missing"),
    (
      "stations: 2\n2027-01-11 | Tees | red | rush\n2027-01-11 | Caps | navy | gold\n",
      `3: only "rush" can follow a job's inks`,
    ),
    ("stations: 2\n2027-01-11 | Tees | red |\n", `2: only "rush" can follow a job's inks`),
    ("stations: 2\ninks: red, navy, Red\n2027-01-11 | Tees | red\n", `2: "Red" is listed twice`),
    ("loaded: red, Red", `1: "Red" is listed twice`),
    ("loaded: {many_inks}", `1: "ink64" is one too many: a file can name 64 different inks`),
  ]

  for (file, message) in cases { expect_refusal(file, "line {message}") }
  with_tool(() => {
    scenarios.write_file("latin1", [0xe9])
    expect run_command("latin1")
      == CommandResult { exit_code: 1, stderr: "inkplan: line 1: the text isn't UTF-8\n" }
  })
}

test "a mistake that only the whole file shows is reported at its own line" with scenarios {
  job = "2027-01-11 | Tees | red"
  expect_refusal(
    "station 4: closed\nstation 99999999999999999999: closed\nstations: 4\n{job}\n",
    "line 2: the press has only 4 stations",
  )
  expect_refusal(
    "2027-01-12 | Caps | red\n\n{job}, navy, gold\nstations: 2\n",
    "line 3: the job needs 3 inks, and the press holds 2",
  )
  expect_refusal(
    "stations: 2\n{job}\nloaded: red, -, navy\n",
    "line 3: the press has only 2 stations",
  )
}
