// Files that are joined together, with or without a line break between them.
import server/scenarios
import ../main { expect_refusal, expect_sheet }

test "two files from Windows can be joined" with scenarios {
  press = "\u{feff}stations: 1\r\nloaded: white\r\n"
  jobs = "\u{feff}# Monday\r\n\u{feff}2027-01-11 | Tees | red\r\n"
  expected = """
    Run sheet: 1 job on 1 station
    Start with white (1)

    Due Monday 2027-01-11
      1. Tees
         Station 1: wash out white, load red
         Print with red (1)

    1 ink change
    The order as listed takes 1. The search scored 0 orders.

    """
  expect_sheet("", press + jobs, expected)
}

test "a job that's joined onto a comment or a note is refused" with scenarios {
  onto_comment = "stations: 2\n# end of press2027-01-11 | Tees | red\n2027-01-11 | Caps | navy\n"
  onto_note = """
    stations: 3
    loaded: red
    station 2: closed for the dryer\u{feff}2027-01-11|Tees|red
    2027-01-11 | Caps | navy
    """
  expect_refusal(onto_comment, "line 2: a job has to start on a new line")
  expect_refusal(onto_note, "line 3: a job has to start on a new line")
}

test "a second reservation in a note is refused" with scenarios {
  file = """
    stations: 3
    station 1: closed for dryer, {each("station 2", "Station 2 ")}: closed for cooling
    2027-01-11 | Tees | red
    """
  expect_refusal(file, "line 2: each reservation needs its own line")
}

test "a comment or a note can still speak of days, jobs and stations" with scenarios {
  file = """
    stations: 3
    station 2: closed to cool after station 1
    station 3: closed until 2027-01-15 | ask first
    # 2027-01-11 | Old | gold
    #2027-01-11 | Older | gold
    # done: 2027-01-08 | Oldest | gold
    # jobs-2027-01-11.txt
    # station 1: closed
    2027-01-11 | Tees | red
    """
  expected = """
    Run sheet: 1 job on 3 stations
    Station 2 is closed to cool after station 1
    Station 3 is closed until 2027-01-15 | ask first
    Start with an empty press

    Due Monday 2027-01-11
      1. Tees
         Station 1: load red
         Print with red (1)

    0 ink changes
    The order as listed takes 0. The search scored 0 orders.

    """
  expect_sheet("", file, expected)
}
