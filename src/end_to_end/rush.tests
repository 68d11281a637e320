// Rush jobs.
import server/scenarios { run_command }
import ../main { expect_sheet, with_tool }

test "the sheet marks just the jobs that the file does" with scenarios {
  file = "stations: 1\n2027-01-11 | Caps | red | rush\n2027-01-11 | Caps | red"
  with_tool(() => {
    expect run_command("", input: file).stdout.lines().filter(line => line.contains("Caps"))
      == ["  1. RUSH: Caps", "  2. Caps"]
  })
}

test "a rush job runs first, even if that costs changes" with scenarios {
  file = """
    stations: 2
    loaded: white, red
    2027-01-11 | Tees | red, white
    2027-01-11 | Team caps | navy, white | rush
    2027-01-12 | Totes | red, white
    """
  expected = """
    Run sheet: 3 jobs on 2 stations
    Start with white (1), red (2)

    Due Monday 2027-01-11
      1. RUSH: Team caps
         Station 2: wash out red, load navy
         Print with white (1), navy (2)
      2. Tees
         Station 2: wash out navy, load red
         Print with white (1), red (2)

    Due Tuesday 2027-01-12
      3. Totes
         Print with white (1), red (2)

    2 ink changes
    The order as listed takes 2. The search scored 0 orders.

    """
  expect_sheet("--orders 1000", file, expected)
}

test "rush jobs move up as they're listed if the search is turned off" with scenarios {
  file = """
    stations: 1
    loaded: red
    2027-01-11 | Tees | navy
    2027-01-11 | Caps | navy|RUSH
    2027-01-11 | Totes | gold
    2027-01-11 | Bibs | red |   Rush  
    """
  expected = """
    Run sheet: 4 jobs on 1 station
    Start with red (1)

    Due Monday 2027-01-11
      1. RUSH: Caps
         Station 1: wash out red, load navy
         Print with navy (1)
      2. RUSH: Bibs
         Station 1: wash out navy, load red
         Print with red (1)
      3. Tees
         Station 1: wash out red, load navy
         Print with navy (1)
      4. Totes
         Station 1: wash out navy, load gold
         Print with gold (1)

    4 ink changes
    The order as listed takes 4. The search scored 0 orders.

    """
  expect_sheet("--orders 0", file, expected)
}

test "the search reorders both the rush jobs and the ordinary ones" with scenarios {
  file = """
    stations: 1
    loaded: red
    2027-01-11 | Totes | gold
    2027-01-11 | Caps | navy | rush
    2027-01-11 | Tees | navy
    2027-01-11 | Bibs | red | rush
    """
  expected = """
    Run sheet: 4 jobs on 1 station
    Start with red (1)

    Due Monday 2027-01-11
      1. RUSH: Bibs
         Print with red (1)
      2. RUSH: Caps
         Station 1: wash out red, load navy
         Print with navy (1)
      3. Tees
         Print with navy (1)
      4. Totes
         Station 1: wash out navy, load gold
         Print with gold (1)

    2 ink changes
    The order as listed takes 4. The search scored 1,000 orders.

    """
  expect_sheet("--orders 1000", file, expected)
}

test "a rush job takes only its rush repeats along" with scenarios {
  file = """
    stations: 1
    loaded: red
    2027-01-11 | Tees | red
    2027-01-11 | Caps | navy | rush
    2027-01-11 | Bibs | red | rush
    2027-01-11 | More caps | navy | rush
    2027-01-11 | Hats | navy
    2027-01-11 | More tees | red
    """
  expected = """
    Run sheet: 6 jobs on 1 station
    Start with red (1)

    Due Monday 2027-01-11
      1. RUSH: Bibs
         Print with red (1)
      2. RUSH: Caps
         Station 1: wash out red, load navy
         Print with navy (1)
      3. RUSH: More caps
         Print with navy (1)
      4. Hats
         Print with navy (1)
      5. Tees
         Station 1: wash out navy, load red
         Print with red (1)
      6. More tees
         Print with red (1)

    2 ink changes
    The order as listed takes 6. The search scored 1,000 orders.

    """
  expect_sheet("--orders 1000", file, expected)
}

test "a rush job runs after the set-up, with the reservations kept" with scenarios {
  file = """
    stations: 3
    loaded: -, gold, red
    station 1: only white
    station 2: closed for the flash dryer
    2027-01-12 | Totes | red
    2027-01-11 | Tees | white
    2027-01-11 | Caps | navy, white | rush
    """
  expected = """
    Run sheet: 3 jobs on 3 stations
    Station 1 is only for white
    Station 2 is closed for the flash dryer
    Start with gold (2), red (3)

    Set up
      Station 1: load white
      Station 2: wash out gold

    Due Monday 2027-01-11
      1. RUSH: Caps
         Station 3: wash out red, load navy
         Print with white (1), navy (3)
      2. Tees
         Print with white (1)

    Due Tuesday 2027-01-12
      3. Totes
         Station 3: wash out navy, load red
         Print with red (3)

    3 ink changes
    The order as listed takes 3. The search scored 0 orders.

    """
  expect_sheet("--orders 1000", file, expected)
}

test "a job or an ink that's named rush stays in its place" with scenarios {
  file = """
    stations: 2
    loaded: red, rush
    2027-01-11 | Tees | red
    2027-01-11 | rush | red, rush
    2027-01-11 | Mats | rush
    2027-01-11 | Baskets | rush | rush
    """
  expected = """
    Run sheet: 4 jobs on 2 stations
    Start with red (1), rush (2)

    Due Monday 2027-01-11
      1. RUSH: Baskets
         Print with rush (2)
      2. Tees
         Print with red (1)
      3. rush
         Print with red (1), rush (2)
      4. Mats
         Print with rush (2)

    0 ink changes
    The order as listed takes 0. The search scored 0 orders.

    """
  expect_sheet("--orders 1000", file, expected)
}

test "a rush job doesn't pass a job that's due sooner" with scenarios {
  file = """
    stations: 1
    loaded: navy
    2027-01-12 | Totes | red
    2027-01-12 | Caps | navy | rush
    2027-01-11 | Tees | red
    """
  expected = """
    Run sheet: 3 jobs on 1 station
    Start with navy (1)

    Due Monday 2027-01-11
      1. Tees
         Station 1: wash out navy, load red
         Print with red (1)

    Due Tuesday 2027-01-12
      2. RUSH: Caps
         Station 1: wash out red, load navy
         Print with navy (1)
      3. Totes
         Station 1: wash out navy, load red
         Print with red (1)

    3 ink changes
    The order as listed takes 3. The search scored 0 orders.

    """
  expect_sheet("", file, expected)
}

test "a name that begins with RUSH: looks marked, but runs as an ordinary job" with scenarios {
  file = """
    stations: 1
    loaded: navy
    2027-01-12 | RUSH: Totes | red
    2027-01-12 | Caps | navy | rush
    2027-01-11 | Tees | red
    """
  expected = """
    Run sheet: 3 jobs on 1 station
    Start with navy (1)

    Due Monday 2027-01-11
      1. Tees
         Station 1: wash out navy, load red
         Print with red (1)

    Due Tuesday 2027-01-12
      2. RUSH: Caps
         Station 1: wash out red, load navy
         Print with navy (1)
      3. RUSH: Totes
         Station 1: wash out navy, load red
         Print with red (1)

    3 ink changes
    The order as listed takes 3. The search scored 0 orders.

    """
  expect_sheet("", file, expected)
}
