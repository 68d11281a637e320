// Reserved stations, and the set-up.
import server/scenarios { run_command }
import ../main { expect_refusal, expect_sheet, with_tool }
import ../model { SmallShop }

test "jobs share the free stations, and leave the reserved ones alone" with scenarios {
  file = """
    stations: 5
    station 5: only black
    station 1: only white
    station 2: closed for the flash dryer
    loaded: white, -, red, navy, black
    2027-01-11 | Tees | white, red, black
    2027-01-11 | Totes | gold, red
    2027-01-12 | Caps | navy, gold
    2027-01-12 | Hoodies | red, navy
    """
  expected = """
    Run sheet: 4 jobs on 5 stations
    Station 1 is only for white
    Station 2 is closed for the flash dryer
    Station 5 is only for black
    Start with white (1), red (3), navy (4), black (5)

    Due Monday 2027-01-11
      1. Tees
         Print with white (1), red (3), black (5)
      2. Totes
         Station 4: wash out navy, load gold
         Print with red (3), gold (4)

    Due Tuesday 2027-01-12
      3. Caps
         Station 3: wash out red, load navy
         Print with navy (3), gold (4)
      4. Hoodies
         Station 4: wash out gold, load red
         Print with navy (3), red (4)

    3 ink changes
    The order as listed takes 3. The search scored 0 orders.

    """
  expect_sheet("--orders 0", file, expected)
}

test "the set-up mends each wrong station, and loads no free one" with scenarios {
  file = """
    Station 1: ONLY White
    stations: 6
    loaded: red, navy, gold, white
    2027-01-11 | Tees | white, red, gold
    2027-01-11 | Caps | navy
    station 6: only black
    STATION 2: Closed
    """
  expected = """
    Run sheet: 2 jobs on 6 stations
    Station 1 is only for White
    Station 2 is closed
    Station 6 is only for black
    Start with red (1), navy (2), gold (3), White (4)

    Set up
      Station 1: wash out red, load White
      Station 2: wash out navy
      Station 4: wash out White
      Station 6: load black

    Due Monday 2027-01-11
      1. Tees
         Station 4: load red
         Print with White (1), gold (3), red (4)
      2. Caps
         Station 5: load navy
         Print with navy (5)

    3 ink changes
    The order as listed takes 3. The search scored 0 orders.

    """
  expect_sheet("", file, expected)
}

test "the search goes by the reservations, and the counts include the set-up" with scenarios {
  file = """
    stations: 3
    loaded: gold, -, red
    station 1: only white
    station 2: closed
    2027-01-11 | Caps | white, navy
    2027-01-11 | Tees | red
    2027-01-11 | Bags | navy, white
    2027-01-12 | Flags | gold
    2027-01-12 | Socks | navy
    """
  expected = """
    Run sheet: 5 jobs on 3 stations
    Station 1 is only for white
    Station 2 is closed
    Start with gold (1), red (3)

    Set up
      Station 1: wash out gold, load white

    Due Monday 2027-01-11
      1. Tees
         Print with red (3)
      2. Caps
         Station 3: wash out red, load navy
         Print with white (1), navy (3)
      3. Bags
         Print with white (1), navy (3)

    Due Tuesday 2027-01-12
      4. Socks
         Print with navy (3)
      5. Flags
         Station 3: wash out navy, load gold
         Print with gold (3)

    3 ink changes
    The order as listed takes 6. The search scored 1,000 orders.

    """
  expect_sheet("--orders 1000", file, expected)
}

test "a station can be reserved in the sheet's own words" with scenarios {
  file = """
    stations: 3
    inks: red, forest green, navy
    loaded: navy, -, red
    station 1: only FOR red
    station 2: only forest green
    2027-01-11 | Tees | red, navy
    """
  expected = """
    Run sheet: 1 job on 3 stations
    Station 1 is only for red
    Station 2 is only for forest green
    Start with navy (1), red (3)

    Set up
      Station 1: wash out navy, load red
      Station 2: load forest green
      Station 3: wash out red

    Due Monday 2027-01-11
      1. Tees
         Station 3: load navy
         Print with red (1), navy (3)

    2 ink changes
    The order as listed takes 2. The search scored 0 orders.

    """
  expect_sheet("", file, expected)
}

test "a sheet's reservations can be copied into the file, and give the same sheet" (shop: SmallShop)
    with scenarios {
  with_tool(() => {
    run = run_command("--orders 20", input: shop.file())
    var copied = ""
    for line in shop.file().lines() {
      (setting, _) = line.cut(':')
      start = "{setting.replace("station ", "Station ")} is "
      words = run.stdout.lines().filter_map(printed => printed.strip_prefix(start)).first()
      copied.add(if words is some(wish) { "{setting}: {wish}\n" } else { "{line}\n" })
    }

    expect run_command("--orders 20", input: copied) == run
  })
}

test "a press may have no free station" with scenarios {
  file = """
    stations: 2
    loaded: black, white
    station 1: only white
    station 2: only black
    2027-01-11 | Tees | white, black
    2027-01-11 | Caps | black
    """
  expected = """
    Run sheet: 2 jobs on 2 stations
    Station 1 is only for white
    Station 2 is only for black
    Start with black (1), white (2)

    Set up
      Station 1: wash out black, load white
      Station 2: wash out white, load black

    Due Monday 2027-01-11
      1. Tees
         Print with white (1), black (2)
      2. Caps
         Print with black (2)

    2 ink changes
    The order as listed takes 2. The search scored 0 orders.

    """
  expect_sheet("", file, expected)
}

test "with no jobs there's no set-up" with scenarios {
  file = """
    stations: 2
    loaded: red, navy
    station 1: only white
    station 2: closed for repair
    """
  expected = """
    Run sheet: 0 jobs on 2 stations
    Station 1 is only for white
    Station 2 is closed for repair
    Start with red (1), navy (2)

    0 ink changes
    The order as listed takes 0. The search scored 0 orders.

    """
  expect_sheet("", file, expected)
}

test "the last station of the largest press can be reserved" with scenarios {
  last = Int.max_value()
  file = "stations: {last}\nstation {last}: only black\n2027-01-11 | Tees | black, red"
  with_tool(() => {
    expect run_command("", input: file).stdout.contains("Print with red (1), black ({last})\n")
  })
}

test "all that follows `only` is one ink's name, which an `inks:` line catches" with scenarios {
  file = """
    stations: 3
    station 1: {each("only", "only for")} red; station 2: closed
    2027-01-11 | Tees | red
    """
  with_tool(() => {
    expect run_command("", input: file).stdout.contains("Print with red (2)\n")
  })

  expect_refusal("{file}\ninks: red", `line 2: "red; station 2: closed" isn't in the list of inks`)
}
