// These tests run the real main on a simulated machine.
import server/scenarios { CommandResult, run_command, start_command }
import ./model { SmallShop }
import ./replay

const week = """
  stations: 3
  loaded: white, -, black
  2027-01-12 | Band hoodies | white, gold
  2027-01-11 | Bike club tees | white, red, navy
  """

const week_sheet = """
  Run sheet: 2 jobs on 3 stations
  Start with white (1), black (3)

  Due Monday 2027-01-11
    1. Bike club tees
       Station 2: load navy
       Station 3: wash out black, load red
       Print with white (1), navy (2), red (3)

  Due Tuesday 2027-01-12
    2. Band hoodies
       Station 3: wash out red, load gold
       Print with white (1), gold (3)

  2 ink changes
  The order as listed takes 2. The search scored 0 orders.

  """

fn with_tool(scene: fn()) {
  scenarios.run(main, autostart: false, files: [("week", week)], scene)
}

fn expect_sheet(options: Str, file: Str, sheet: Str) {
  with_tool(() => {
    expect run_command(options, input: file) == CommandResult { stdout: sheet }
  })
}

fn expect_refusal(file: Str, message: Str) {
  with_tool(() => {
    expect run_command("", input: file)
      == CommandResult { exit_code: 1, stderr: "inkplan: {message}\n" }
  })
}

test "prints the sheet for a file, or for standard input" with scenarios {
  with_tool(() => {
    expect run_command("week") == CommandResult { stdout: week_sheet }
    expect run_command("", input: week) == CommandResult { stdout: week_sheet }
    expect run_command("-", input: week) == CommandResult { stdout: week_sheet }
  })
}

test "jobs that share an ink are put together, unless the search is turned off" with scenarios {
  day = "stations: 1\n2027-01-11 | a | red\n2027-01-11 | b | blue\n2027-01-11 | c | red"
  with_tool(() => {
    expect run_command("--orders 100 --seed 5", input: day).stdout
      .ends_with("\n1 ink change\nThe order as listed takes 2. The search scored 100 orders.\n")
    expect run_command("--orders 0", input: day).stdout.contains("\n2 ink changes\n")
    expect run_command("--orders -1", input: day).exit_code == 2
  })
}

test "a job's repeats run straight after it, however short the search" with scenarios {
  file = """
    stations: 2
    loaded: white, red
    2027-01-11 | Tees | white, red
    2027-01-11 | Caps | white, navy
    2027-01-12 | Flags | navy, white
    2027-01-13 | Socks | red, white
    2027-01-11 | Bags | RED, White
    2027-01-11 | Vests | navy, white
    2027-01-11 | Aprons | white, red
    """
  expected = """
    Run sheet: 7 jobs on 2 stations
    Start with white (1), red (2)

    Due Monday 2027-01-11
      1. Tees
         Print with white (1), red (2)
      2. Bags
         Print with white (1), red (2)
      3. Aprons
         Print with white (1), red (2)
      4. Caps
         Station 2: wash out red, load navy
         Print with white (1), navy (2)
      5. Vests
         Print with white (1), navy (2)

    Due Tuesday 2027-01-12
      6. Flags
         Print with white (1), navy (2)

    Due Wednesday 2027-01-13
      7. Socks
         Station 2: wash out navy, load red
         Print with white (1), red (2)

    2 ink changes
    The order as listed takes 6. The search scored 1 order.

    """
  expect_sheet("--orders 1", file, expected)
}

test "repeats stay apart if the search is turned off" with scenarios {
  file = """
    stations: 1
    loaded: red
    2027-01-11 | Tees | red
    2027-01-11 | Caps | navy
    2027-01-11 | Bags | red
    """
  expected = """
    Run sheet: 3 jobs on 1 station
    Start with red (1)

    Due Monday 2027-01-11
      1. Tees
         Print with red (1)
      2. Caps
         Station 1: wash out red, load navy
         Print with navy (1)
      3. Bags
         Station 1: wash out navy, load red
         Print with red (1)

    2 ink changes
    The order as listed takes 2. The search scored 0 orders.

    """
  expect_sheet("--orders 0", file, expected)
}

test "repeats stay apart if it saves nothing to move them" with scenarios {
  file = """
    stations: 2
    loaded: red, white
    2027-01-11 | Tees | red
    2027-01-11 | Caps | white
    2027-01-11 | Bags | red
    2027-01-12 | Flags | red, navy
    """
  expected = """
    Run sheet: 4 jobs on 2 stations
    Start with red (1), white (2)

    Due Monday 2027-01-11
      1. Tees
         Print with red (1)
      2. Caps
         Print with white (2)
      3. Bags
         Print with red (1)

    Due Tuesday 2027-01-12
      4. Flags
         Station 2: wash out white, load navy
         Print with red (1), navy (2)

    1 ink change
    The order as listed takes 1. The search scored 1,000 orders.

    """
  expect_sheet("--orders 1000", file, expected)
}

test "a standing order is on the sheet for each of its days" with scenarios {
  file = """
    stations: 2
    loaded: red, white
    2027-01-11 | Caps | navy, white
    2027-01-11 | Tees | red, white
    2027-01-12 | Bags | black
    2027-01-13 | Bags | black
    2027-01-13 | Bags | black | rush
    2027-01-14 | Bags | black
    2027-01-15 | Hats | navy
    """
  expected = """
    Run sheet: 7 jobs on 2 stations
    Start with red (1), white (2)

    Due Monday 2027-01-11
      1. Tees
         Print with red (1), white (2)
      2. Caps
         Station 1: wash out red, load navy
         Print with navy (1), white (2)

    Due Tuesday 2027-01-12
      3. Bags
         Station 2: wash out white, load black
         Print with black (2)

    Due Wednesday 2027-01-13
      4. RUSH: Bags
         Print with black (2)
      5. Bags
         Print with black (2)

    Due Thursday 2027-01-14
      6. Bags
         Print with black (2)

    Due Friday 2027-01-15
      7. Hats
         Print with navy (1)

    2 ink changes
    The order as listed takes 4. The search scored 1,000 orders.

    """
  expect_sheet("--orders 1000", file, expected)
}

test "jobs share the free stations, and leave the reserved ones alone" with scenarios {
  file = """
    stations: 5
    station 5: only black
    station 1: only white
    station 2: closed for the flash dryer
    loaded: white, -, red, navy, black
    2027-01-11 | Tees | white, red, black
    2027-01-11 | Totes | gold, red
    2027-01-12 | Caps | navy, gold
    2027-01-12 | Hoodies | red, navy
    """
  expected = """
    Run sheet: 4 jobs on 5 stations
    Station 1 is only for white
    Station 2 is closed for the flash dryer
    Station 5 is only for black
    Start with white (1), red (3), navy (4), black (5)

    Due Monday 2027-01-11
      1. Tees
         Print with white (1), red (3), black (5)
      2. Totes
         Station 4: wash out navy, load gold
         Print with red (3), gold (4)

    Due Tuesday 2027-01-12
      3. Caps
         Station 3: wash out red, load navy
         Print with navy (3), gold (4)
      4. Hoodies
         Station 4: wash out gold, load red
         Print with navy (3), red (4)

    3 ink changes
    The order as listed takes 3. The search scored 0 orders.

    """
  expect_sheet("--orders 0", file, expected)
}

test "the set-up mends each wrong station, and loads no free one" with scenarios {
  file = """
    Station 1: ONLY White
    stations: 6
    loaded: red, navy, gold, white
    2027-01-11 | Tees | white, red, gold
    2027-01-11 | Caps | navy
    station 6: only black
    STATION 2: Closed
    """
  expected = """
    Run sheet: 2 jobs on 6 stations
    Station 1 is only for White
    Station 2 is closed
    Station 6 is only for black
    Start with red (1), navy (2), gold (3), White (4)

    Set up
      Station 1: wash out red, load White
      Station 2: wash out navy
      Station 4: wash out White
      Station 6: load black

    Due Monday 2027-01-11
      1. Tees
         Station 4: load red
         Print with White (1), gold (3), red (4)
      2. Caps
         Station 5: load navy
         Print with navy (5)

    3 ink changes
    The order as listed takes 3. The search scored 0 orders.

    """
  expect_sheet("", file, expected)
}

test "the search goes by the reservations, and the counts include the set-up" with scenarios {
  file = """
    stations: 3
    loaded: gold, -, red
    station 1: only white
    station 2: closed
    2027-01-11 | Caps | white, navy
    2027-01-11 | Tees | red
    2027-01-11 | Bags | navy, white
    2027-01-12 | Flags | gold
    2027-01-12 | Socks | navy
    """
  expected = """
    Run sheet: 5 jobs on 3 stations
    Station 1 is only for white
    Station 2 is closed
    Start with gold (1), red (3)

    Set up
      Station 1: wash out gold, load white

    Due Monday 2027-01-11
      1. Tees
         Print with red (3)
      2. Caps
         Station 3: wash out red, load navy
         Print with white (1), navy (3)
      3. Bags
         Print with white (1), navy (3)

    Due Tuesday 2027-01-12
      4. Socks
         Print with navy (3)
      5. Flags
         Station 3: wash out navy, load gold
         Print with gold (3)

    3 ink changes
    The order as listed takes 6. The search scored 1,000 orders.

    """
  expect_sheet("--orders 1000", file, expected)
}

test "a station can be reserved in the sheet's own words" with scenarios {
  file = """
    stations: 3
    inks: red, forest green, navy
    loaded: navy, -, red
    station 1: only FOR red
    station 2: only forest green
    2027-01-11 | Tees | red, navy
    """
  expected = """
    Run sheet: 1 job on 3 stations
    Station 1 is only for red
    Station 2 is only for forest green
    Start with navy (1), red (3)

    Set up
      Station 1: wash out navy, load red
      Station 2: load forest green
      Station 3: wash out red

    Due Monday 2027-01-11
      1. Tees
         Station 3: load navy
         Print with red (1), navy (3)

    2 ink changes
    The order as listed takes 2. The search scored 0 orders.

    """
  expect_sheet("", file, expected)
}

test "a sheet's reservations can be copied into the file, and give the same sheet" (shop: SmallShop)
    with scenarios {
  with_tool(() => {
    run = run_command("--orders 20", input: shop.file())
    var copied = ""
    for line in shop.file().lines() {
      (setting, _) = line.cut(':')
      start = "{setting.replace("station ", "Station ")} is "
      words = run.stdout.lines().filter_map(printed => printed.strip_prefix(start)).first()
      copied.add(if words is some(wish) { "{setting}: {wish}\n" } else { "{line}\n" })
    }

    expect run_command("--orders 20", input: copied) == run
  })
}

test "a press may have no free station" with scenarios {
  file = """
    stations: 2
    loaded: black, white
    station 1: only white
    station 2: only black
    2027-01-11 | Tees | white, black
    2027-01-11 | Caps | black
    """
  expected = """
    Run sheet: 2 jobs on 2 stations
    Station 1 is only for white
    Station 2 is only for black
    Start with black (1), white (2)

    Set up
      Station 1: wash out black, load white
      Station 2: wash out white, load black

    Due Monday 2027-01-11
      1. Tees
         Print with white (1), black (2)
      2. Caps
         Print with black (2)

    2 ink changes
    The order as listed takes 2. The search scored 0 orders.

    """
  expect_sheet("", file, expected)
}

test "with no jobs there's no set-up" with scenarios {
  file = """
    stations: 2
    loaded: red, navy
    station 1: only white
    station 2: closed for repair
    """
  expected = """
    Run sheet: 0 jobs on 2 stations
    Station 1 is only for white
    Station 2 is closed for repair
    Start with red (1), navy (2)

    0 ink changes
    The order as listed takes 0. The search scored 0 orders.

    """
  expect_sheet("", file, expected)
}

test "the last station of the largest press can be reserved" with scenarios {
  last = Int.max_value()
  file = "stations: {last}\nstation {last}: only black\n2027-01-11 | Tees | black, red"
  with_tool(() => {
    expect run_command("", input: file).stdout.contains("Print with red (1), black ({last})\n")
  })
}

test "the sheet marks just the jobs that the file does" with scenarios {
  file = "stations: 1\n2027-01-11 | Caps | red | rush\n2027-01-11 | Caps | red"
  with_tool(() => {
    expect run_command("", input: file).stdout.lines().filter(line => line.contains("Caps"))
      == ["  1. RUSH: Caps", "  2. Caps"]
  })
}

test "a rush job runs first, even if that costs changes" with scenarios {
  file = """
    stations: 2
    loaded: white, red
    2027-01-11 | Tees | red, white
    2027-01-11 | Team caps | navy, white | rush
    2027-01-12 | Totes | red, white
    """
  expected = """
    Run sheet: 3 jobs on 2 stations
    Start with white (1), red (2)

    Due Monday 2027-01-11
      1. RUSH: Team caps
         Station 2: wash out red, load navy
         Print with white (1), navy (2)
      2. Tees
         Station 2: wash out navy, load red
         Print with white (1), red (2)

    Due Tuesday 2027-01-12
      3. Totes
         Print with white (1), red (2)

    2 ink changes
    The order as listed takes 2. The search scored 0 orders.

    """
  expect_sheet("--orders 1000", file, expected)
}

test "rush jobs move up as they're listed if the search is turned off" with scenarios {
  file = """
    stations: 1
    loaded: red
    2027-01-11 | Tees | navy
    2027-01-11 | Caps | navy|RUSH
    2027-01-11 | Totes | gold
    2027-01-11 | Bibs | red |   Rush  
    """
  expected = """
    Run sheet: 4 jobs on 1 station
    Start with red (1)

    Due Monday 2027-01-11
      1. RUSH: Caps
         Station 1: wash out red, load navy
         Print with navy (1)
      2. RUSH: Bibs
         Station 1: wash out navy, load red
         Print with red (1)
      3. Tees
         Station 1: wash out red, load navy
         Print with navy (1)
      4. Totes
         Station 1: wash out navy, load gold
         Print with gold (1)

    4 ink changes
    The order as listed takes 4. The search scored 0 orders.

    """
  expect_sheet("--orders 0", file, expected)
}

test "the search reorders both the rush jobs and the ordinary ones" with scenarios {
  file = """
    stations: 1
    loaded: red
    2027-01-11 | Totes | gold
    2027-01-11 | Caps | navy | rush
    2027-01-11 | Tees | navy
    2027-01-11 | Bibs | red | rush
    """
  expected = """
    Run sheet: 4 jobs on 1 station
    Start with red (1)

    Due Monday 2027-01-11
      1. RUSH: Bibs
         Print with red (1)
      2. RUSH: Caps
         Station 1: wash out red, load navy
         Print with navy (1)
      3. Tees
         Print with navy (1)
      4. Totes
         Station 1: wash out navy, load gold
         Print with gold (1)

    2 ink changes
    The order as listed takes 4. The search scored 1,000 orders.

    """
  expect_sheet("--orders 1000", file, expected)
}

test "a rush job takes only its rush repeats along" with scenarios {
  file = """
    stations: 1
    loaded: red
    2027-01-11 | Tees | red
    2027-01-11 | Caps | navy | rush
    2027-01-11 | Bibs | red | rush
    2027-01-11 | More caps | navy | rush
    2027-01-11 | Hats | navy
    2027-01-11 | More tees | red
    """
  expected = """
    Run sheet: 6 jobs on 1 station
    Start with red (1)

    Due Monday 2027-01-11
      1. RUSH: Bibs
         Print with red (1)
      2. RUSH: Caps
         Station 1: wash out red, load navy
         Print with navy (1)
      3. RUSH: More caps
         Print with navy (1)
      4. Hats
         Print with navy (1)
      5. Tees
         Station 1: wash out navy, load red
         Print with red (1)
      6. More tees
         Print with red (1)

    2 ink changes
    The order as listed takes 6. The search scored 1,000 orders.

    """
  expect_sheet("--orders 1000", file, expected)
}

test "a rush job runs after the set-up, with the reservations kept" with scenarios {
  file = """
    stations: 3
    loaded: -, gold, red
    station 1: only white
    station 2: closed for the flash dryer
    2027-01-12 | Totes | red
    2027-01-11 | Tees | white
    2027-01-11 | Caps | navy, white | rush
    """
  expected = """
    Run sheet: 3 jobs on 3 stations
    Station 1 is only for white
    Station 2 is closed for the flash dryer
    Start with gold (2), red (3)

    Set up
      Station 1: load white
      Station 2: wash out gold

    Due Monday 2027-01-11
      1. RUSH: Caps
         Station 3: wash out red, load navy
         Print with white (1), navy (3)
      2. Tees
         Print with white (1)

    Due Tuesday 2027-01-12
      3. Totes
         Station 3: wash out navy, load red
         Print with red (3)

    3 ink changes
    The order as listed takes 3. The search scored 0 orders.

    """
  expect_sheet("--orders 1000", file, expected)
}

test "a job or an ink that's named rush stays in its place" with scenarios {
  file = """
    stations: 2
    loaded: red, rush
    2027-01-11 | Tees | red
    2027-01-11 | rush | red, rush
    2027-01-11 | Mats | rush
    2027-01-11 | Baskets | rush | rush
    """
  expected = """
    Run sheet: 4 jobs on 2 stations
    Start with red (1), rush (2)

    Due Monday 2027-01-11
      1. RUSH: Baskets
         Print with rush (2)
      2. Tees
         Print with red (1)
      3. rush
         Print with red (1), rush (2)
      4. Mats
         Print with rush (2)

    0 ink changes
    The order as listed takes 0. The search scored 0 orders.

    """
  expect_sheet("--orders 1000", file, expected)
}

test "a rush job doesn't pass a job that's due sooner" with scenarios {
  file = """
    stations: 1
    loaded: navy
    2027-01-12 | Totes | red
    2027-01-12 | Caps | navy | rush
    2027-01-11 | Tees | red
    """
  expected = """
    Run sheet: 3 jobs on 1 station
    Start with navy (1)

    Due Monday 2027-01-11
      1. Tees
         Station 1: wash out navy, load red
         Print with red (1)

    Due Tuesday 2027-01-12
      2. RUSH: Caps
         Station 1: wash out red, load navy
         Print with navy (1)
      3. Totes
         Station 1: wash out navy, load red
         Print with red (1)

    3 ink changes
    The order as listed takes 3. The search scored 0 orders.

    """
  expect_sheet("", file, expected)
}

test "a printer who follows the sheet keeps every rule" (shop: SmallShop, seed: u8) with scenarios {
  with_tool(() => {
    run = run_command("--orders 60 --seed {seed}", input: shop.file())
    expect run.exit_code == 0
    replay.follow(shop, run.stdout)
  })
}

// The sheet's count of changes, and the number of orders that were scored.
fn figures(sheet: Str) -> (Text, Text) {
  [changes, comparison] = sheet.lines().last_items(2) else panic("the sheet is cut short")
  (changes, comparison.cut_text("scored ").1 else panic("the last line is wrong"))
}

test "repeats change neither the count nor the orders scored, wherever they're listed" (
  drawn: SmallShop,
  copies: List<(u8, u8)>,
  budget: u8,
  seed: u8,
) with scenarios {
  if drawn.jobs.is_empty() { return }
  var jobs = copy drawn.jobs
  for (job, place) in copies {
    jobs.insert(Int(place) % (jobs.size + 1), drawn.jobs[Int(job) % drawn.jobs.size])
  }

  shop = SmallShop { ..drawn, jobs }
  one_more = SmallShop { ..shop, jobs: jobs + [jobs[Int(seed) % jobs.size]] }
  options = "--orders {Int(budget) + 1} --seed {seed}"
  with_tool(() => {
    sheet = run_command(options, input: shop.file()).stdout
    expect figures(sheet)
      == figures(run_command(options, input: shop.without_repeats().file()).stdout)
    expect figures(sheet) == figures(run_command(options, input: one_more.file()).stdout)
    replay.follow(shop, sheet)
  })
}

test "it searches just if there's a wash to save, and jobs with different inks could trade places" (
  drawn: SmallShop,
) with scenarios {
  shop = SmallShop { ..drawn, jobs: drawn.jobs.first_items(5) }  // More would nearly always search.
  jobs = shop.own_order()
  can_trade = jobs.any(one => jobs.any(other => {
    shop.jobs[one].day == shop.jobs[other].day
      and shop.is_rush(one) == shop.is_rush(other)
      and shop.needs(one) != shop.needs(other)
  }))

  with_tool(() => {
    (_, days) = run_command("--orders 0", input: shop.file()).stdout.cut_text("Due")
    has_wash = days is some(lines) and lines.contains("wash out")
    scored = if can_trade and has_wash { "1 order." } else { "0 orders." }
    expect figures(run_command("--orders 1", input: shop.file()).stdout).1 == scored
  })
}

test "a file with no jobs gets an empty sheet" with scenarios {
  with_tool(() => {
    expect run_command("", input: "stations: 1").stdout
      == "Run sheet: 0 jobs on 1 station\nStart with an empty press\n\n0 ink changes\n"
        + "The order as listed takes 0. The search scored 0 orders.\n"
  })
}

test "an ink isn't washed out to load the same one, with a stray space in its name" with scenarios {
  name = each("navy  blue", "navy\u{a0}blue", "navy blue\u{200b}")
  with_tool(() => {
    run = run_command("", input: "stations: 1\nloaded: navy blue\n2027-01-11 | Tees | {name}")
    expect run.stdout.contains("1. Tees\n     Print with navy blue (1)\n\n0 ink changes\n")
  })
}

test "a slip in a name is refused if the file lists its inks" with scenarios {
  with_note = """
    stations: 2
    loaded: red, white
    2027-01-11 | Tees | white, red # rush
    2027-01-11 | Caps | nvay
    inks: white, red, navy
    """
  with_none = "inks: white, red\nstations: 1\nloaded: none\n2027-01-11 | Tees | red\n"
  expect_refusal(with_note, `line 3: "red # rush" isn't in the list of inks`)
  expect_refusal(with_none, `line 3: "none" isn't in the list of inks`)
}

test "the list can have more than 64 inks, and doesn't set their spellings" with scenarios {
  file = """
    inks: {List.filled_by(70, n => "PMS {100 + n}").join(", ")}, NAVY  BLUE, White
    stations: 3
    loaded: -, white
    2027-01-11 | Tees | navy blue, white, PMS 169
    """
  expected = """
    Run sheet: 1 job on 3 stations
    Start with white (2)

    Due Monday 2027-01-11
      1. Tees
         Station 1: load navy blue
         Station 3: load PMS 169
         Print with navy blue (1), white (2), PMS 169 (3)

    0 ink changes
    The order as listed takes 0. The search scored 0 orders.

    """
  expect_sheet("", file, expected)
}

test "two files from Windows can be joined" with scenarios {
  press = "\u{feff}stations: 1\r\nloaded: white\r\n"
  jobs = "\u{feff}# Monday\r\n\u{feff}2027-01-11 | Tees | red\r\n"
  expected = """
    Run sheet: 1 job on 1 station
    Start with white (1)

    Due Monday 2027-01-11
      1. Tees
         Station 1: wash out white, load red
         Print with red (1)

    1 ink change
    The order as listed takes 1. The search scored 0 orders.

    """
  expect_sheet("", press + jobs, expected)
}

test "a job that's joined onto a comment or a note is refused" with scenarios {
  onto_comment = "stations: 2\n# end of press2027-01-11 | Tees | red\n2027-01-11 | Caps | navy\n"
  onto_note = """
    stations: 3
    loaded: red
    station 2: closed for the dryer\u{feff}2027-01-11|Tees|red
    2027-01-11 | Caps | navy
    """
  expect_refusal(onto_comment, "line 2: a job has to start on a new line")
  expect_refusal(onto_note, "line 3: a job has to start on a new line")
}

test "a second reservation in a note is refused" with scenarios {
  file = """
    stations: 3
    station 1: closed for dryer, {each("station 2", "Station 2 ")}: closed for cooling
    2027-01-11 | Tees | red
    """
  expect_refusal(file, "line 2: each reservation needs its own line")
}

test "a comment or a note can still speak of days, jobs and stations" with scenarios {
  file = """
    stations: 3
    station 2: closed to cool after station 1
    station 3: closed until 2027-01-15 | ask first
    # 2027-01-11 | Old | gold
    #2027-01-11 | Older | gold
    # done: 2027-01-08 | Oldest | gold
    # jobs-2027-01-11.txt
    # station 1: closed
    2027-01-11 | Tees | red
    """
  expected = """
    Run sheet: 1 job on 3 stations
    Station 2 is closed to cool after station 1
    Station 3 is closed until 2027-01-15 | ask first
    Start with an empty press

    Due Monday 2027-01-11
      1. Tees
         Station 1: load red
         Print with red (1)

    0 ink changes
    The order as listed takes 0. The search scored 0 orders.

    """
  expect_sheet("", file, expected)
}

test "a name can't send commands to the terminal" with scenarios {
  with_tool(() => {
    printed = run_command("", input: "stations: 1\n2027-01-11 | a\u{1b}b | c\u{1b}d").stdout
    expect printed.contains("a\u{fffd}b") and not printed.contains("\u{1b}")
    expect run_command("", input: "stations: 1\nstation 1: closed a\u{1b}b").stdout
      .contains("\nStation 1 is closed a\u{fffd}b\n")
    refused = run_command("", input: "\u{1b} | a | b")
    expect refused.exit_code == 1 and not refused.stderr.contains("\u{1b}")
  })
}

test "each kind of failure has its message and exit code" with scenarios {
  with_tool(() => {
    expect run_command("", input: "stations: 1\n2027-01-11 | a | red, blue") == CommandResult {
      exit_code: 1,
      stderr: "inkplan: line 2: the job needs 2 inks, and the press holds 1\n",
    }

    expect run_command("", input: "").stderr
      == "inkplan: a line such as \"stations: 6\" has to say how many inks the press holds\n"
    expect run_command("x")
      == CommandResult { exit_code: 2, stderr: "inkplan: \"x\": no such file or folder\n" }
    expect run_command("--help").stdout.contains("stations: 4")
    expect run_command("--help").stdout.contains("gold | rush\n")
  })
}

test "each mistake in a file is explained" with scenarios {
  many_inks = List.filled_by(65, n => "ink{n}").join(",")
  cases: List<(Text, Text)> = [
    ("tees", `1: expected "stations: COUNT", "loaded: INKS" or "DUE DAY | JOB | INKS"`),
    ("stations: 0", "1: the number of stations has to be a whole number, from 1 up"),
    ("loaded:\nloaded:", "2: an earlier line has already set this"),
    ("loaded: a, b\nstations: 1", "1: the press has only 1 station"),
    ("station 5: closed\nstations: 4", "1: the press has only 4 stations"),
    ("station one: closed", "1: a station's number has to be a whole number, from 1 up"),
    ("station 1: white", `1: expected "closed", or "only" and one ink`),
    ("stations: 2\nstation 1: only for\n2027-01-11 | Tees | red\n", "2: an ink's name is missing"),
    (
      "stations: 3\nstation 1: only red\nstation 2: only for red\n2027-01-11 | Tees | red\n",
      `3: "red" is listed twice`,
    ),
    (
      "stations: 4\n2027-01-11 | a | gold, red, navy\nstation 1: only white\nstation 2: closed",
      "2: the job needs 3 free stations, and the press has 2",
    ),
    ("2027-01-11 | | red", "1: the job has no name"),
    ("2027-01-11 | a |", "1: an ink's name is missing"),
    (
      "stations: 2\n2027-01-11 | Tees | red | rush\n2027-01-11 | Caps | navy | gold\n",
      `3: only "rush" can follow a job's inks`,
    ),
    ("stations: 2\n2027-01-11 | Tees | red |\n", `2: only "rush" can follow a job's inks`),
    ("loaded: red, Red", `1: "Red" is listed twice`),
    ("loaded: {many_inks}", `1: "ink64" is one too many: a file can name 64 different inks`),
  ]

  for (file, message) in cases { expect_refusal(file, "line {message}") }
  with_tool(() => {
    scenarios.write_file("latin1", [0xe9])
    expect run_command("latin1")
      == CommandResult { exit_code: 1, stderr: "inkplan: line 1: the text isn't UTF-8\n" }
  })
}

test "a reader that goes away ends the tool with 141" with scenarios {
  with_tool(() => {
    process = start_command("week")
    process.close_output()
    expect process.wait_for_exit(1m) == 141
  })
}
