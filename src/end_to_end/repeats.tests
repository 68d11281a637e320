// Jobs with the same day, inks and mark as one above them.
import server/scenarios { run_command }
import ../main { expect_sheet, figures, with_tool }
import ../model { SmallShop }
import ../replay

test "a job's repeats run straight after it, however short the search" with scenarios {
  file = """
    stations: 2
    loaded: white, red
    2027-01-11 | Tees | white, red
    2027-01-11 | Caps | white, navy
    2027-01-12 | Flags | navy, white
    2027-01-13 | Socks | red, white
    2027-01-11 | Bags | RED, White
    2027-01-11 | Vests | navy, white
    2027-01-11 | Aprons | white, red
    """
  expected = """
    Run sheet: 7 jobs on 2 stations
    Start with white (1), red (2)

    Due Monday 2027-01-11
      1. Tees
         Print with white (1), red (2)
      2. Bags
         Print with white (1), red (2)
      3. Aprons
         Print with white (1), red (2)
      4. Caps
         Station 2: wash out red, load navy
         Print with white (1), navy (2)
      5. Vests
         Print with white (1), navy (2)

    Due Tuesday 2027-01-12
      6. Flags
         Print with white (1), navy (2)

    Due Wednesday 2027-01-13
      7. Socks
         Station 2: wash out navy, load red
         Print with white (1), red (2)

    2 ink changes
    The order as listed takes 6. The search scored 1 order.

    """
  expect_sheet("--orders 1", file, expected)
}

test "repeats stay apart if the search is turned off" with scenarios {
  file = """
    stations: 1
    loaded: red
    2027-01-11 | Tees | red
    2027-01-11 | Caps | navy
    2027-01-11 | Bags | red
    """
  expected = """
    Run sheet: 3 jobs on 1 station
    Start with red (1)

    Due Monday 2027-01-11
      1. Tees
         Print with red (1)
      2. Caps
         Station 1: wash out red, load navy
         Print with navy (1)
      3. Bags
         Station 1: wash out navy, load red
         Print with red (1)

    2 ink changes
    The order as listed takes 2. The search scored 0 orders.

    """
  expect_sheet("--orders 0", file, expected)
}

test "repeats stay apart if it saves nothing to move them" with scenarios {
  file = """
    stations: 2
    loaded: red, white
    2027-01-11 | Tees | red
    2027-01-11 | Caps | white
    2027-01-11 | Bags | red
    2027-01-12 | Flags | red, navy
    """
  expected = """
    Run sheet: 4 jobs on 2 stations
    Start with red (1), white (2)

    Due Monday 2027-01-11
      1. Tees
         Print with red (1)
      2. Caps
         Print with white (2)
      3. Bags
         Print with red (1)

    Due Tuesday 2027-01-12
      4. Flags
         Station 2: wash out white, load navy
         Print with red (1), navy (2)

    1 ink change
    The order as listed takes 1. The search scored 1,000 orders.

    """
  expect_sheet("--orders 1000", file, expected)
}

test "repeats change neither the count nor the orders scored, wherever they're listed" (
  drawn: SmallShop,
  copies: List<(u8, u8)>,
  budget: u8,
  seed: u8,
) with scenarios {
  if drawn.jobs.is_empty() { return }
  var jobs = copy drawn.jobs
  for (job, place) in copies {
    jobs.insert(Int(place) % (jobs.size + 1), drawn.jobs[Int(job) % drawn.jobs.size])
  }

  shop = SmallShop { ..drawn, jobs }
  one_more = SmallShop { ..shop, jobs: jobs + [jobs[Int(seed) % jobs.size]] }
  options = "--orders {Int(budget) + 1} --seed {seed}"
  with_tool(() => {
    sheet = run_command(options, input: shop.file()).stdout
    expect figures(sheet)
      == figures(run_command(options, input: shop.without_repeats().file()).stdout)
    expect figures(sheet) == figures(run_command(options, input: one_more.file()).stdout)
    replay.follow(shop, sheet)
  })
}
