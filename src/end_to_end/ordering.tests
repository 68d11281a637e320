// When the search runs, and that the order on the sheet keeps every rule.
import server/scenarios { run_command }
import ../main { expect_sheet, figures, with_tool }
import ../model { SmallShop }
import ../replay

test "jobs that share an ink are put together, unless the search is turned off" with scenarios {
  day = "stations: 1\n2027-01-11 | a | red\n2027-01-11 | b | blue\n2027-01-11 | c | red"
  with_tool(() => {
    expect run_command("--orders 100 --seed 5", input: day).stdout
      .ends_with("\n1 ink change\nThe order as listed takes 2. The search scored 100 orders.\n")
    expect run_command("--orders 0", input: day).stdout.contains("\n2 ink changes\n")
    expect run_command("--orders -1", input: day).exit_code == 2
  })
}

test "a standing order is on the sheet for each of its days" with scenarios {
  file = """
    stations: 2
    loaded: red, white
    2027-01-11 | Caps | navy, white
    2027-01-11 | Tees | red, white
    2027-01-12 | Bags | black
    2027-01-13 | Bags | black
    2027-01-13 | Bags | black | rush
    2027-01-14 | Bags | black
    2027-01-15 | Hats | navy
    """
  expected = """
    Run sheet: 7 jobs on 2 stations
    Start with red (1), white (2)

    Due Monday 2027-01-11
      1. Tees
         Print with red (1), white (2)
      2. Caps
         Station 1: wash out red, load navy
         Print with navy (1), white (2)

    Due Tuesday 2027-01-12
      3. Bags
         Station 2: wash out white, load black
         Print with black (2)

    Due Wednesday 2027-01-13
      4. RUSH: Bags
         Print with black (2)
      5. Bags
         Print with black (2)

    Due Thursday 2027-01-14
      6. Bags
         Print with black (2)

    Due Friday 2027-01-15
      7. Hats
         Print with navy (1)

    2 ink changes
    The order as listed takes 4. The search scored 1,000 orders.

    """
  expect_sheet("--orders 1000", file, expected)
}

test "it searches just if there's a wash to save, and jobs with different inks could trade places" (
  drawn: SmallShop,
) with scenarios {
  shop = SmallShop { ..drawn, jobs: drawn.jobs.first_items(5) }  // More would nearly always search.
  jobs = shop.own_order()
  can_trade = jobs.any(one => jobs.any(other => {
    shop.jobs[one].day == shop.jobs[other].day
      and shop.is_rush(one) == shop.is_rush(other)
      and shop.needs(one) != shop.needs(other)
  }))

  with_tool(() => {
    (_, days) = run_command("--orders 0", input: shop.file()).stdout.cut_text("Due")
    has_wash = days is some(lines) and lines.contains("wash out")
    scored = if can_trade and has_wash { "1 order." } else { "0 orders." }
    expect figures(run_command("--orders 1", input: shop.file()).stdout).1 == scored
  })
}

test "a printer who follows the sheet keeps every rule" (shop: SmallShop, seed: u8) with scenarios {
  with_tool(() => {
    run = run_command("--orders 60 --seed {seed}", input: shop.file())
    expect run.exit_code == 0
    replay.follow(shop, run.stdout)
  })
}
