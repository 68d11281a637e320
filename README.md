# Fewer Ink Changes

`inkplan` orders a screen printing shop's jobs so that fewer stations need washing, and prints a run
sheet of what to wash and load before each job.

    stet release -o out/inkplan
    out/inkplan examples/week.txt

## The file
    # A four-station press. Station 3 is clean and empty.
    stations: 4
    loaded: white, black, -, red

    2027-01-11 | Bike club tees | white, navy, gold
    2027-01-11 | Diner aprons   | red, black
    2027-01-11 | Regatta caps   | navy, gold
    2027-01-11 | Band hoodies   | white, red, black
    2027-01-12 | Market totes   | green, brown, white
    2027-01-12 | Choir shirts   | navy, white, gold

`stations` is how many inks the press holds. `loaded` is what's on it now, from station 1 on, with
`-` for an empty station. Leave it out if the press is empty. Each job has a due day, a name and its
inks. A file can name up to 64 different inks. With no file, `inkplan` reads standard input.

## The sheet
    Run sheet: 6 jobs on 4 stations
    Start with white (1), black (2), red (4)

    Due Monday 2027-01-11
      1. Band hoodies
         Print with white (1), black (2), red (4)
      2. Diner aprons
         Print with black (2), red (4)
      3. Regatta caps
         Station 2: wash out black, load navy
         Station 3: load gold
         Print with navy (2), gold (3)
      4. Bike club tees
         Print with white (1), navy (2), gold (3)

    Due Tuesday 2027-01-12
      5. Choir shirts
         Print with white (1), navy (2), gold (3)
      6. Market totes
         Station 2: wash out navy, load green
         Station 4: wash out red, load brown
         Print with white (1), green (2), brown (4)

    3 ink changes
    The order as listed takes 6. The search scored 8,000,000 orders.

The numbers in parentheses are stations. An ink change is a wash, so filling an empty station isn't
counted.

| Option | What it does |
|-|-|
| `--orders N` | Scores up to N orders, and 8,000,000 by default. With 0, each day's jobs stay as they're listed. |
| `--seed N` | Searches differently. The same file and options always give the same sheet. |

On four cores, the default search takes about a third of a second for 300 jobs on 8 stations. A
quarter's 1,200 jobs with `--orders 40000000` take 1 to 3 seconds on 6 to 16 stations, in 3 to 4 MB.
Those times are with AVX-512. Without it, or if a job has more than 8 inks, the search takes two or
three times as long, and on a press with dozens of stations it can take 20 times as long or more.
The sheet is the same on every processor.

| Exit code | What it means |
|-|-|
| 0 | The whole sheet was written. |
| 1 | There's a mistake in the file. |
| 2 | An option is wrong, or the file can't be read. |
| 3 | The sheet couldn't be written in full, as on a full disk. |
| 141 | Whatever was reading the sheet stopped early, as `head` does. |

## What's proved
These hold for the inks that are chosen to be on the press for each job, in any order of any jobs:
- Every job finds all its inks loaded, and the press never holds more than it can.
- No other way to load the press for that order has fewer ink changes, and the count is right.

**Checked on every run,** before anything is printed, by a check that's proved to miss nothing:
every job runs once, and none runs after one with a later due day.

**Only tested:**
- Reading the jobs and the starting inks from the file, giving each ink a station, and writing the
  sheet. The tests follow printed sheets line by line.
- The search's fast score, against the proved plan and against trying every setup.
- That the search finds the same order with any size of vector, and the same as a plain search that
  scores every order with the proved plan.
- That the search never makes the order worse. It finds a good order, which may not be the best.

## The code
| In src/ | What it has |
|-|-|
| shop.stet, inks.stet | The file, and a set of inks as one word |
| search.stet, moves.stet | Simulated annealing within each due day |
| scorer.stet | The score of a move, worked out from both of its ends |
| stack.stet, ring.stet | The masks of inks that can be kept, and their version for 64-byte vectors |
| schedule.stet, loading.stet | The check of the order, and which inks stay on the press |
| press_rules.stet, fewest_changes.stet | The rules that are claimed, and the proof of fewest changes |
| press.stet, sheet.stet | The stations, and the printed sheet |
