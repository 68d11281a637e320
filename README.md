# Fewer Ink Changes

A screen printing press holds only so many inks, and changing one means washing a station. `inkplan`
reads a shop's jobs, puts them in an order that needs few washes, and prints a run sheet of what to
wash and load before each job. No job runs after one that's due later.

## Planning a week
Describe the press and list the jobs in a text file. This is examples/week.txt:

    # A four-station press. Station 3 is clean and empty.
    stations: 4
    loaded: white, black, -, red

    2027-01-11 | Bike club tees | white, navy, gold
    2027-01-11 | Diner aprons   | red, black
    2027-01-11 | Regatta caps   | navy, gold
    2027-01-11 | Band hoodies   | white, red, black
    2027-01-12 | Market totes   | green, brown, white
    2027-01-12 | Choir shirts   | navy, white, gold

`stations` is how many inks the press holds. `loaded` is what's on it now, from station 1 on, with
`-` for an empty station. Leave it out if the press is empty. Each job has a due day, a name and its
inks.

Build the program, and give it the file:

    stet release -o out/inkplan
    out/inkplan examples/week.txt

It prints this sheet:

    Run sheet: 6 jobs on 4 stations
    Start with white (1), black (2), red (4)

    Due Monday 2027-01-11
      1. Band hoodies
         Print with white (1), black (2), red (4)
      2. Diner aprons
         Print with black (2), red (4)
      3. Bike club tees
         Station 2: wash out black, load navy
         Station 3: load gold
         Print with white (1), navy (2), gold (3)
      4. Regatta caps
         Print with navy (2), gold (3)

    Due Tuesday 2027-01-12
      5. Choir shirts
         Print with white (1), navy (2), gold (3)
      6. Market totes
         Station 2: wash out navy, load green
         Station 4: wash out red, load brown
         Print with white (1), green (2), brown (4)

    3 ink changes
    The order as listed takes 6. The search scored 8,000,000 orders.

The numbers in parentheses are stations. An ink change is a wash, so filling an empty station isn't
counted. The lowest empty station is filled first.

The last line compares the sheet with *your own order*. That's every job as you listed it, taken day by
day, with each day's [rush jobs](#rush-jobs) moved to its top. The sheet keeps your own order if the
search finds nothing better.

## Options and exit codes
With no file, or with `-`, `inkplan` reads standard input.

| Option | What it does |
|-|-|
| `--orders N` | Scores up to N orders, and 8,000,000 by default. With 0, the sheet has your own order. |
| `--seed N` | Searches differently. The same file and options always give the same sheet. |

| Exit code | What it means |
|-|-|
| 0 | The whole sheet was written. |
| 1 | There's a mistake in the file. |
| 2 | An option is wrong, or the file can't be read. |
| 3 | The sheet couldn't be written in full, as on a full disk. |
| 141 | Whatever was reading the sheet stopped early, as `head` does. |

## Writing the file
Lines can come in any order. Blank ones are skipped, and so are comments, which begin with `#`. A
comment needs a line of its own. At the end of a job, `red # rush` is read as an ink's name, and marks
nothing.

The press and the jobs can name up to 64 different inks. Each job's inks have to fit on the press. A
job can't name one ink twice, so if it needs an ink on two stations, give the second its own name, such
as `white base`. If the file has a mistake, `inkplan` explains it and prints no sheet.

To catch slips, list the shop's inks on one line:

    inks: white, black, red, navy, gold, green, brown

Any other ink's name in the file is then refused, as in `line 3: "nvay" isn't in the list of
inks`. The list only checks, so it doesn't change the sheet, and it can have more than 64 inks.
**Without it, any new spelling is a new ink,** and can cost a wash. That goes for `nvay`, and for
`loaded: none`.

A *repeat* is a job with the same due day and the same inks as a job higher in the file, if both or
neither are rush jobs. The search leaves repeats out, and each job's repeats then run straight after
it in the order listed, so they add no changes. They only stay apart if your own order is kept.

## Rush jobs
End a job's line with a fourth field, `rush`, in any case, as examples/rush.txt does:

    stations: 2
    loaded: white, red

    2027-01-11 | Tees      | red, white
    2027-01-11 | Team caps | navy, white | rush

It then runs ahead of its day's ordinary jobs, even if that costs ink changes:

    Run sheet: 2 jobs on 2 stations
    Start with white (1), red (2)

    Due Monday 2027-01-11
      1. RUSH: Team caps
         Station 2: wash out red, load navy
         Print with white (1), navy (2)
      2. Tees
         Station 2: wash out navy, load red
         Print with white (1), red (2)

    2 ink changes
    The order as listed takes 2. The search scored 0 orders.

**A rush job still waits for jobs that are due on an earlier day.** To get it to the top of the sheet,
give it the earliest due day too.

A day's rush jobs have no rank among themselves. The search may reorder them to save changes, as it
does the ordinary ones. Any other fourth field, even an empty one, is a mistake. A job or an ink that's
named `rush` marks nothing, and nor does a name that begins with `RUSH:`, though it's printed that way.

## Reserved stations
On the press in examples/dryer.txt, white goes down first, a flash dryer takes the next station, and
black prints last:

    stations: 5
    station 1: only white
    station 2: closed for the flash dryer
    station 5: only black
    loaded: red, navy, gold, white

    2027-01-11 | Tees | white, red, black
    2027-01-11 | Caps | gold, red

An `only` station holds its ink during every job, even if no job uses it, and that ink is on no other
station. A `closed` station is empty during every job, and any words after `closed` are a note. These
lines can go anywhere in the file. `only for white`, as the sheet puts it, is the same as `only white`.

The other stations are *free*, and each job's unreserved inks have to fit on them. **Free stations
follow no print sequence:** an ink goes wherever there's room. If it has to print first or last,
reserve a station for it. The file above gives this sheet:

    Run sheet: 2 jobs on 5 stations
    Station 1 is only for white
    Station 2 is closed for the flash dryer
    Station 5 is only for black
    Start with red (1), navy (2), gold (3), white (4)

    Set up
      Station 1: wash out red, load white
      Station 2: wash out navy
      Station 4: wash out white
      Station 5: load black

    Due Monday 2027-01-11
      1. Tees
         Station 4: load red
         Print with white (1), red (4), black (5)
      2. Caps
         Print with gold (3), red (4)

    3 ink changes
    The order as listed takes 3. The search scored 0 orders.

`Set up` has a step for each station where `loaded` doesn't match the reservations, and its washes are
in both counts. It loads no free station. With no jobs, there's no set-up.

Each reservation needs its own line, so a note is refused if it has `station`, a number and a colon.
`closed to cool after station 1` is just a note. **All that follows `only` or `only for` is one ink's
name,** so `station 1: only red; station 2: closed` doesn't close station 2. An `inks:` line catches
that slip.

## What's proved
These hold for any press, reservations and jobs, on every run that finishes. Reading them from your
file is only tested, and so is putting the sheet into words. The program isn't proved never to crash.

**For a printer who follows the sheet:**
- Each step names a station that the press has, and says to wash out just what's on it. So the press
  never holds more than it can.
- Every job finds all its inks, on the stations that the sheet gives for them.
- While any job prints, every closed station is empty, and every `only` ink is on its own station and
  no other.
- The sheet's count is the number of washes in its steps, the set-up's included, starting from the inks
  in `loaded`.
- You can't print the jobs in the sheet's order with fewer ink changes, however you set up and load
  the press, if you keep the reservations.
- Nor can you beat the sheet's count by printing them in your own order.
- Every job is there once, under its due day, and none runs after one with a later due day.
- The only ordinary jobs that run ahead of a rush job are those due on an earlier day.
- `RUSH: ` is put before the name of each rush job, and of no other. But an ordinary job still looks
  marked if its own name begins that way.

**For repeats,** with `--orders` of 1 or more and the same options:
- With or without its repeats, a file takes the same number of changes, and as many orders are scored.
- Adding a repeat at the end of the file never adds a change.

**For the search:**
- Its score for each order that it tries is the fewest ink changes that the order needs after the
  set-up. That holds on every size of press, with or without AVX-512.
- The order that it returns loses no job and keeps to the due days and the rush marks. That's also
  checked on every run, by a check that's proved to refuse every bad order and accept every good one.

## What's only tested
**Tests check how the file is read:**
- Every job and reservation is read, with the right stations, inks, days and rush marks. That includes
  which spellings are the same ink. Each mistake is explained.
- A job that's joined onto a comment or a note is refused, and so is a reservation in a note.
- `only for INK` gives the same sheet as `only INK`.
- A repeat's line doesn't change how the rest of the file is read.
- An `inks:` line refuses the first name that it lacks, and otherwise doesn't change the sheet.

**They follow printed sheets line by line:**
- The wording is right. That includes the inks' names, the lines that list the reserved stations, and
  the figures in the first and last lines, such as "The order as listed takes 6".
- The set-up has just one step for each wrong station, in station order, and the lowest empty free
  station is filled first.
- A job's repeats run straight after it in the order listed, unless your own order is kept.
- The whole sheet is written, or else the exit code says that it wasn't.

**They also check the search:**
- It stops when only the set-up's washes are left, and doesn't start if no jobs with different inks
  could trade places.
- It finds the same order with or without AVX-512, and the same as a plain search does.
- It finds good orders for sample shops, and does so quickly. **Its order may not be the best one.**

## The search's times and limits
On four cores, the default search takes about a quarter of a second for 300 jobs on 8 stations. A
quarter's 1,200 jobs with `--orders 40000000` take 1 to 2 seconds on 6 to 16 stations, in about 4 MB.
Days with nothing to reorder add almost no time. A day of 30 two-ink jobs on 16 stations takes under a
second, with or without five years of a standing order before or after it.

Those times are with AVX-512. The sheet is the same on every processor. **Some runs are slower:**
- Without AVX-512, or if a job has more than 8 inks, the search takes two or three times as long.
- It slows down with more than 16 free stations. That day of 30 jobs takes 2.5 seconds on 18, a quarter
  of small jobs takes 3 on 32 and 6 on 48, and 3,000 small jobs on 63 take about 15.
- One day with hundreds of different jobs that leave stations to spare takes 1.5 seconds on 16.
- A million jobs take 2 to 3 seconds.

The search starts both from your own order, and from one that always prints next the job that best
suits the inks on the press. So you needn't list jobs by palette. In tests, a day of palettes that fit
on the press and share no ink takes the fewest changes possible, however it's listed.
**The search has two limits:**
- That second start sees a whole day only if the day's *designs*, or different sets of inks, times the
  file's are at most `--orders`. By default that's 2,800 designs for a file of one day. Past that, raise
  `--orders`, or list each palette's designs together, with the loaded palette first. Five palettes
  with 5,000 designs took about 110 changes when shuffled, where 48 would do.
- After the start, it only moves a design up to 47 places at a time, so it seldom reorders large
  palettes. Their order can cost a few changes if they share inks, if parts of two are loaded, or if
  a later day needs one again. If you know a better order, list the jobs that way, since the sheet
  never takes more changes than your own order.

## Joining files
You can join files, such as one for the press and one for the jobs, if each ends with a line break.
The byte-order mark that Windows may put before a file is skipped at the start of any line.

Without that line break, the next file's first line is joined onto the last one. So a comment, or a
note after `closed`, is refused if it has a day and a `|` straight after anything but white space or
`#`, as in `# end of press2027-01-11 | Tees | red`.

**A missing line break can still hide a line:**
- A job is lost if the comment or the note ends in white space or `#`, or the job's line is indented.
  That looks just like `# 2027-01-11 | Old | gold`, which is skipped.
- A job can be lost if its day is mistyped.
- A line that isn't a job, such as `loaded:`, `inks:` or a reservation, becomes part of the comment,
  the note or the last ink's name. Only a reservation in a note is always refused.

## The code
| In src/ | What it has |
|-|-|
| main.stet | The command's options, input, output and exit codes |
| shop.stet, inks.stet | The press and the jobs, and a set of inks as one word |
| shop_file.stet, lines.stet | The parser, and how it tells the file's lines apart |
| names.stet, mistakes.stet | Which names are the same ink, and the wording of each mistake |
| reservations.stet, set_up.stet | The reserved stations, and the steps that make the press match them |
| planner.stet, designs.stet | The choice of schedule, with repeats left out of the search |
| search.stet, pacing.stet | Simulated annealing, and how it spends its budget and cools |
| groups.stet, moves.stet | The jobs that can trade places, and the edits that the search tries on them |
| greedy.stet | The order that three of the four searches start from |
| scorer.stet | The score of a move, worked out from both of its ends |
| stack.stet, ring.stet | The masks of inks that can be kept, and their version for 64-byte vectors |
| schedule.stet, loading.stet | The check of the order, and each job's *lineup*, or the inks on the free stations |
| press.stet, sheet.stet, page.stet | The stations, the printed sheet, and its wording |
| press_rules.stet, printer.stet | The rules that are claimed, for lineups and for stations |
| fewest_changes.stet, other_ways.stet | The proof of fewest changes, on the free stations and on the whole press |
| shadowing.stet | The proof that skipping or repeating jobs adds no changes |
| masks.stet, score.stet | What a stack works out, and the proof that it's the plan's count |
| proofs/ | The lemmas of the modules with the same names |
| main.tests, end_to_end/ | The tests of the whole command, by subject |
| model.tests, replay.tests, plain_search.tests | The slow models that tests compare with, which are kept apart from the code |

Each other .tests file tests the module with the same name, and the scripts in test/ run the built
program. To check a change, run `stet prove --thorough` and then `stet test --thorough --scripts`.
NOTES.md has the rules that must always hold, and some finer points.
