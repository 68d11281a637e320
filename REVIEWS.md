# Reviews

## 2027-01-08, after the rush mark
One minor bug, in speed. No sheet broke a rule, and nothing panicked.

### Bug: a standing order makes the search many times slower
The input is a day of 30 designs, and then the same one-ink job on each of the next DAYS days:

    import datetime, sys
    day = lambda n: datetime.date(2027, 1, 11) + datetime.timedelta(n)
    print("stations: 16")
    for j in range(30): print(f"{day(0)} | J{j} | i{j}, i{(j * 7 + 3) % 30}")
    for n in range(int(sys.argv[1])): print(f"{day(n + 1)} | Bags | black")

It should take a few seconds. The later days have nothing to reorder, and README.md gives 1 to 3
seconds for a quarter's 1,200 jobs on 16 stations with `--orders 40000000`. An evenly mixed quarter
did take 1.9. These took, on four cores with AVX-512:

| DAYS | Jobs | By default | With `--orders 40000000` |
|-|-|-|-|
| 0 | 30 | 0.6 s | 3.2 s |
| 90 | 120 | 1.9 s | 9.4 s |
| 365 | 395 | 5.8 s | 28 s |
| 1,170 | 1,200 | | 81 s |
| 1,825 | 1,855 | 26 s | |

On 18 stations, the last takes 65 s by default. A rush copy of each day's standing order nearly
doubles the time for 365 days, to 11 s. A second ordinary job each day, in white, cuts it to 0.6 s.

### Gaps, for the owner to decide
All but the last are named in README.md or NOTES.md. Each was tried.
1. **Joining files can lose a job, with exit 0.** If the first file ends in `# end of press` with no
   line break, the next file's first job is left off the sheet, even with an `inks:` line. After
   `station 2: closed for the dryer`, the job becomes part of that note.
2. **A rush job can be far from the top.** Added to a week of 60 jobs and due on Friday, it ran 49th.
   SPEC.md asks for that, but the ticket's customer is still waiting at the counter. Giving it the
   earliest due day, as README.md advises, takes its real one off the sheet.
3. **A mistyped mark becomes an ink.** `Caps | navy, rush`, `Caps | navy # rush` and `Caps | rush` are
   ordinary jobs, and the sheet says to load `rush` or `navy # rush`. An `inks:` line catches all three.
4. **So do other slips, without an `inks:` line.** `station 1: only for red`, which is how the sheet
   words it, reserves the station for an ink named `for red`, and red goes on another.
5. **An unmarked job named `RUSH: A` prints just like a marked job named `A`,** but runs as an ordinary
   one. The ticket says that only marked jobs get the mark.
6. **A very full day gets a poor order, with no warning.** 300 designs from eight palettes took 103
   changes when shuffled, and 56 when listed by palette. With 140 designs, both took 56.
7. **Turkish capitals make a new ink.** `kırmızı` and `KIRMIZI` cost a wash on one station, though
   NOTES.md says that case doesn't matter. That follows Unicode's default rules, so it isn't listed
   as a bug.

### What was tried
- 4,000 random small shops, mixing rush marks, repeats, reservations, loaded presses, line endings
  and `--orders`. A separate checker followed each sheet, and matched both of its counts by brute
  force. On the 807 that were small enough to try every order, the search found a best one. An
  `inks:` line never changed a sheet.
- All 24 given cases, for their output and exit code. Shuffled chains of up to 63 jobs with a known
  best order, marked and unmarked, which it always found.
- About 70 odd files and options: near misses of the mark, invisible and control characters, years
  0000 and 9999, the largest station number and seed, UTF-16 and an empty file.
- A file cut short, given twice and reached by a link, a sheet piped back in, a full disk, closed
  input and output, and one core against four.
- 2,000,000 jobs with 30% marked took 4 s, and the sheet had as many marks as the file.

## 2027-01-08, a second look
One more minor bug, in how good the order is. No sheet broke a rule, and nothing panicked.

### Bug: 60 designs listed by palette take twice the washes that they need
The press is loaded with palette b. One day has 50 designs from palette a, and then 10 from b:

    import itertools
    inks = lambda palette: [f"{palette}{i}" for i in range(8)]
    print("stations: 8\nloaded:", ", ".join(inks("b")))
    for palette, count in [("a", 50), ("b", 10)]:
        for design in list(itertools.combinations(inks(palette), 5))[:count]:
            print("2027-01-11 | Tees |", ", ".join(design))

It should take 8 changes, by first printing the ten jobs whose inks are already on the press. The sheet
takes 16: it washes out all of b, prints a, and loads b again. Seeds 1 to 10 all give 16, and so does
`--orders 400000000`. With 45 designs from a, or with b listed first, it finds 8.

README.md doesn't promise the best order. But it puts the search's limit at about 150 designs a day,
and its remedy is to list them by palette. Here that listing does the harm: ten shuffles of the same
60 jobs all took 8. It also happens with designs of 2 to 4 inks: two palettes of 50 on 6 stations took
12 where 6 would do.

### More gaps, for the owner to decide
Each follows from a rule in README.md or NOTES.md, and exits with 0. An `inks:` line catches the last two.
1. **A second reservation on a `closed` line is just a note.** After `station 1: closed for dryer,
   station 2: closed for cooling`, the sheet repeats those words at its top, and then says
   `Station 2: load red`.
2. **Semicolons hide a job that's too large.** `red; navy; gold` is one ink, so it's accepted on a
   press of two stations.
3. **A long dash isn't an empty station.** With `loaded: –, red`, as a word processor might write it,
   the sheet says `wash out –`, and counts a change.

### What was tried
- 1,500 random shops of 15 to 130 jobs on 7 to 65 free stations, with up to 64 inks and 70 reservations,
  rush marks, any seed, and days around New Year and a leap day. A separate checker followed each sheet,
  and matched both counts with its own look-ahead.
- 60 of those again without AVX-512, under valgrind. The sheets were the same, byte for byte.
- Shops built from palettes with a known good order, over 1 to 250 days, both listed and shuffled.
- Quarters of 1,200 jobs on 6 to 24 stations, with even and lopsided use of inks. The slowest took 5 s.
- Typing at a terminal, a named pipe, pipes that don't block, input and output that stall for a minute,
  Ctrl-C and SIGTERM at each stage, a limit on the output's size, and odd file names.
- About 50 more odd texts: accents typed two ways, other scripts, emoji, and days that don't exist.
