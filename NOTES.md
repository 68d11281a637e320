# Notes

## Open questions about the spec
- Should `station 1: only red; station 2: closed` be refused, as it is after `closed`? Only notes were
  asked for, so all that follows `only` is still one ink's name, and station 2 stays free. An `inks:`
  line catches it, and with a comma in place of the semicolon it's always refused.

## Rules that must always hold
1. Every job finds all its inks on the press.
2. The press never holds more inks than it has stations.
3. For the order on the sheet, no way to load the press that keeps my reservations has fewer ink
   changes, counting the set-up.
4. No job runs after one with a later due day.
5. Every job that I listed is on the sheet, once.
6. The sheet never has more changes than my own order would. That's the listed order, taken day by
   day, with each day's rush jobs moved to its top.
7. Unless I turn the search off, adding a repeat at the end of the file never adds an ink change.
8. A file that's accepted with its `inks:` line gives exactly the sheet that it gives without it.
9. While any job prints, every closed station is empty, and every `only` ink is on its own station
   and no other.
10. A rush job never waits for an ordinary job just to save an ink change. The only ordinary jobs
    ahead of it are those due on an earlier day.
11. The jobs that get the mark on the sheet are just those that I marked.
12. A job that's joined straight onto a comment's words or a note is never silently lost.
13. `only for INK` gives exactly the sheet that `only INK` gives.

## Other rules
- Due days only set the order. Nothing limits how many jobs a day holds, or looks at today's date.
- The press isn't cleaned between days or after the last job.
- Any unreserved ink can go on any free station, and stays there until it's washed out.
- With `--orders` of 1 or more, a file gets the count of changes and of orders scored that it would
  get with its repeats left out. A job's repeats run in the order listed.
- "The order as listed takes" counts my own order, with every job, repeats included.
- There's no search if nothing needs washing after the set-up, or no day has two rush jobs or two
  ordinary ones with different inks, reserved ones included. Each of the four searches stops if only
  the set-up's washes are left.
- The orders that the searches start from aren't counted among the orders scored.
- With no jobs there's no set-up, but the reserved stations are still listed.
- The set-up loads no free station. A job fills the lowest empty free station first.
- A press may have no free station.
- An `only` ink is like any other name, for its spellings, the `inks:` list and the limit of 64.
- A `station` line is refused if its station isn't a whole number from 1 to the last, or already has
  a line. So is a word other than `only` or `closed`, and `only` with no ink, several, `-` or the ink
  of an earlier `only` line.
- The keywords of a `station` line can be in any case, and need a space before what follows them.
- Just one `for` is dropped after `only`. So an ink whose name begins with that word is reserved by
  writing it twice, as in `only for for caps`.
- A note after `closed` is the rest of its line, even with a `|` or a `#`. One with nothing visible
  is left out.
- A note's `station 2:` is refused even inside a word, as in `dryerstation 2:`, which joined files can
  give. If the note has a joined job too, that's what is reported.
- Names are the same ink if they differ only in case, in how wide their spaces are, or in invisible
  or control characters. The sheet uses the first spelling in the file.
- The `inks:` list goes by the same rule for names. The first name in the file that it lacks is
  reported, as it's spelled there. If the file has another kind of mistake too, either may be.
- A second `inks:` line is refused at its line. So is a list that's empty, or has a missing name, a
  `-` or one ink twice.
- Lines can come in any order. Blank ones, and those that begin with `#`, are skipped.
- A comment or a note is only refused for a joined job if its day is a real one. A byte-order mark
  before that day isn't white space.
- A line ends with LF, CR LF, CR or any other of Unicode's line breaks, and a file may mix them.
- A job needs a name and at least one ink. Two jobs may have the same name.
- A fourth field that isn't `rush` is reported ahead of any other mistake on its line.
- A name can't contain `|`, and an ink's can't contain a comma or be just `-`.
- A job with more unreserved inks than the press has free stations is a mistake in the file, so no
  sheet is printed. The message only speaks of free stations if some are reserved.
- Control characters in names and notes are printed as U+FFFD.
