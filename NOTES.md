# Notes

## Open questions about the spec
- **Is filling an empty station an ink change?** The spec says that every change means washing a
  station, and an empty one needs no washing. So it isn't counted, though the sheet lists it. The
  same sheet is best either way.
- **Does a job ever need one ink on two stations,** such as white for an underbase and a highlight?
  The spec treats a job's inks as a set, so a line that names an ink twice is refused. The owner can
  give the second one a name of its own.
- **Should the file list the shop's inks?** Any new spelling is now a new ink, with no warning, and
  can cost a wash. That goes for a typo, `loaded: none`, another kind of dash or hyphen, a note as in
  `red # rush`, and Turkish `KIRMIZI` for `kırmızı`. With a list, those could be refused.

## Rules that must always hold
1. Every job finds all its inks on the press.
2. The press never holds more inks than it has stations.
3. For the order on the sheet, there's no way to get by with fewer ink changes.
4. No job runs after one with a later due day.
5. Every job that I listed is on the sheet, once.
6. The sheet never has more changes than my own order would, taken day by day.
7. Unless I turn the search off, adding a repeat at the end of the file never adds an ink change.

## Other rules
- Due days only set the order. Nothing limits how many jobs a day holds, or looks at today's date.
- The press isn't cleaned between days or after the last job.
- Any ink can go on any station, and an ink stays on its station until it's washed out.
- With `--orders` of 1 or more, a file gets the count of changes and of orders scored that it would
  get with its repeats left out. A job's repeats run in the order listed.
- "The order as listed takes" counts my own order, with every job, repeats included.
- There's no search if nothing needs washing or no day has two different sets of inks, and each of
  the four searches stops if it gets down to no changes.
- Names are the same ink if they differ only in case, in how wide their spaces are, or in invisible
  or control characters. The sheet uses the first spelling in the file.
- Starting inks count toward the 64, even if no job needs them.
- Lines can come in any order. Blank ones, and those that begin with `#`, are skipped.
- A line ends with LF, CR LF, CR or any other of Unicode's line breaks, and a file may mix them.
- A job needs a name and at least one ink. Two jobs may have the same name.
- A name can't contain `|`, and an ink's can't contain a comma or be just `-`.
- A job with more inks than the press has stations is a mistake in the file, so no sheet is printed.
- Control characters in names are printed as U+FFFD.
