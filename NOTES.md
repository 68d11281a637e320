# Notes

## Open questions about the spec
- **Should a byte-order mark in mid-line start a new line?** If the first of two joined files doesn't
  end with a line break, its last line runs into the second's first. That's usually refused, but if
  it's a comment, it hides that line with no warning. The mark is now only skipped at the start of a
  line, since inside a name it's an invisible character that doesn't count.

## Rules that must always hold
1. Every job finds all its inks on the press.
2. The press never holds more inks than it has stations.
3. For the order on the sheet, there's no way to get by with fewer ink changes.
4. No job runs after one with a later due day.
5. Every job that I listed is on the sheet, once.
6. The sheet never has more changes than my own order would, taken day by day.
7. Unless I turn the search off, adding a repeat at the end of the file never adds an ink change.
8. A file that's accepted with its `inks:` line gives exactly the sheet that it gives without it.

## Other rules
- Due days only set the order. Nothing limits how many jobs a day holds, or looks at today's date.
- The press isn't cleaned between days or after the last job.
- Any ink can go on any station, and an ink stays on its station until it's washed out.
- With `--orders` of 1 or more, a file gets the count of changes and of orders scored that it would
  get with its repeats left out. A job's repeats run in the order listed.
- "The order as listed takes" counts my own order, with every job, repeats included.
- There's no search if nothing needs washing or no day has two different sets of inks, and each of
  the four searches stops if it gets down to no changes.
- Names are the same ink if they differ only in case, in how wide their spaces are, or in invisible
  or control characters. The sheet uses the first spelling in the file.
- The `inks:` list goes by the same rule for names. The first name in the file that it lacks is
  reported, as it's spelled there. If the file has another kind of mistake too, either may be.
- A second `inks:` line is refused at its line. So is a list that's empty, or has a missing name, a
  `-` or one ink twice.
- Lines can come in any order. Blank ones, and those that begin with `#`, are skipped.
- A line ends with LF, CR LF, CR or any other of Unicode's line breaks, and a file may mix them.
- A job needs a name and at least one ink. Two jobs may have the same name.
- A name can't contain `|`, and an ink's can't contain a comma or be just `-`.
- A job with more inks than the press has stations is a mistake in the file, so no sheet is printed.
- Control characters in names are printed as U+FFFD.
