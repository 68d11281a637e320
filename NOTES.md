# Notes

## Rules that must always hold
Comments in src/ cite these by number.

1. Every job finds all its inks on the press.
2. The press never holds more inks than it has stations.
3. For the order on the sheet, no way to load the press that keeps my reservations has fewer ink
   changes, counting the set-up.
4. No job runs after one with a later due day.
5. Every job that I listed is on the sheet, once.
6. The sheet never has more changes than my own order would. That's the listed order, taken day by
   day, with each day's rush jobs moved to its top.
7. Unless I turn the search off, adding a repeat at the end of the file never adds an ink change.
8. A file that's accepted with its `inks:` line gives exactly the sheet that it gives without it.
9. While any job prints, every closed station is empty, and every `only` ink is on its own station
   and no other.
10. The only ordinary jobs that run ahead of a rush job are those due on an earlier day, even if
    that costs ink changes.
11. The jobs that get the mark on the sheet are just those that I marked.
12. A job that's joined straight onto a comment's words or a note is never silently lost.
13. `only for INK` gives exactly the sheet that `only INK` gives.

## Other rules
SPEC.md and README.md give the rest.

### Lines
- A line ends with LF, CR LF, CR or any other of Unicode's line breaks, and a file may mix them.
- A second `stations:`, `loaded:` or `inks:` line is refused, and so is a second line for one station.
- A comment or a note is only refused for a joined job if its day is a real one. A byte-order mark
  before that day isn't white space.

### Names
- A job needs a name and at least one ink. Two jobs may have the same name.
- A name can't contain `|`. An ink's can't be blank, contain a comma or be just `-`, and no list
  can have one ink twice. An `inks:` list can't be empty.
- Wherever they are in the file, names are the same ink if they differ only in case, in how wide their
  spaces are, or in invisible or control characters. The sheet uses the first spelling outside the
  `inks:` list.
- Control characters in names and notes are printed as U+FFFD.

### Reservations
- A `station` line needs a whole number from 1 to the last station, and then `closed`, or `only` and
  one ink that no earlier `only` line has. Its keywords can be in any case, and need a space before
  what follows them.
- Just one `for` is dropped after `only`. So an ink whose name begins with that word is reserved by
  writing it twice, as in `only for for caps`.
- A note is the rest of its line, even with a `|` or a `#`. One with nothing visible is left out. Its
  `station 2:` is refused even inside a word, as in `dryerstation 2:`, which joined files can give.
- A press may have no free station. The sheet lists the reserved ones even if there are no jobs.

### Which mistake is reported
- A fourth field that isn't `rush` comes ahead of any other mistake on its line, and a note's joined
  job comes ahead of its reservation.
- Of the names that the `inks:` list lacks, the first in the file is reported, as it's spelled there.
  If the file has another kind of mistake too, either may be.
- The message for a job that doesn't fit only speaks of free stations if some are reserved.

### Days and the search
- Due days only set the order. Nothing limits how many jobs a day holds, or looks at today's date.
  An ink stays on its station until it's washed out, so the press isn't cleaned between days or after
  the last job.
- The orders scored don't include those that the four searches start from. Each search stops by itself
  when only the set-up's washes are left. In telling whether any jobs with different inks could trade
  places, reserved inks count too.
