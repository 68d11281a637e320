# Notes

## Open questions about the spec
- **Is filling an empty station an ink change?** The spec says that every change means washing a
  station, and an empty one needs no washing. So it isn't counted, though the sheet lists it. The
  same sheet is best either way.
- **Does a job ever need one ink on two stations,** such as white for an underbase and a highlight?
  The spec treats a job's inks as a set, so a line that names an ink twice is refused. The owner can
  give the second one a name of its own.

## Rules that must always hold
1. Every job finds all its inks on the press.
2. The press never holds more inks than it has stations.
3. For the order on the sheet, there's no way to get by with fewer ink changes.
4. No job runs after one with a later due day.
5. Every job that I listed is on the sheet, once.
6. The sheet never has more changes than my own order would, taken day by day.
