// The shop's rules, in the terms that claims use. None of this is built into the program.
//
// A job's *lineup* is the set of inks on the free stations while it prints. `start` is the lineup
// that the set-up leaves, before the first job.
import ./inks { InkSet }

// Each job finds all its inks loaded, and the press never holds more than it can.
pub spec fn can_run(stations: Int, needs: [InkSet], lineups: [InkSet]) -> Bool {
  lineups.size == needs.size and every i in 0..needs.size {
    is_within(needs[i], lineups[i]) and lineups[i].count_ones() <= stations
  }
}

// An ink is only washed out to make room for another.
pub spec fn never_empties(start: InkSet, lineups: [InkSet]) -> Bool {
  every i in 0..lineups.size {
    lineup_after(start, lineups, i).count_ones() <= lineups[i].count_ones()
  }
}

// The number of inks that are washed out for the first `jobs` jobs.
pub spec fn changes(start: InkSet, lineups: [InkSet], jobs: Int) -> Int {
  claim result >= 0

  if not (0 < jobs <= lineups.size) { return 0 }
  washed = lineup_after(start, lineups, jobs - 1) & ~lineups[jobs - 1]
  changes(start, lineups, jobs - 1) + washed.count_ones()
}

// What's on the free stations after the first `jobs` jobs.
pub spec fn lineup_after(start: InkSet, lineups: [InkSet], jobs: Int) -> InkSet {
  if 0 < jobs <= lineups.size { lineups[jobs - 1] } else { start }
}

pub spec fn is_within(part: InkSet, whole: InkSet) -> Bool { part & ~whole == 0 }
