// The shop's rules, in the terms that claims use. None of this is built into the program.
import ./inks { InkSet }

// Each job finds all its inks loaded, and the press never holds more than it can.
pub spec fn can_run(stations: Int, needs: [InkSet], setups: [InkSet]) -> Bool {
  setups.size == needs.size and every i in 0..needs.size {
    is_within(needs[i], setups[i]) and setups[i].count_ones() <= stations
  }
}

// An ink is only washed out to make room for another.
pub spec fn never_empties(start: InkSet, setups: [InkSet]) -> Bool {
  every i in 0..setups.size {
    setup_after(start, setups, i).count_ones() <= setups[i].count_ones()
  }
}

// The number of inks that are washed out for the first `jobs` jobs.
pub spec fn changes(start: InkSet, setups: [InkSet], jobs: Int) -> Int {
  claim result >= 0

  if not (0 < jobs <= setups.size) { return 0 }
  washed = setup_after(start, setups, jobs - 1) & ~setups[jobs - 1]
  changes(start, setups, jobs - 1) + washed.count_ones()
}

// What's on the press after the first `jobs` jobs.
pub spec fn setup_after(start: InkSet, setups: [InkSet], jobs: Int) -> InkSet {
  if 0 < jobs <= setups.size { setups[jobs - 1] } else { start }
}

pub spec fn is_within(part: InkSet, whole: InkSet) -> Bool { part & ~whole == 0 }
