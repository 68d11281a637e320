// Chooses which inks stay on the press, for jobs whose order is settled. An ink is only washed out
// when its station is needed, and the inks that stay are those that are needed soonest.
import ./inks { InkSet }

// Returns the inks that are on the press during each job.
pub fn plan(stations: Int, start: InkSet, needs: [InkSet]) -> List<InkSet> {
  require start.count_ones() <= stations
  require every need in needs { need.count_ones() <= stations }

  var setups = List<InkSet>(), loaded = start
  for at in 0..needs.size {
    loaded = keep_soonest(stations, loaded | needs[at], needs, at)
    setups.push(loaded)
  }

  setups
}

// Counts the inks that are washed out on the way through the setups.
pub fn count_changes(start: InkSet, setups: [InkSet]) -> Int {
  var changes = 0, loaded = start
  for setup in setups {
    changes += (loaded & ~setup).count_ones()
    loaded = setup
  }

  changes
}

// Returns as many of the candidates as fit, preferring those that jobs from `from` on need first.
fn keep_soonest(stations: Int, candidates: InkSet, needs: [InkSet], from: Size) -> InkSet {
  if candidates.count_ones() <= stations { return candidates }

  var kept: InkSet = 0
  for at in from..needs.size {
    wanted = kept | (candidates & needs[at])
    if wanted.count_ones() >= stations { return trim(stations, wanted, kept) }
    kept = wanted
  }

  trim(stations, candidates, kept)
}

// Drops inks from `wanted` until it just fills the press, but none of those in `kept`. The others
// are all needed equally soon, so it doesn't matter which of them go.
fn trim(stations: Int, wanted: InkSet, kept: InkSet) -> InkSet {
  var others = wanted & ~kept
  while (kept | others).count_ones() > stations { others &= others - 1 }
  kept | others
}
