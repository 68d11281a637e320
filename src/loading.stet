// Chooses which inks stay on the press, for jobs whose order is settled. An ink is only washed out
// when its station is needed, and the inks that stay are those that are needed soonest.
import ./inks { InkSet, max_inks }
import ./fewest_changes { are_all_soonest, are_soonest, needed, stopping_gives_soonest }
import ./press_rules { can_run, changes, is_within, never_empties, lineup_after }

// Returns each job's lineup, which is the inks that are on the free stations while it prints.
pub fn plan(stations: Int, start: InkSet, needs: [InkSet]) -> List<InkSet> {
  require start.count_ones() <= stations
  require every need in needs { need.count_ones() <= stations }
  claim can_run(stations, needs, result) and never_empties(start, result)
  claim are_all_soonest(stations, start, needs, result)
  claim every other: List<InkSet> {
    if can_run(stations, needs, other) {
      changes(start, result, needs.size) <= changes(start, other, needs.size)
    }
  } by {
    fewest_changes.no_plan_does_better(stations, start, needs, result, other)
  }

  var lineups = List<InkSet>(), loaded = start
  for at in 0..needs.size {
    invariant lineups.size == at and loaded.count_ones() <= stations
    invariant loaded == lineup_after(start, lineups, at) and never_empties(start, lineups)
    invariant every i in 0..at {
      is_within(needs[i], lineups[i]) and lineups[i].count_ones() <= stations
    }

    // This is all that the proof of fewest changes needs to know about the choices.
    invariant every i in 0..at {
      are_soonest(stations, lineup_after(start, lineups, i) | needs[i], needs, i, lineups[i])
    }

    prove loaded.count_ones() <= (loaded | needs[at]).count_ones()
    loaded = keep_soonest(stations, loaded | needs[at], needs, at)
    lineups.push(loaded)
  }

  lineups
}

// Counts the inks that are washed out on the way through the lineups.
pub fn count_changes(start: InkSet, lineups: [InkSet]) -> Int {
  claim result == changes(start, lineups, lineups.size) and result <= max_inks * lineups.size

  var count = 0, loaded = start
  for at, lineup in lineups {
    invariant count == changes(start, lineups, at) and loaded == lineup_after(start, lineups, at)

    count += (loaded & ~lineup).count_ones()
    loaded = lineup
  }

  count
}

// Returns as many of the candidates as fit, preferring those that jobs from `from` on need first.
fn keep_soonest(stations: Int, candidates: InkSet, needs: [InkSet], from: Size) -> InkSet {
  proved require from < needs.size and needs[from].count_ones() <= stations
  claim is_within(candidates & needs[from], result) and result.count_ones() <= stations
  claim are_soonest(stations, candidates, needs, from, result)

  if candidates.count_ones() <= stations { return candidates }

  var kept: InkSet = 0
  for at in from..needs.size {
    invariant is_within(kept, candidates) and kept.count_ones() <= stations
    invariant if at == from { kept == 0 } else { is_within(candidates & needs[from], kept) }
    invariant kept == candidates & needed(needs, from, at)

    wanted = kept | (candidates & needs[at])
    if wanted.count_ones() >= stations {
      chosen = trim(stations, wanted, kept)
      prove wanted == candidates & needed(needs, from, at + 1)
      proof stopping_gives_soonest(stations, candidates, needs, from, at, chosen)
      return chosen
    }

    kept = wanted
  }

  chosen = trim(stations, candidates, kept)
  proof stopping_gives_soonest(stations, candidates, needs, from, needs.size, chosen)
  chosen
}

// Drops inks from `wanted` until it just fills the press, but none of those in `kept`. The others
// are taken to be equally useful, so it doesn't matter which of them go.
pub fn trim(stations: Int, wanted: InkSet, kept: InkSet) -> InkSet {
  proved require is_within(kept, wanted), kept.count_ones() <= stations <= wanted.count_ones()
  claim is_within(kept, result) and is_within(result, wanted) and result.count_ones() == stations
  claim if wanted.count_ones() == stations { result == wanted }

  var others = wanted & ~kept
  while (kept | others).count_ones() > stations {
    invariant is_within(others, wanted & ~kept) and (kept | others).count_ones() >= stations

    others &= others - 1
  }

  kept | others
}
