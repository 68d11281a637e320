// Builds an order from the first job on, by always taking the one that best suits the inks on the
// press. That prints a whole palette at a time, which the search's short moves can't bring about.
import ./groups { end_of_rank }
import ./inks { InkSet }
import ./loading
import ./schedule { is_valid_order }
import ./shop { Shop }

// Reorders the jobs of each rank. Each is chosen from the next `reach` that are waiting.
pub fn reorder(shop: Shop, listed: [Size], reach: Int) -> List<Size> {
  proved require is_valid_order(shop.jobs, listed), reach >= 1
  claim is_valid_order(shop.jobs, result)

  ranks = listed.map(job => shop.jobs[job].rank())
  var order = listed.list()
  var needs = schedule.needs_in(shop, listed)
  var loaded = shop.starting_lineup()
  var end = 0, next_inks: InkSet = 0
  for at in 0..order.size {
    // A job only trades places with one of its own rank.
    invariant every i, job in order { job < shop.jobs.size and shop.jobs[job].rank() == ranks[i] }
    invariant every i in at..end { ranks[i] == ranks[end - 1] }

    if at == end {
      end = end_of_rank(ranks, at)
      next_inks = 0
      for need in needs[end..end_of_rank(ranks, end)] { next_inks |= need }
    }

    waiting = needs[at..end].first_items(reach)
    best = waiting.find_min_by(need => misfit(need, loaded, next_inks))
      else panic("the job at `at` is waiting")
    order.swap(at, at + best)
    needs.swap(at, at + best)
    loaded = keep_latest(shop.free_stations(), loaded | needs[at], needs[..=at])
  }

  order
}

// The share of a job's inks that aren't loaded. By their number, a small job from another palette
// would cut in. On a tie, the next rank's inks are left for last, so that they're still loaded
// then.
fn misfit(need: InkSet, loaded: InkSet, next_inks: InkSet) -> (F64, Int) {
  missing = need & ~loaded
  (F64(missing.count_ones()) / F64(max(need.count_ones(), 1)), (missing & next_inks).count_ones())
}

// Returns as many of the candidates as fit, preferring those that were used last. That's only a
// guess at the plan, which goes by jobs that aren't in order yet.
fn keep_latest(stations: Int, candidates: InkSet, done: [InkSet]) -> InkSet {
  proved require stations >= 0

  if candidates.count_ones() <= stations { return candidates }

  var kept: InkSet = 0
  for need in reverse done {
    wanted = kept | (candidates & need)
    if wanted.count_ones() >= stations { return loading.trim(stations, wanted, kept) }
    kept = wanted
  }

  loading.trim(stations, candidates, kept)
}
