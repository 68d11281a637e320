// Turns a proposed order into what the sheet prints. Callers prove that the order is valid. It's
// checked here too, so that the sheet is still safe while the search is being changed.
import ./fewest_changes { are_all_soonest }
import ./inks { InkSet }
import ./loading
import ./press_rules { can_run, changes, never_empties }
import ./shop { Job, Shop }

pub data Schedule {
  order: List<Size>,      // Positions in the shop's list of jobs.
  lineups: List<InkSet>,  // The inks on the free stations during each of those jobs.
  changes: Int,           // With the set-up's.
}

// Rules 1 to 5 and 10 of NOTES.md hold, and the count is right.
pub spec fn Schedule.keeps_rules(self, shop: Shop) -> Bool {
  is_valid_order(shop.jobs, @order)
    and can_run(shop.free_stations(), needs_of(shop, @order), @lineups)
    and (every lineup in @lineups { lineup & shop.reserved.inks == 0 })
    and never_empties(shop.starting_lineup(), @lineups)
    and @changes == shop.set_up_washes() + changes(shop.starting_lineup(), @lineups, @order.size)
    and takes_at_least(shop, @order, @changes)
}

// However the free stations are loaded after the set-up, this order takes at least `count` changes.
pub spec fn takes_at_least(shop: Shop, order: [Size], count: Int) -> Bool {
  every other: List<InkSet> {
    if can_run(shop.free_stations(), needs_of(shop, order), other) {
      count <= shop.set_up_washes() + changes(shop.starting_lineup(), other, order.size)
    }
  }
}

pub fn Schedule.of(shop: Shop, order: [Size]) -> Schedule {
  proved require is_valid_order(shop.jobs, order)
  claim result.order == order and result.keeps_rules(shop)
  claim are_all_soonest(
    shop.free_stations(),
    shop.starting_lineup(),
    needs_of(shop, order),
    result.lineups,
  )
  claim never panics
  claim terminates

  if not check_order(shop.jobs, order) { panic("the order loses a job or runs one out of turn") }
  lineups = loading.plan(shop.free_stations(), shop.starting_lineup(), needs_in(shop, order))
  proof fewest_changes.adds_no_other_ink(
    shop.free_stations(),
    shop.starting_lineup(),
    needs_of(shop, order),
    lineups,
    shop.reserved.inks,
    order.size,
  )
  count = shop.set_up_washes() + loading.count_changes(shop.starting_lineup(), lineups)
  Schedule { order, changes: count, lineups }
}

// Only changes to the proposed order if that really takes fewer changes, whatever it was scored at.
pub fn Schedule.or_better(take self, shop: Shop, proposed: [Size]) -> Schedule {
  proved require @keeps_rules(shop), is_valid_order(shop.jobs, proposed)
  claim result.keeps_rules(shop)
  claim takes_at_least(shop, @order, result.changes)
    and takes_at_least(shop, proposed, result.changes)
  claim result.changes < @changes or result == self
  claim result.changes == min(@changes, Schedule.of(shop, proposed).changes)

  other = Schedule.of(shop, proposed)
  if other.changes < @changes { other } else { self }
}

// The jobs day by day, with each day's rush jobs first, and otherwise in the owner's order.
pub fn listed_order(jobs: [Job]) -> List<Size> {
  claim is_valid_order(jobs, result)
  claim every later in 0..result.size {
    every earlier in 0..later {
      goes_before(jobs[result[earlier]], jobs[result[later]]) or result[earlier] < result[later]
    }
  }

  var order: List<Size> = List.filled_by(jobs.size, i => i)
  order.sort_by_int(i => jobs[i].rank())
  order
}

pub fn needs_in(shop: Shop, order: [Size]) -> List<InkSet> {
  require every job in order { job < shop.jobs.size }
  claim result == needs_of(shop, order)

  order.map(job => shop.free_inks(shop.jobs[job]))
}

// The unreserved inks of each job in the order.
pub spec fn needs_of(shop: Shop, order: [Size]) -> [InkSet] {
  order.map(job => if job < shop.jobs.size { shop.free_inks(shop.jobs[job]) } else { 0 })
}

pub spec fn goes_before(one: Job, other: Job) -> Bool {
  one.due < other.due or (one.due == other.due and one.is_rush and not other.is_rush)
}

// Every job runs once, and none runs after one that it has to go before.
pub spec fn is_valid_order(jobs: [Job], order: [Size]) -> Bool {
  order.size == jobs.size
    and (every job in order { job < jobs.size })
    and every later in 0..order.size {
      every earlier in 0..later {
        order[earlier] != order[later] and not goes_before(jobs[order[later]], jobs[order[earlier]])
      }
    }
}

fn check_order(jobs: [Job], order: [Size]) -> Bool {
  claim result == is_valid_order(jobs, order)
  claim never panics

  if order.size != jobs.size { return false }
  var has_run = List.filled(jobs.size, false)
  for at, job in order {
    invariant every i in 0..at { order[i] < jobs.size and has_run[order[i]] }

    if job >= jobs.size or has_run[job] { return false }
    if at > 0 and jobs[job].rank() < jobs[order[at - 1]].rank() { return false }
    has_run[job] = true
  }

  true
}
