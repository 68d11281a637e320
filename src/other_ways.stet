// The proof that it loses nothing to do the set-up first, and then plan only the free stations.
//
// Take any other steps that keep the reservations. Each of their washes either removes a misplaced
// ink, or takes an unreserved ink off a free station, but never both. All the misplaced inks are
// gone by the first job, and what's on the free stations at each job is a plan like any other.
import ./inks { Ink, InkSet }
import ./press_rules { can_run, changes, is_within, lineup_after }
import ./printer {
  Step, can_follow, can_print, has_inks, ink_on, keeps_reservations, no_way_has_fewer, washes,
}
import ./reservations { Reservations }
import ./schedule { needs_of, takes_at_least }
import ./shadowing { no_shortcut }
import ./shop { Shop }

pub proof fn none_does_better(shop: Shop, order: [Size], count: Int) {
  require order.size == shop.jobs.size, takes_at_least(shop, order, count)
  claim no_way_has_fewer(shop, order, count)

  prove every steps: List<Step> {
    every pauses: List<Int> {
      if can_print(shop, order, steps, pauses) { count <= washes(steps) }
    }
  } by {
    one_way(shop, order, count, steps, pauses)
  }
}

proof fn one_way(shop: Shop, order: [Size], count: Int, steps: [Step], pauses: [Int]) {
  require order.size == shop.jobs.size, takes_at_least(shop, order, count)
  require can_print(shop, order, steps, pauses)
  claim count <= washes(steps)

  plan = pauses.map(pause => on_free(shop, steps[..pause]))
  needs = needs_of(shop, order)
  prove every at, pause in pauses {
    is_within(needs[at], plan[at])
      and plan[at].count_ones() <= shop.free_stations()
      and misplaced(shop, steps[..pause]) == 0
  } by {
    while_printing(shop, steps[..pause], shop.jobs[order[at]].inks)
  }

  // So it's one of the plans that `count` is known to be no worse than.
  prove can_run(shop.free_stations(), needs, plan)
  if pauses.last() is some(last) { pays_for_both(shop, steps, pauses, plan, pauses.size, last) }
}

// Each station's ink after the steps.
spec fn held(shop: Shop, steps: [Step]) -> [Ink?] {
  range_list(0, shop.stations).map(at => ink_on(shop, steps, at + 1))
}

spec fn on_free(shop: Shop, steps: [Step]) -> InkSet { shop.reserved.free_inks(held(shop, steps)) }

spec fn misplaced(shop: Shop, steps: [Step]) -> Int {
  shop.reserved.count_misplaced(held(shop, steps))
}

// The first `done` steps have a wash for each misplaced ink that's gone, for each change of the
// plan in its first `jobs` jobs, and for each ink that has left the free stations since.
proof fn pays_for_both(
  shop: Shop,
  steps: [Step],
  pauses: [Int],
  plan: [InkSet],
  jobs: Int,
  done: Int,
) {
  require can_follow(shop, steps), 0 <= done <= steps.size, 0 <= jobs <= pauses.size == plan.size
  require every at, pause in pauses {
    0 <= pause <= steps.size
      and (at == 0 or pauses[at - 1] <= pause)
      and plan[at] == on_free(shop, steps[..pause])
  }

  require jobs == 0 or pauses[jobs - 1] <= done
  claim shop.reserved.count_misplaced(shop.loaded)
      - misplaced(shop, steps[..done])
      + changes(shop.starting_lineup(), plan, jobs)
      + (lineup_after(shop.starting_lineup(), plan, jobs)
        & ~on_free(shop, steps[..done])).count_ones()
    <= washes(steps[..done])
  decreases jobs + done

  if jobs > 0 and pauses[jobs - 1] == done {
    pays_for_both(shop, steps, pauses, plan, jobs - 1, done)
  } else if done > 0 {
    earlier = steps[..done - 1]
    pays_for_both(shop, steps, pauses, plan, jobs, done - 1)
    one_step(shop, earlier, steps[done - 1])
    no_shortcut(
      lineup_after(shop.starting_lineup(), plan, jobs),
      on_free(shop, earlier),
      on_free(shop, steps[..done]),
    )
  } else {
    empty_stations_add_nothing(shop.reserved, shop.loaded, held(shop, steps[..done]))
  }
}

proof fn one_step(shop: Shop, earlier: [Step], step: Step) {
  spec later = earlier + [step]

  require 1 <= step.station <= shop.stations, step.washed == ink_on(shop, earlier, step.station)

  claim misplaced(shop, earlier)
      - misplaced(shop, later)
      + (on_free(shop, earlier) & ~on_free(shop, later)).count_ones()
    <= washes(later) - washes(earlier)

  one_station(shop.reserved, held(shop, earlier), held(shop, later), step.station - 1)
}

proof fn one_station(reserved: Reservations, before: [Ink?], after: [Ink?], at: Int) {
  require 0 <= at < before.size == after.size
  require every i in 0..before.size { i == at or before[i] == after[i] }

  spec lost = reserved.free_inks(before) & ~reserved.free_inks(after)
  claim reserved.count_misplaced(before) - reserved.count_misplaced(after) + lost.count_ones()
    <= Int(before[at] is not none)

  mends_one_at_most(reserved, before, after, at)
  prove every ink: Ink {
    if has_bit(lost, ink) { before[at] == ink and reserved.are_both_free(at + 1, ink) }
  }

  if lost != 0 { inks.without_lowest(lost) }
}

proof fn mends_one_at_most(reserved: Reservations, before: [Ink?], after: [Ink?], at: Int) {
  require before.size == after.size, every i in 0..before.size { i == at or before[i] == after[i] }
  claim reserved.count_misplaced(before) - reserved.count_misplaced(after)
    <= Int(0 <= at < before.size and not reserved.allows(at + 1, before[at]))

  if before.size > 0 {
    mends_one_at_most(reserved, before[..before.size - 1], after[..after.size - 1], at)
  }
}

proof fn empty_stations_add_nothing(reserved: Reservations, first: [Ink?], all: [Ink?]) {
  require first.size <= all.size
  require every at, ink in all {
    if at < first.size { ink == first[at] } else { ink is none }
  }

  claim reserved.free_inks(all) == reserved.free_inks(first)
  claim reserved.count_misplaced(all) == reserved.count_misplaced(first)

  if all.size > first.size {
    empty_stations_add_nothing(reserved, first, all[..all.size - 1])
  }
}

proof fn while_printing(shop: Shop, steps: [Step], set: InkSet) {
  require keeps_reservations(shop, steps), has_inks(shop, steps, set)
  claim is_within(set & ~shop.reserved.inks, on_free(shop, steps))
  claim on_free(shop, steps).count_ones() <= shop.free_stations() and misplaced(shop, steps) == 0

  shop.reserved.the_rest_are_free(shop.stations, shop.stations)
  prove every at, ink in held(shop, steps) { shop.reserved.allows(at + 1, ink) } by {
    is_allowed(shop, steps, at + 1)
  }

  none_is_misplaced(shop.reserved, held(shop, steps))
  prove every station in 1..=shop.stations {
    ink_on(shop, steps, station) == held(shop, steps)[station - 1]
  }

  prove every ink: Ink {
    if has_bit(set, ink) and not has_bit(shop.reserved.inks, ink) {
      has_bit(on_free(shop, steps), ink)
    }
  }

  missing = set & ~shop.reserved.inks & ~on_free(shop, steps)
  if missing != 0 { inks.without_lowest(missing) }
}

proof fn is_allowed(shop: Shop, steps: [Step], station: Int) {
  require keeps_reservations(shop, steps)
  claim shop.reserved.allows(station, ink_on(shop, steps, station))

  ink = ink_on(shop, steps, station) else return
  if shop.reserved.station_of[ink] is some(own) {
    prove shop.reserved.by_station.get(own) == :only(ink)
  }
}

proof fn none_is_misplaced(reserved: Reservations, all: [Ink?]) {
  require every at, ink in all { reserved.allows(at + 1, ink) }
  claim reserved.count_misplaced(all) == 0

  if all.size > 0 { none_is_misplaced(reserved, all[..all.size - 1]) }
}
