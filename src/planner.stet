// Chooses the schedule for the sheet. A repeat needs no wash if it runs straight after its design's
// first job, so the search only orders the designs.
import ./designs { Designs, is_repeat, without_repeats }
import ./schedule { Schedule, listed_order, takes_at_least }
import ./search { Budget, Vectors }
import ./shop { Job, Shop }

pub data Choice { schedule: Schedule, listed_changes: Int, orders_scored: Int }

pub fn choose(shop: Shop, budget: Budget, seed: Int, vectors: Vectors) -> Choice {
  claim result.schedule.keeps_rules(shop)
  claim takes_at_least(shop, listed_order(shop.jobs), result.schedule.changes)

  // The count is the search's own, so it only depends on the jobs that aren't repeats.
  spec alone = Designs.of(shop).shop
  spec searched = search.improve(alone, listed_order(alone.jobs), budget, seed, vectors)
  claim if budget > 0 {
    result.schedule.changes == searched.changes and result.orders_scored == searched.orders_scored
  }

  listed = Schedule.of(shop, listed_order(shop.jobs))
  listed_changes = listed.changes
  if budget == 0 {
    return Choice { schedule: listed, listed_changes, orders_scored: 0 }
  }

  grouped = Designs.of(shop)
  found = search.improve(grouped.shop, listed_order(grouped.shop.jobs), budget, seed, vectors)
  proof grouped.listed_takes_no_more()
  best = listed.or_better(shop, grouped.with_repeats(found.order))
  Choice { schedule: best, listed_changes, orders_scored: found.orders_scored }
}

// A file gets the count, and the number of orders scored, that it would get without its repeats.
pub proof fn repeats_cost_nothing(
  shop: Shop,
  bare: Shop,
  budget: Budget,
  seed: Int,
  vectors: Vectors,
) {
  require budget > 0, bare.has_press_of(shop), bare.jobs == without_repeats(shop.jobs)

  claim if choose(shop, budget, seed, vectors) returns ours
      and choose(bare, budget, seed, vectors) returns theirs {
    ours.schedule.changes == theirs.schedule.changes and ours.orders_scored == theirs.orders_scored
  }

  designs.no_repeats_are_left(shop.jobs)
  prove identical(Designs.of(shop).shop, Designs.of(bare).shop)
}

// Rule 7 of NOTES.md.
pub proof fn one_more_repeat_adds_no_change(
  shop: Shop,
  more: Shop,
  repeat: Job,
  budget: Budget,
  seed: Int,
  vectors: Vectors,
) {
  require budget > 0, more.has_press_of(shop), more.jobs == shop.jobs + [repeat]
  require is_repeat(repeat, shop.jobs)
  claim if choose(shop, budget, seed, vectors) returns before
      and choose(more, budget, seed, vectors) returns after {
    after.schedule.changes <= before.schedule.changes
  }

  // The jobs above the repeat are the shop's own, so both files give the search the same designs.
  prove more.jobs[..shop.jobs.size] == shop.jobs
  prove identical(Designs.of(more).shop, Designs.of(shop).shop)
}
