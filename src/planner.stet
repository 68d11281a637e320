// Chooses the schedule for the sheet. A repeat needs no wash if it runs straight after its design's
// first job, so the search only orders the designs.
import ./designs { Designs }
import ./schedule { Schedule, listed_order, takes_at_least }
import ./search { Budget, Vectors }
import ./shop { Shop }

pub data Choice { schedule: Schedule, listed_changes: Int, orders_scored: Int }

pub fn choose(shop: Shop, budget: Budget, seed: Int, vectors: Vectors) -> Choice {
  claim result.schedule.keeps_rules(shop)
  claim takes_at_least(shop, listed_order(shop.jobs), result.schedule.changes)

  listed = Schedule.of(shop, listed_order(shop.jobs))
  listed_changes = listed.changes
  if budget == 0 {
    return Choice { schedule: listed, listed_changes, orders_scored: 0 }
  }

  designs = Designs.of(shop)
  found = search.improve(designs.shop, listed_order(designs.shop.jobs), budget, seed, vectors)
  best = listed.or_better(shop, designs.with_repeats(found.order))
  Choice { schedule: best, listed_changes, orders_scored: found.orders_scored }
}
