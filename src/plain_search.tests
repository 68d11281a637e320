// The search, written plainly. It has the same starts and random choices as search.improve, and
// scores each order from scratch with the plan that's proved best. Tuning mustn't make them differ.
import random
import ./greedy
import ./loading
import ./search { Found }
import ./shop { Shop }

const odds_by_stage = [
  8, 16, 32, 64, 128, 256, 512, 1024, 2048, 4096, 8192, 16_384, 32_768, 65_536, 65_536, 65_536,
]

pub fn improve(shop: Shop, order: [Size], budget: Int, seed: Int) -> Found {
  built = greedy.reorder(shop, order, max(budget / max(order.size, 1), 1))
  results = List.filled_by(4, index => {
    start = if index == 0 { order } else { built[..] }
    anneal(shop, start, budget / 4 + Int(index < budget % 4), random.stream(seed, index))
  })

  best = results.min_by(found => found.changes) else panic("there are four searches")
  Found { ..best, orders_scored: results.sum(found => found.orders_scored) }
}

fn anneal(shop: Shop, listed: [Size], budget: Int, take rng: random.Rng) -> Found {
  kinds = listed.map(job => (shop.jobs[job].due, shop.jobs[job].is_rush))
  open_kinds = kinds.filter(kind => kinds.count(other => other == kind) >= 2)
  var order = listed.list(), changes = count_changes(shop, listed), scored = 0
  var best = Found { order, changes, orders_scored: 0 }
  if open_kinds.is_empty() { return best }

  rounds = max(budget / (4 * listed.size), 1)
  for round in 1..=rounds {
    odds = odds_by_stage[(round * odds_by_stage.size).ceil_div(rounds) - 1]
    var moves_left = (budget - scored) / (rounds - round + 1)
    for kind in Set.of(open_kinds) {
      from = kinds.find(kind) else panic("some job is of that kind")
      size = kinds.count(other => other == kind)
      turn = moves_left * size / kinds[from..].count(other => open_kinds.has(other))
      moves_left -= turn
      for _ in 0..turn {
        if best.changes == shop.set_up_washes() { break }
        scored += 1
        var tried = copy order
        rearrange(edit rng, edit tried[from..from + size])

        tried_changes = count_changes(shop, tried)
        var extra = tried_changes - changes
        while extra > 0 and rng.below(odds) == 0 { extra -= 1 }
        if extra <= 0 { (order, changes) = (tried, tried_changes) }
        if changes < best.changes { best = Found { order, changes, orders_scored: 0 } }
      }
    }
  }

  Found { ..best, orders_scored: scored }
}

fn rearrange(edit rng: random.Rng, edit day: [Size]) {
  size = 2 + rng.below(min(day.size, 48) - 1)
  from = rng.below(day.size - size + 1)
  block = 1 + rng.below(min(size - 1, 4))
  edit span = day[from..from + size]
  match rng.below(4) {
    0 => span.reverse()
    1 => span.swap(0, size - 1)
    2 => span.rotate_left(block)
    else => span.rotate_right(block)
  }
}

fn count_changes(shop: Shop, order: [Size]) -> Int {
  needs = order.map(job => shop.free_inks(shop.jobs[job]))
  lineups = loading.plan(shop.free_stations(), shop.starting_lineup(), needs)
  shop.set_up_washes() + loading.count_changes(shop.starting_lineup(), lineups)
}
