// Improves an order by simulated annealing. It takes every move that adds no ink changes. At first
// it also takes some that do, to get out of dead ends, and then fewer and fewer.
import parallel
import random
import ./inks { InkSet, max_inks }
import ./moves { Day, Move }
import ./ring
import ./schedule
import ./scorer
import ./shop { Shop }
import ./stack { by_loop, by_ring }

// A move that adds one change is taken once in this many times, in each stage of the search.
const odds_by_stage = [
  8, 12, 16, 24, 32, 48, 64, 96, 128, 192, 256, 512, 1024, 4096, 16_384, 65_536,
]

// The number of searches that share the budget. It's fixed, so that every machine prints the same
// sheet however many cores it has.
const searches = 4

pub type Budget = Int where it >= 0

// A processor's vectors are wide if they have 64 bytes.
pub type Vectors = narrow | wide

pub data Found { order: List<Size>, changes: Int, orders_scored: Int }

// Tries up to `budget` other orders, and returns the best. If none beats `order`, that's returned.
// Its jobs have to be in order of due day. `vectors` only affects the speed.
pub fn improve(shop: Shop, order: [Size], budget: Budget, seed: Int, vectors: Vectors) -> Found {
  problem = Problem {
    stations: min(shop.stations, max_inks),  // Any more would stay empty.
    start: shop.start(),
    needs: schedule.needs_in(shop.jobs, order),
    days: moves.open_days(order.map(job => shop.jobs[job].due)),
    order,
  }

  results = parallel.filled_by(searches, index => {
    share = budget / searches + Int(index < budget % searches)
    var rng = random.stream(seed, index)
    search(problem, share, vectors, edit rng)
  })

  best = results.min_by(found => found.changes) else panic("there are several searches")
  Found { ..best, orders_scored: results.sum(found => found.orders_scored) }
}

// Picks the smallest stack of masks that will do for the press, and the fastest way to run it.
fn search(problem: Problem, budget: Budget, vectors: Vectors, edit rng: random.Rng) -> Found {
  fits_ring = vectors is :wide and problem.needs.all(need => need.count_ones() <= ring.max_job_size)
  match problem.stations {
    1..=8 if fits_ring => anneal<8, by_ring>(problem, budget, edit rng)
    9..=16 if fits_ring => anneal<16, by_ring>(problem, budget, edit rng)
    1..=8 => anneal<8, by_loop>(problem, budget, edit rng)
    9..=16 => anneal<16, by_loop>(problem, budget, edit rng)
    17..=32 => anneal<32, by_loop>(problem, budget, edit rng)
    else => anneal<64, by_loop>(problem, budget, edit rng)
  }
}

type Problem {
  stations: Int,
  start: InkSet,
  needs: List<InkSet>,
  days: List<Day>,
  order: List<Size>,
}

simd fn anneal<n, method>(problem: Problem, budget: Budget, edit rng: random.Rng) -> Found {
  var current = scorer.new<n, method>(problem.stations, problem.start, problem.needs)
  var trail = Trail { current: problem.order, best: problem.order, moves: [] }
  var fewest = current.changes, scored = 0
  for stage, odds in odds_by_stage {
    stage_end = scored + (budget - scored) / (odds_by_stage.size - stage)
    while scored < stage_end and fewest > 0 and not problem.days.is_empty() {
      scored += 1
      move = Move.pick(edit rng, problem.days[rng.below(problem.days.size)])
      extra_changes = current.extra_changes(move)
      if not accepts(edit rng, odds, extra_changes) { continue }

      current.make(move, extra_changes)
      trail.follow(move)
      if current.changes < fewest {
        fewest = current.changes
        trail.mark_best()
      }
    }
  }

  Found { order: trail.best, changes: fewest, orders_scored: scored }
}

// Each extra change has to beat the odds.
inline fn accepts(edit rng: random.Rng, odds: Int, extra_changes: Int) -> Bool {
  for _ in 0..extra_changes {
    if rng.below(odds) != 0 { return false }
  }

  true
}

// A long order gets better so often that copying it each time would take most of the search. So the
// best order catches up by the moves that were made since, unless a copy would be quicker.
type Trail { current: List<Size>, best: List<Size>, moves: List<Move> }

// Making a move takes longer than copying 16 jobs.
fn Trail.is_full(self) -> Bool { @moves.size > @current.size / 16 }

inline fn Trail.follow(edit self, move: Move) {
  move.apply(edit @current)
  if not @is_full() { @moves.push(move) }
}

fn Trail.mark_best(edit self) {
  if @is_full() {
    @best.copy_from(@current)
  } else {
    for move in @moves { move.apply(edit @best) }
  }

  @moves.clear()
}
