// Improves an order by simulated annealing. It takes every move that adds no ink changes. At first
// it also takes some that do, to get out of dead ends, and then fewer and fewer.
import parallel
import random
import ./fewest_changes { are_all_soonest }
import ./greedy
import ./groups { Group, open_groups }
import ./inks { InkSet, max_inks }
import ./moves { Move }
import ./pacing { Pool }
import ./press_rules
import ./ring
import ./schedule { Schedule, is_valid_order, needs_of }
import ./score { Run }
import ./scorer { Scorer }
import ./shop { Job, Shop }
import ./stack { by_loop, by_ring }

part proofs/search

// The number of searches that share the budget. It's fixed, so that every machine prints the same
// sheet however many cores it has.
const searches = 4

pub type Budget = Int where it >= 0

// A processor's vectors are wide if they have 64 bytes.
pub type Vectors = narrow | wide

// `changes` is the sheet's count, so it includes the set-up's washes.
pub data Found { order: List<Size>, changes: Int, orders_scored: Int }

// What one of the searches ends with. An order's score is its changes after the set-up.
data Attempt { order: List<Size>, score: Int, orders_scored: Int }

// Tries up to `budget` other orders, and returns the best. If none beats `order`, that's returned.
// `vectors` only affects the speed.
pub fn improve(shop: Shop, order: [Size], budget: Budget, seed: Int, vectors: Vectors) -> Found {
  proved require is_valid_order(shop.jobs, order)
  claim is_valid_order(shop.jobs, result.order)
  claim result.changes <= Schedule.of(shop, order).changes by {
    spare_stations_stay_empty(
      shop.free_stations(),
      shop.starting_lineup(),
      needs_of(shop, order),
      Schedule.of(shop, order).lineups,
    )
  }

  // The fast score is the count of the plan that's proved best.
  claim result.changes == Schedule.of(shop, result.order).changes by {
    // The search leaves out any stations past the 64th, which doesn't change the plan.
    spare_stations_stay_empty(
      shop.free_stations(),
      shop.starting_lineup(),
      needs_of(shop, result.order),
      Schedule.of(shop, result.order).lineups,
    )
  }

  // The first search starts from `order`, and wins any tie. The others start from a greedy order,
  // which looks at no more jobs than the budget has orders.
  given = Problem.of(shop, order)
  built = Problem.of(shop, greedy.reorder(shop, order, max(budget / max(order.size, 1), 1)))
  attempts = parallel.filled_by(searches, index => {
    share = budget / searches + Int(index < budget % searches)
    var rng = random.stream(seed, index)
    search(if index == 0 { given } else { built }, share, vectors, edit rng)
  })

  best = attempts.min_by(attempt => attempt.score) else panic("there are several searches")
  Found {
    order: best.order,
    changes: shop.set_up_washes() + best.score,
    orders_scored: attempts.sum(attempt => attempt.orders_scored),
  }
}

// Picks the smallest stack of masks that will do for the press, and the fastest way to run it.
fn search(problem: Problem, budget: Budget, vectors: Vectors, edit rng: random.Rng) -> Attempt {
  claim problem.is_answer(result.order, result.score) and problem.is_no_worse(result.score)

  fits_ring = vectors is :wide and problem.needs.all(need => need.count_ones() <= ring.max_job_size)
  match problem.stations {
    0..=8 if fits_ring => anneal<8, by_ring>(problem, budget, edit rng)
    9..=16 if fits_ring => anneal<16, by_ring>(problem, budget, edit rng)
    0..=8 => anneal<8, by_loop>(problem, budget, edit rng)
    9..=16 => anneal<16, by_loop>(problem, budget, edit rng)
    17..=32 => anneal<32, by_loop>(problem, budget, edit rng)
    else => anneal<64, by_loop>(problem, budget, edit rng)
  }
}

// What a search starts from. It only sees the free stations, as the set-up leaves them.
type Problem {
  stations: Int,
  start: InkSet,
  needs: List<InkSet>,
  groups: List<Group>,
  order: List<Size>,
  shop: ProofOnly<Shop>,
}
  claim is_valid_order(@shop.jobs, @order) and @needs == needs_of(@shop, @order)
  claim every group in @groups { has_one_rank(@shop.jobs, @order, group) }

fn Problem.of(shop: Shop, order: [Size]) -> Problem {
  proved require is_valid_order(shop.jobs, order)

  Problem {
    stations: min(shop.free_stations(), max_inks),  // Any more would stay empty.
    start: shop.starting_lineup(),
    needs: schedule.needs_in(shop, order),
    groups: open_groups(order.map(job => shop.jobs[job].rank())),
    order,
    shop: proof_only(shop),
  }
}

// The order is valid, and keeping the inks that are needed soonest takes that many changes.
spec fn Problem.is_answer(self, order: [Size], count: Int) -> Bool {
  is_valid_order(@shop.jobs, order) and every plan: List<InkSet> {
    if are_all_soonest(@stations, @start, needs_of(@shop, order), plan) {
      count == press_rules.changes(@start, plan, order.size)
    }
  }
}

// The order that the search starts from takes at least that many changes.
spec fn Problem.is_no_worse(self, count: Int) -> Bool {
  every plan: List<InkSet> {
    if are_all_soonest(@stations, @start, @needs, plan) {
      count <= press_rules.changes(@start, plan, @order.size)
    }
  }
}

simd fn anneal<n, method>(problem: Problem, budget: Budget, edit rng: random.Rng) -> Attempt {
  claim problem.is_answer(result.order, result.score) and problem.is_no_worse(result.score)

  var walk = start_walk<n, method>(problem)
  open_jobs = problem.groups.sum(group => group.size())
  rounds = if open_jobs == 0 { 0 } else { pacing.count_rounds(budget, problem.order.size) }
  var for_rounds = Pool { moves: budget, shares: rounds }
  for round in 0..rounds {
    invariant walk.is_sound(problem)

    if walk.fewest == 0 { break }
    odds = pacing.odds_in(round, rounds)
    var for_groups = Pool { moves: for_rounds.draw(1), shares: open_jobs }
    for group in problem.groups {
      walk.try_moves(problem, group, for_groups.draw(group.size()), odds, edit rng)
    }
  }

  proof score_is_an_answer(problem, n, problem.order)    // The score to beat is a plan's count.
  proof score_is_an_answer(problem, n, walk.trail.best)  // So is the best one.
  Attempt { order: walk.trail.best, score: walk.fewest, orders_scored: walk.scored }
}

// How far a search has got. `scorer` is for the trail's current order, and `fewest` is the score of
// its best one.
type Walk<n, method> { scorer: Scorer<n, method>, trail: Trail, fewest: Int, scored: Int }

spec fn Walk.is_sound(self, problem: Problem) -> Bool {
  @scorer.is_current()
    and @scorer.run == problem.run(n, @trail.current)
    and problem.allows(@trail.current)
    and problem.allows(@trail.best)
    and @fewest == problem.run(n, @trail.best).score() <= problem.run(n, problem.order).score()
}

inline fn start_walk<n, method>(problem: Problem) -> Walk<n, method> {
  claim result.is_sound(problem)

  first = scorer.new<n, method>(problem.stations, problem.start, problem.needs)
  trail = Trail { current: problem.order, best: problem.order, moves: [] }
  Walk { fewest: first.changes, scorer: first, trail, scored: 0 }
}

// One group's turn. It ends early if an order is found that can't be beaten.
inline fn Walk.try_moves(
  edit self,
  problem: Problem,
  group: Group,
  count: Int,
  odds: Int,
  edit rng: random.Rng,
) {
  proved require @is_sound(problem), has_one_rank(problem.shop.jobs, problem.order, group)
  claim @is_sound(problem)

  @scorer.focus_on(group)
  turn_end = @scored + count
  while @scored < turn_end and @fewest > 0 {
    invariant @is_sound(problem) and @scorer.can_move(group.from, group.end)

    @scored += 1
    move = Move.pick(edit rng, group)
    extra_changes = @scorer.extra_changes(move)
    if not accepts(edit rng, odds, extra_changes) { continue }

    proof move_keeps_the_ranks(problem, @trail.current, group, move)
    @scorer.make(move, extra_changes)
    @trail.follow(move)
    if @scorer.changes < @fewest {
      @fewest = @scorer.changes
      @trail.mark_best()
    }
  }
}

// Each extra change has to beat the odds.
inline fn accepts(edit rng: random.Rng, odds: Int, extra_changes: Int) -> Bool {
  for _ in 0..extra_changes {
    if rng.below(odds) != 0 { return false }
  }

  true
}

// A long order gets better so often that copying it each time would take most of the search. So the
// best order catches up by the moves that were made since, unless a copy would be quicker.
type Trail { current: List<Size>, best: List<Size>, moves: List<Move> }
  claim @best.size == @current.size and every move in @moves { move.end <= @current.size }
  claim is_full(@moves, @current) or replayed(@best, @moves) == @current

// Making a move takes longer than copying 16 jobs.
fn is_full(made: [Move], order: [Size]) -> Bool { made.size > order.size / 16 }

inline fn Trail.follow(edit self, move: Move) {
  proved require move.end <= @current.size
  claim @current == move.applied(old @current) and @best == old @best

  move.apply(edit @current)
  if not is_full(@moves, @current) { @moves.push(move) }
}

fn Trail.mark_best(edit self) {
  claim @best == @current and @current == old @current

  if is_full(@moves, @current) {
    @best.copy_from(@current)
  } else {
    for at, move in @moves {
      invariant @best == replayed(old @best, @moves[..at])

      move.apply(edit @best)
    }
  }

  @moves.clear()
}
