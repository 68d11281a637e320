// Why the order that the search returns is valid, and is the one that was scored.
part of search

spec fn Problem.run(self, depth: Int, order: [Size]) -> Run {
  Run { stations: @stations, depth, start: @start, needs: needs_of(@shop, order) }
}

spec fn have_same_rank(jobs: [Job], one: Size, other: Size) -> Bool {
  one < jobs.size and other < jobs.size and jobs[one].rank() == jobs[other].rank()
}

spec fn has_one_rank(jobs: [Job], order: [Size], group: Group) -> Bool {
  group.end <= order.size
    and every at in group.from..group.end { have_same_rank(jobs, order[at], order[group.from]) }
}

// The order has the same jobs as the first one, and the same rank at each position.
spec fn Problem.allows(self, order: [Size]) -> Bool {
  order.size == @order.size
    and is_permutation(order, @order)
    and every at, job in order { have_same_rank(@shop.jobs, job, @order[at]) }
}

spec fn replayed(order: [Size], made: [Move]) -> [Size] {
  claim result.size == order.size

  last = made.last() else return order
  last.applied(replayed(order, made[..made.size - 1]))
}

proof fn move_keeps_the_ranks(problem: Problem, order: [Size], group: Group, move: Move) {
  require problem.allows(order),
    has_one_rank(problem.shop.jobs, problem.order, group),
    group.from <= move.from,
    move.end <= group.end
  claim problem.allows(move.applied(order))
  claim needs_of(problem.shop, move.applied(order)) == move.applied(needs_of(problem.shop, order))

  moves.keeps_every_job(move, order)
}

proof fn score_is_an_answer(problem: Problem, depth: Int, order: [Size]) {
  spec run = problem.run(depth, order)

  require problem.allows(order), problem.run(depth, problem.order).fits()

  claim problem.is_answer(order, run.score())

  permutation_distinct(order, problem.order, job => job)
  prove every plan: List<InkSet> {
    if are_all_soonest(run.stations, run.start, run.needs, plan) {
      run.score() == press_rules.changes(run.start, plan, order.size)
    }
  } by {
    score.score_is_plans_count(run, plan)
  }
}

proof fn spare_stations_stay_empty(stations: Int, start: InkSet, needs: [InkSet], plan: [InkSet]) {
  require are_all_soonest(stations, start, needs, plan)
  claim are_all_soonest(min(stations, max_inks), start, needs, plan)
}
