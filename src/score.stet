// An order's score, as stacks of masks work it out, and the proof that it's the number of changes
// in the plan that's proved best. None of this is built into the program.
import ./fewest_changes { added, are_all_soonest, loads, needed, needed_from_front }
import ./inks { InkSet }
import ./masks {
  across, after_job, either_stack_can_run, is_stack, keepable, limit, pair_limit, stays_a_stack,
}
import ./press_rules { changes, is_within, lineup_after }

// Jobs in some order, on a press that's followed with stacks of `depth` masks.
pub spec data Run { stations: Int, depth: Int, start: InkSet, needs: List<InkSet> }

pub spec fn Run.fits(self) -> Bool {
  @depth > 0
    and @start.count_ones() <= @stations <= @depth
    and every need in @needs { need.count_ones() <= @stations }
}

// Jobs with no inks come after the last.
pub spec fn Run.need(self, at: Int) -> InkSet { @needs.get(at) else 0 }

// A stack whose masks are all the same.
pub spec fn level(set: InkSet, depth: Int) -> [InkSet] {
  opaque

  claim result.size == max(depth, 0) and every mask in result { mask == set }

  range_list(0, depth).map(_ => set)
}

// The stack that has run the jobs before `at`.
pub spec fn Run.forward(self, at: Int) -> [InkSet] {
  claim result.size == max(@depth, 0)

  if at <= 0 {
    level(@start, @depth)
  } else {
    after_job(@forward(at - 1), @stations, @need(at - 1))
  }
}

// The stack that has run the others, from the last one back.
pub spec fn Run.backward(self, at: Int) -> [InkSet] {
  decreases @needs.size - at
  claim result.size == max(@depth, 0)

  if at >= @needs.size {
    level(0, @depth)
  } else {
    after_job(@backward(at + 1), @stations, @need(at))
  }
}

pub spec fn Run.kept_before(self, at: Int) -> Int {
  if at <= 0 {
    0
  } else {
    @kept_before(at - 1) + keepable(@forward(at - 1), @need(at - 1))
  }
}

pub spec fn Run.kept_after(self, at: Int) -> Int {
  decreases @needs.size - at

  if at >= @needs.size { 0 } else { @kept_after(at + 1) + keepable(@backward(at + 1), @need(at)) }
}

// How many inks needn't be loaded, as counted by two stacks that meet at `at`.
pub spec fn Run.kept(self, at: Int) -> Int {
  @kept_before(at) + across(@forward(at), @backward(at)) + @kept_after(at)
}

// The changes there would be if no ink were kept, which is the same for any order of the jobs.
pub spec fn Run.most_changes(self) -> Int {
  used = @start | needed(@needs, 0, @needs.size)
  @needs.sum(need => need.count_ones()) - (min(@stations, used.count_ones()) - @start.count_ones())
}

pub spec fn Run.score(self) -> Int {
  opaque

  @most_changes() - @kept(0)
}

pub proof fn score_is_plans_count(run: Run, plan: [InkSet]) {
  require run.fits(), are_all_soonest(run.stations, run.start, run.needs, plan)
  claim run.score() == changes(run.start, plan, run.needs.size)

  counts_later_loads(run, plan, 0)
  across_level(run.start, run.backward(0))
  fills_the_press(run, plan, run.needs.size)
}

pub proof fn stacks_can_meet_anywhere(run: Run, at: Int) {
  require run.fits(), at >= 0
  claim run.score() == run.most_changes() - run.kept(at)

  if at == 0 { return }
  stacks_can_meet_anywhere(run, at - 1)
  forward_is_stack(run, at - 1)
  backward_is_stack(run, at)
  step_back(run, at - 1)
  either_stack_can_run(run.forward(at - 1), run.backward(at), run.stations, run.need(at - 1))
}

pub proof fn level_is_stack(set: InkSet, depth: Int) {
  require 0 < depth, set.count_ones() <= depth
  claim is_stack(level(set, depth))

  prove limit(level(set, depth), u64.max_value(), 0) == set.count_ones()
}

pub proof fn forward_is_stack(run: Run, at: Int) {
  require run.fits()
  claim is_stack(run.forward(at))

  if at <= 0 {
    level_is_stack(run.start, run.depth)
  } else {
    forward_is_stack(run, at - 1)
    stays_a_stack(run.forward(at - 1), run.stations, run.need(at - 1))
  }
}

pub proof fn backward_is_stack(run: Run, at: Int) {
  require run.fits()
  decreases run.needs.size - at
  claim is_stack(run.backward(at))

  if at >= run.needs.size {
    level_is_stack(0, run.depth)
  } else {
    backward_is_stack(run, at + 1)
    stays_a_stack(run.backward(at + 1), run.stations, run.need(at))
  }
}

// The jobs with no inks can be run like any other, since they leave an empty stack as it is.
pub proof fn step_back(run: Run, at: Int) {
  require run.fits()
  claim run.backward(at) == after_job(run.backward(at + 1), run.stations, run.need(at))
  claim run.kept_after(at) == run.kept_after(at + 1) + keepable(run.backward(at + 1), run.need(at))
}

pub proof fn same_before(run: Run, other: Run, at: Int) {
  require other == Run { ..run, needs: other.needs },
    every i in 0..at { other.need(i) == run.need(i) }
  claim other.forward(at) == run.forward(at) and other.kept_before(at) == run.kept_before(at)

  if at > 0 { same_before(run, other, at - 1) }
}

pub proof fn same_after(run: Run, other: Run, at: Int) {
  require other == Run { ..run, needs: other.needs }, other.needs.size == run.needs.size
  require every i in at..run.needs.size { other.need(i) == run.need(i) }
  decreases run.needs.size - at
  claim other.backward(at) == run.backward(at) and other.kept_after(at) == run.kept_after(at)

  if at < run.needs.size { same_after(run, other, at + 1) }
}

pub proof fn same_in_any_order(run: Run, other: Run) {
  require other == Run { ..run, needs: other.needs }, is_permutation(other.needs, run.needs)
  claim other.most_changes() == run.most_changes()

  ours = needed(run.needs, 0, run.needs.size)
  theirs = needed(other.needs, 0, other.needs.size)
  has_all_needed(run.needs, run.needs.size, ours)
  has_all_needed(run.needs, run.needs.size, theirs)
  has_all_needed(other.needs, other.needs.size, ours)
  has_all_needed(other.needs, other.needs.size, theirs)
  prove is_within(ours, theirs) and is_within(theirs, ours)
  prove ours == theirs
}

proof fn has_all_needed(needs: [InkSet], to: Int, set: InkSet) {
  require 0 <= to <= needs.size
  claim is_within(needed(needs, 0, to), set) == every i in 0..to { is_within(needs[i], set) }

  if to > 0 { has_all_needed(needs, to - 1, set) }
}

// The backward stack knows how many more inks the plan loads, from what's on the press now.
proof fn counts_later_loads(run: Run, plan: [InkSet], at: Int) {
  require run.fits(),
    are_all_soonest(run.stations, run.start, run.needs, plan),
    0 <= at <= run.needs.size
  decreases run.needs.size - at
  claim loads(run.start, plan, run.needs.size) - loads(run.start, plan, at)
    == run.needs[at..].sum(need => need.count_ones())
      - run.kept_after(at)
      - keepable(run.backward(at), lineup_after(run.start, plan, at))

  before = lineup_after(run.start, plan, at)
  if at == run.needs.size {
    prove limit(run.backward(at), before, 0) == 0
    return
  }

  counts_later_loads(run, plan, at + 1)
  later = run.backward(at + 1)
  backward_is_stack(run, at + 1)
  masks_are_runs_of_jobs(run, at + 1)
  prove every to in at + 1..=run.needs.size {
    serves_best(run.stations, before, run.needs[at], plan[at], needed(run.needs, at + 1, to))
  } by {
    needed_from_front(run.needs, at, to)
    unfold serves_best(run.stations, before, run.needs[at], plan[at], needed(run.needs, at + 1, to))
  }

  plan_keeps_as_many(run.stations, before, run.needs[at], plan[at], later)
  loads_what_it_lacks(before, run.needs[at], plan[at])
}

proof fn masks_are_runs_of_jobs(run: Run, at: Int) {
  require run.fits(), 0 <= at <= run.needs.size
  decreases run.needs.size - at
  claim every mask in run.backward(at) {
    any to in at..=run.needs.size { mask == needed(run.needs, at, to) }
  }

  if at == run.needs.size { return }
  masks_are_runs_of_jobs(run, at + 1)
  prove needed(run.needs, at, at + 1) == run.needs[at]
  prove every to in at + 1..=run.needs.size {
    needed(run.needs, at, to) == run.needs[at] | needed(run.needs, at + 1, to)
  } by {
    needed_from_front(run.needs, at, to)
  }
}

// Of the inks that are needed `soon`, the lineup keeps all that it had, or all that it has room
// for.
spec fn serves_best(
  stations: Int,
  before: InkSet,
  need: InkSet,
  lineup: InkSet,
  soon: InkSet,
) -> Bool {
  opaque

  is_within((before | need) & (need | soon), lineup)
    or (is_within(lineup, need | soon) and lineup.count_ones() == stations)
}

// The plan chooses its lineup now, where a stack would put the choice off, and loses nothing by it.
proof fn plan_keeps_as_many(
  stations: Int,
  before: InkSet,
  need: InkSet,
  lineup: InkSet,
  later: [InkSet],
) {
  require is_stack(later),
    before.count_ones() <= stations <= later.size,
    need.count_ones() <= stations
  require is_within(need, lineup), is_within(lineup, before | need), lineup.count_ones() <= stations
  require every mask in later { serves_best(stations, before, need, lineup, mask) }
  claim keepable(later, need) + keepable(after_job(later, stations, need), before)
    == (before & need).count_ones() + keepable(later, lineup)

  ours = level(before, later.size)
  level_is_stack(before, later.size)
  either_stack_can_run(ours, later, stations, need)
  across_level(before, after_job(later, stations, need))
  prove keepable(ours, need) == limit(ours, need, 0)

  next = after_job(ours, stations, need)
  free = stations - need.count_ones()
  prove every t in 0..later.size {
    next[t] == if t < free { need | before } else { need }
  }

  prove every t in 0..later.size {
    every l in 0..later.size { keepable(later, lineup) <= pair_limit(next, later, t, l) }
  } by {
    counts_in_mask(stations, before, need, lineup, later[l])
    prove limit(later, lineup, l) <= pair_limit(next, later, t, l)
  }

  prove every l in 0..later.size { across(next, later) <= limit(later, lineup, l) } by {
    counts_in_mask(stations, before, need, lineup, later[l])
    prove pair_limit(next, later, 0, l) <= limit(later, lineup, l)
      or (free < later.size and pair_limit(next, later, free, l) <= limit(later, lineup, l))
  }
}

proof fn counts_in_mask(stations: Int, before: InkSet, need: InkSet, lineup: InkSet, mask: InkSet) {
  require is_within(need, lineup), is_within(lineup, before | need), lineup.count_ones() <= stations
  require serves_best(stations, before, need, lineup, mask)
  claim (mask & lineup).count_ones() == min(
    ((need | before) & mask).count_ones(),
    stations - need.count_ones() + (need & mask).count_ones(),
  )
  claim (need & mask).count_ones() <= (mask & lineup).count_ones()
  claim need.count_ones() > 0 or ((need | before) & mask).count_ones() <= before.count_ones()

  count_splits(need & mask, mask & lineup)
  count_splits((mask & lineup) & ~(need & mask), lineup & ~need)
  count_splits(mask & lineup, (need | before) & mask)
  prove need.count_ones() > 0 or need == 0
  if need == 0 { count_splits((need | before) & mask, before) }
  if is_within(lineup, need | mask) { prove (mask & lineup) & ~(need & mask) == lineup & ~need }
  if is_within((before | need) & (need | mask), lineup) {
    prove (need | before) & mask == mask & lineup
  }
}

proof fn count_splits(part: InkSet, whole: InkSet) {
  require is_within(part, whole)
  claim whole.count_ones() == part.count_ones() + (whole & ~part).count_ones()
}

proof fn loads_what_it_lacks(before: InkSet, need: InkSet, lineup: InkSet) {
  require is_within(need, lineup), is_within(lineup, before | need)
  claim added(before, lineup) == need.count_ones() - (before & need).count_ones()
}

proof fn across_level(set: InkSet, theirs: [InkSet]) {
  require theirs.size > 0
  claim across(level(set, theirs.size), theirs) == keepable(theirs, set)

  ours = level(set, theirs.size)
  prove every l in 0..theirs.size { pair_limit(ours, theirs, 0, l) == limit(theirs, set, l) }
}

// The plan has every ink that has been used so far, unless the press is full.
proof fn fills_the_press(run: Run, plan: [InkSet], at: Int) {
  require run.fits(),
    are_all_soonest(run.stations, run.start, run.needs, plan),
    0 <= at <= run.needs.size

  spec used = run.start | needed(run.needs, 0, at)
  spec lineup = lineup_after(run.start, plan, at)
  claim is_within(lineup, used) and (lineup == used or lineup.count_ones() == run.stations)
  claim lineup.count_ones() == min(run.stations, used.count_ones())

  if at == 0 { return }
  fills_the_press(run, plan, at - 1)
  before = lineup_after(run.start, plan, at - 1)
  count_splits(before, before | run.needs[at - 1])
  prove is_within(lineup, before | run.needs[at - 1])
  prove used == (run.start | needed(run.needs, 0, at - 1)) | run.needs[at - 1]
  count_splits(lineup, used)
}
