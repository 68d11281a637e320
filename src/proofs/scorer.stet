// Why the stacks that a scorer stores are those of a run through all of its jobs.
//
// Each stored stack is only tied to the one beside it. So a move leaves the other pairs' ties as
// they were, and a stack that's again what it was needn't be run any further.
part of scorer

// The lists are the right size for the jobs, and each stack starts from the right masks.
spec fn Scorer.has_shape(self) -> Bool {
  pairs = (@run.needs.size + 1) / 2
  has_jobs(@run, @needs, method)
    and @run.stations == @stations
    and @run.depth == n
    and @kept.size == pairs + 1
    and @before.size == pairs + 1
    and @after.size == pairs + 1
    and @before[0][..] == level(@run.start, n)
    and @after[pairs][..] == level(0, n)
    and @kept[pairs].forward == 0
    and @focus.first <= @focus.end <= pairs
}

spec fn has_jobs(run: Run, needs: [InkSet], method: Int) -> Bool {
  run.fits() and needs.size == run.needs.size + max_places and every at, need in needs {
    need == run.need(at) and can_take(run.depth, method, run.stations, need)
  }
}

// Running the jobs at `one` and then `other` keeps that many inks, and leaves the masks `next`.
spec fn runs_pair(
  run: Run,
  one: Int,
  other: Int,
  start: [InkSet],
  next: [InkSet],
  kept: Int,
) -> Bool {
  opaque

  between = after_job(start, run.stations, run.need(one))
  next == after_job(between, run.stations, run.need(other))
    and kept == keepable(start, run.need(one)) + keepable(between, run.need(other))
}

spec fn Scorer.is_forward_at(self, pair: Int) -> Bool {
  0 <= pair < min(@kept.size, @before.size - 1)
    and runs_pair(
      @run,
      2 * pair,
      2 * pair + 1,
      @before[pair],
      @before[pair + 1],
      @kept[pair].forward,
    )
}

spec fn Scorer.is_backward_at(self, pair: Int) -> Bool {
  0 <= pair < min(@kept.size, @after.size - 1)
    and runs_pair(
      @run,
      2 * pair + 1,
      2 * pair,
      @after[pair + 1],
      @after[pair],
      @kept[pair].backward,
    )
}

// The forward stack is only kept up to the end of the focus, and the backward one back to its
// start.
spec fn Scorer.has_stacks_at(self, pair: Int) -> Bool {
  (pair >= @focus.end or @is_forward_at(pair)) and (pair < @focus.first or @is_backward_at(pair))
}

spec fn Scorer.has_stacks_outside(self, first: Int, end: Int) -> Bool {
  every pair in 0..@kept.size - 1 { first <= pair < end or @has_stacks_at(pair) }
}

spec fn Scorer.meets_outside(self, first: Int, end: Int) -> Bool {
  @before.size == @kept.size
    and @after.size == @kept.size
    and @focus.end < @kept.size
    and every pair in @focus.first..@focus.end {
      first <= pair < end or @kept[pair].across == masks.across(@before[pair], @after[pair])
    }
}

spec fn Scorer.is_right_outside(self, first: Int, end: Int) -> Bool {
  @has_shape() and @has_stacks_outside(first, end) and @meets_outside(first, end)
}

// The forward stack has reached `high`. It still has to run up to `end`, and on if it has changed.
spec fn Scorer.has_run_forward(
  self,
  forward: Stack<n, method>,
  high: Int,
  has_changed: Bool,
  end: Int,
) -> Bool {
  0 <= high <= @focus.end < @before.size
    and is_stack(forward.in_order())
    and forward.in_order() == @before[high][..]
    and every pair in 0..@focus.end {
      high <= pair < max(end, high + Int(has_changed)) or @is_forward_at(pair)
    }
}

spec fn Scorer.has_run_backward(
  self,
  backward: Stack<n, method>,
  low: Int,
  has_changed: Bool,
  first: Int,
) -> Bool {
  @focus.first <= low < @after.size
    and is_stack(backward.in_order())
    and backward.in_order() == @after[low][..]
    and every pair in @focus.first..@kept.size - 1 {
      min(first, low - Int(has_changed)) <= pair < low or @is_backward_at(pair)
    }
}

proof fn stored_forward<n, method>(scorer: Scorer<n, method>, pair: Int) {
  require scorer.has_shape(), scorer.has_stacks_outside(0, 0), 0 <= pair <= scorer.focus.end

  spec run = scorer.run
  claim scorer.before[pair][..] == run.forward(2 * pair)
  claim scorer.kept[..pair].sum(kept => Int(kept.forward)) == run.kept_before(2 * pair)

  if pair == 0 { return }
  stored_forward(scorer, pair - 1)
  prove scorer.is_forward_at(pair - 1)
}

proof fn stored_backward<n, method>(scorer: Scorer<n, method>, pair: Int) {
  require scorer.has_shape(), scorer.has_stacks_outside(0, 0)
  require scorer.focus.first <= pair < scorer.kept.size
  decreases scorer.kept.size - pair

  spec run = scorer.run
  claim scorer.after[pair][..] == run.backward(2 * pair)
  claim if pair + 1 < scorer.kept.size {
    scorer.kept[pair].backward == run.kept_after(2 * pair) - run.kept_after(2 * pair + 2)
  }

  if pair + 1 == scorer.kept.size { return }
  stored_backward(scorer, pair + 1)
  prove scorer.is_backward_at(pair)
  unfold runs_pair(
    run,
    2 * pair + 1,
    2 * pair,
    scorer.after[pair + 1],
    scorer.after[pair],
    scorer.kept[pair].backward,
  )
  score.step_back(run, 2 * pair + 1)
}

proof fn total_is_the_same<n, method>(scorer: Scorer<n, method>, pair: Int) {
  require scorer.has_shape(), scorer.has_stacks_outside(0, 0)
  require scorer.focus.first <= pair < scorer.focus.end
  claim masks.across(scorer.before[pair], scorer.after[pair]) + scorer.kept[pair].backward
    == masks.across(scorer.before[pair + 1], scorer.after[pair + 1]) + scorer.kept[pair].forward

  stored_forward(scorer, pair)
  stored_forward(scorer, pair + 1)
  stored_backward(scorer, pair)
  stored_backward(scorer, pair + 1)
  score.stacks_can_meet_anywhere(scorer.run, 2 * pair)
  score.stacks_can_meet_anywhere(scorer.run, 2 * pair + 2)
}

proof fn forward_counts_add_up<n, method>(scorer: Scorer<n, method>) {
  require scorer.is_right_outside(0, 0), scorer.focus.end == scorer.kept.size - 1
  claim scorer.run.score() == scorer.run.most_changes() - scorer.kept.sum(kept => Int(kept.forward))

  pairs = scorer.kept.size - 1
  stored_forward(scorer, pairs)
  score.stacks_can_meet_anywhere(scorer.run, 2 * pairs)
  nothing_follows_the_end(scorer.before[pairs], n)
}

proof fn nothing_follows_the_end(ours: [InkSet], depth: Int) {
  require ours.size > 0, depth > 0
  claim masks.across(ours, level(0, depth)) == 0
}

// The stacks that are stored at a move's two ends are also those of the order after it.
proof fn ends_are_unmoved<n, method>(scorer: Scorer<n, method>, move: Move, first: Int, end: Int) {
  spec run = scorer.run
  spec moved = after_move(run, move)

  require scorer.is_right_outside(0, 0),
    scorer.can_move(move.from, move.end),
    first == move.from / 2,
    end == (move.end + 1) / 2

  claim moved.fits() and moved.most_changes() == run.most_changes()
  claim scorer.before[first][..] == moved.forward(2 * first) and is_stack(scorer.before[first])
  claim scorer.after[end][..] == moved.backward(2 * end) and is_stack(scorer.after[end])
  claim moved.kept_before(2 * first) + scorer.kept[first].across + run.kept_after(2 * first)
    == run.kept(2 * first)
  claim moved.kept_after(2 * end) == run.kept_after(2 * end)

  moves.keeps_every_job(move, run.needs)
  score.same_in_any_order(run, moved)
  score.same_before(run, moved, 2 * first)
  score.same_after(run, moved, 2 * end)
  stored_forward(scorer, first)
  stored_backward(scorer, first)
  stored_backward(scorer, end)
  score.forward_is_stack(run, 2 * first)
  score.backward_is_stack(run, 2 * end)
}

proof fn reads_moved_job<n, method>(scorer: Scorer<n, method>, move: Move, place: Int) {
  require scorer.has_shape(), move.end <= scorer.run.needs.size, 0 <= place < max_places

  spec need = scorer.needs[move.from / 2 * 2 + move.places()[place]]
  claim need == after_move(scorer.run, move).need(move.from / 2 * 2 + place)
  claim can_take(n, method, scorer.stations, need)
}

proof fn only_the_move_is_stale<n, method>(
  was: Scorer<n, method>,
  now: Scorer<n, method>,
  move: Move,
  first: Int,
  end: Int,
) {
  require was.is_right_outside(0, 0),
    was.can_move(move.from, move.end),
    first == move.from / 2,
    end == (move.end + 1) / 2
  require now.needs == move.applied(was.needs), now.run == after_move(was.run, move)
  require now.stations == was.stations,
    now.before == was.before,
    now.after == was.after,
    now.kept == was.kept,
    now.focus == was.focus
  claim now.is_right_outside(first, end)
    and is_stack(now.before[first])
    and is_stack(now.after[end])

  ends_are_unmoved(was, move, first, end)
  prove every at in 0..now.needs.size { now.run.need(at) == was.run.need(move.origin(at)) }
  prove every pair in 0..now.kept.size - 1 {
    first <= pair < end
      or (now.is_forward_at(pair) == was.is_forward_at(pair)
        and now.is_backward_at(pair) == was.is_backward_at(pair))
  } by {
    prove now.run.need(2 * pair) == was.run.need(2 * pair)
      and now.run.need(2 * pair + 1) == was.run.need(2 * pair + 1)
  }
}
