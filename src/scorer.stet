// Counts the ink changes for an order, and how many more a move would take.
//
// It stores what a stack of masks has when it's run forward from the first job, and backward from
// the last. A move is scored by running both stacks on from its two ends until they meet, so no job
// outside it is looked at. Only a move that's made has to be followed further.
//
// That could be to both ends of the order, since a stack never forgets a change if the jobs always
// leave a station free. So moves stay within a *focus*, and are only followed to its ends. The
// stacks catch up when the focus moves.
//
// Jobs are taken in pairs, so that the two stacks always have as far to go, and only half as many
// are stored. Pair p is the jobs 2p and 2p + 1.
import ./fewest_changes { needed }
import ./groups { Group }
import ./inks { InkSet }
import ./masks { after_job, is_stack, keepable }
import ./moves { Move, max_places }
import ./ring
import ./score { Run, level }
import ./stack { InkCount, Stack, can_take }

part proofs/scorer

pub type Scorer<n, method> {
  stations: InkCount,
  needs: List<InkSet>,        // Jobs with no inks come after the last, for a move to read.
  before: List<[InkSet; n]>,  // The forward stack where each pair starts, and after the last.
  after: List<[InkSet; n]>,   // The backward stack at the same places.
  kept: List<Kept>,           // So is this.
  focus: Focus,
  pub readonly changes: Int,
  pub readonly run: ProofOnly<Run>,
}

// How many inks needn't be loaded. All that the order keeps is `across` at any one place, with
// `forward` for the pairs before it and `backward` for the rest.
data Kept { forward: u8 = 0, backward: u8 = 0, across: u8 = 0 }

// The pairs first..end. Forward stacks after them, and backward ones before them, may be stale.
data Focus { first: Size, end: Size }

// The jobs at from..end are within the focus.
pub spec fn Scorer.can_move(self, from: Int, end: Int) -> Bool {
  2 * @focus.first <= from and end <= min(2 * @focus.end, @run.needs.size)
}

// All that a move within the focus reads is right for the order as it now is.
pub spec fn Scorer.is_current(self) -> Bool { @changes == @run.score() and @is_right_outside(0, 0) }

pub spec fn after_move(run: Run, move: Move) -> Run {
  Run { ..run, needs: move.applied(run.needs) }
}

pub simd fn new<n, method>(
  stations: InkCount,
  start: InkSet,
  needs: [InkSet],
) -> Scorer<n, method> {
  require start.count_ones() <= stations <= n
  require every need in needs { need.count_ones() <= stations }
  require if method == stack.by_ring {
    n <= 16 and every need in needs { need.count_ones() <= ring.max_job_size }
  }

  claim result.is_current() and result.run == Run { stations, depth: n, start, needs }
  claim result.can_move(0, needs.size)

  pairs = needs.size.ceil_div(2)
  var scorer: Scorer<n, method> = Scorer {
    stations,
    needs: List.filled_by(needs.size + max_places, at => needs.get(at) else 0),
    before: List.filled(pairs + 1, [start; n]),
    after: List.filled(pairs + 1, [InkSet(0); n]),
    kept: List.filled(pairs + 1, Kept {}),
    focus: Focus { first: 0, end: pairs },
    changes: 0,
    run: proof_only(Run { stations, depth: n, start, needs }),
  }

  prove scorer.before[0][..] == level(start, n) and scorer.after[pairs][..] == level(0, n)
  proof score.level_is_stack(start, n)
  proof score.level_is_stack(0, n)
  scorer.rescore(0, pairs)
  var used = start
  for at, need in needs {
    invariant used == start | needed(needs, 0, at)

    used |= need
  }

  proof forward_counts_add_up(scorer)

  // Every load takes a wash, apart from those into empty stations, whose number no order alters.
  loads = needs.sum(need => need.count_ones()) - scorer.kept.sum(kept => Int(kept.forward))
  scorer.changes = loads - (min(stations, used.count_ones()) - start.count_ones())
  scorer
}

// Takes as long as running all the jobs from the old focus to the new one.
pub simd fn Scorer.focus_on(edit self, group: Group) {
  proved require @is_current(), group.end <= @run.needs.size
  claim @is_current() and @can_move(group.from, group.end) and @run == old @run

  wanted = Focus { first: group.from / 2, end: (group.end + 1) / 2 }
  both = Focus { first: min(@focus.first, wanted.first), end: max(@focus.end, wanted.end) }
  proof stored_forward(self, both.first)
  proof stored_backward(self, both.end)
  proof score.forward_is_stack(@run, 2 * both.first)
  proof score.backward_is_stack(@run, 2 * both.end)
  @focus = both
  @rescore(both.first, both.end)
  @focus = wanted
}

// Returns how many more changes there would be after the move. It's negative for a better order.
pub inline fn Scorer.extra_changes(self, move: Move) -> Int {
  proved require @is_current(), @can_move(move.from, move.end)
  claim result == after_move(@run, move).score() - @changes

  (first, end) = move.pairs()
  spec moved = after_move(@run, move)
  proof ends_are_unmoved(self, move, first, end)
  needs = @needs[2 * first..2 * first + max_places]
  places = move.places()[..2 * (end - first)]
  var forward = stack.of<n, method>(@before[first]), backward = stack.of<n, method>(@after[end])
  var extra = Int(@kept[first].across)
  for step, kept in @kept[first..end] {
    spec low = 2 * first + step
    spec high = 2 * end - step

    invariant forward.in_order() == moved.forward(low) and is_stack(forward.in_order())
    invariant backward.in_order() == moved.backward(high) and is_stack(backward.in_order())
    invariant extra + moved.kept_before(low) + moved.kept_after(high)
      == @run.kept(2 * first) - @run.kept_after(2 * (first + step)) + @run.kept_after(2 * end)

    proof stored_backward(self, first + step)
    proof score.step_back(moved, 2 * end - step - 1)
    proof reads_moved_job(self, move, step)
    proof reads_moved_job(self, move, places.size - 1 - step)
    extra += kept.backward
      - forward.run_job(@stations, needs[places[step]])
      - backward.run_job(@stations, needs[places[places.size - 1 - step]])
  }

  proof score.stacks_can_meet_anywhere(@run, 2 * first)
  proof score.stacks_can_meet_anywhere(moved, first + end)
  extra - forward.kept_across(backward)
}

// `extra_changes` is the move's score.
pub inline fn Scorer.make(edit self, move: Move, extra_changes: Int) {
  proved require @is_current(), @can_move(move.from, move.end)
  proved require extra_changes == after_move(@run, move).score() - @changes
  claim @is_current() and @run == after_move(old @run, move)
  claim @focus == old @focus

  (first, end) = move.pairs()
  spec was = self
  move.apply(edit @needs)
  @changes += extra_changes
  @run = proof_only(after_move(@run, move))
  proof only_the_move_is_stale(was, self, move, first, end)
  @rescore(first, end)
}

// Runs both stacks over the pairs first..end, and on until each is again what it was, or is at
// the end of the focus.
inline fn Scorer.rescore(edit self, first: Size, end: Size) {
  proved require @focus.first <= first <= end <= @focus.end, @is_right_outside(first, end)
  proved require is_stack(@before[first]), is_stack(@after[end])
  claim @is_right_outside(0, 0) and @run == old @run and @changes == old @changes
  claim @focus == old @focus

  focus = @focus
  var forward = stack.of<n, method>(@before[first]), high = first, high_changed = true
  var backward = stack.of<n, method>(@after[end]), low = end, low_changed = true

  // Each job has to wait for the one before, so two stacks take little longer than one.
  while high < focus.end and low > focus.first and (high < end or (high_changed & low_changed)) {
    invariant @has_run_forward(forward, high, high_changed, end)
    invariant @has_run_backward(backward, low, low_changed, first)

    high_changed = @run_forward(edit forward, high)
    low_changed = @run_backward(edit backward, low - 1)
    (low, high) = (low - 1, high + 1)
  }

  while high < focus.end and (high < end or high_changed) {
    invariant @has_run_forward(forward, high, high_changed, end)

    high_changed = @run_forward(edit forward, high)
    high += 1
  }

  while low > focus.first and (low > first or low_changed) {
    invariant @has_run_forward(forward, high, high_changed, end)
    invariant @has_run_backward(backward, low, low_changed, first)
    invariant @meets_outside(min(first, low), max(end, high + Int(high_changed)))

    low_changed = @run_backward(edit backward, low - 1)
    low -= 1
  }

  if high == focus.end {
    @kept[high].across = u8(forward.kept_across(stack.of<n, method>(@after[high])))
  }

  // What's kept across `high` is right, and the total is the same at every place.
  var across = Int(@kept[high].across)
  for pair in reverse low..high {
    invariant @meets_outside(low, pair) and across == @kept[pair].across

    proof total_is_the_same(self, pair)
    edit kept = @kept[pair]
    across += Int(kept.forward) - kept.backward
    kept.across = u8(across)
  }
}

// Runs a pair and stores the stack after it. Returns whether that has changed.
inline fn Scorer.run_forward(edit self, edit forward: Stack<n, method>, pair: Size) -> Bool {
  proved require @has_shape(), pair + 1 < @kept.size
  proved require is_stack(forward.in_order()), forward.in_order() == @before[pair][..]
  claim is_stack(forward.in_order()) and forward.in_order() == @before[pair + 1][..]
  claim @is_forward_at(pair) and result == (@before[pair + 1] != old @before[pair + 1])
  claim @before == (old @before).with_item_at(pair + 1, @before[pair + 1])
  claim @kept
    == (old @kept).with_item_at(pair, Kept { ..old @kept[pair], forward: @kept[pair].forward })

  kept = forward.run_job(@stations, @needs[2 * pair])
  @kept[pair].forward = u8(kept + forward.run_job(@stations, @needs[2 * pair + 1]))
  store(edit @before[pair + 1], forward.masks())
}

inline fn Scorer.run_backward(edit self, edit backward: Stack<n, method>, pair: Size) -> Bool {
  proved require @has_shape(), pair + 1 < @kept.size
  proved require is_stack(backward.in_order()), backward.in_order() == @after[pair + 1][..]
  claim is_stack(backward.in_order()) and backward.in_order() == @after[pair][..]
  claim @is_backward_at(pair) and result == (@after[pair] != old @after[pair])
  claim @after == (old @after).with_item_at(pair, @after[pair])
  claim @kept
    == (old @kept).with_item_at(pair, Kept { ..old @kept[pair], backward: @kept[pair].backward })

  kept = backward.run_job(@stations, @needs[2 * pair + 1])
  @kept[pair].backward = u8(kept + backward.run_job(@stations, @needs[2 * pair]))
  store(edit @after[pair], backward.masks())
}

inline fn store<n>(edit stored: [InkSet; n], masks: [InkSet; n]) -> Bool {
  changed = stack.differ(stored, masks)
  stored = masks
  changed
}
