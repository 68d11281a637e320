// Counts the ink changes for an order, and how many more a move would take.
//
// It stores what a stack of masks has when it's run forward from the first job, and backward from
// the last. A move is scored by running both stacks on from its two ends until they meet, so no job
// outside it is looked at. Only a move that's made has to be followed further.
//
// Jobs are taken in pairs, so that the two stacks always have as far to go, and only half as many
// are stored. Pair p is the jobs 2p and 2p + 1.
import ./inks { InkSet }
import ./moves { Move, max_places }
import ./ring
import ./score
import ./stack { InkCount, Stack }

pub type Scorer<n, method> {
  stations: InkCount,
  needs: List<InkSet>,        // Jobs with no inks come after the last, for a move to read.
  before: List<[InkSet; n]>,  // The forward stack where each pair starts, and after the last.
  after: List<[InkSet; n]>,   // The backward stack at the same places.
  kept: List<Kept>,           // So is this.
  pub readonly changes: Int,
}

// How many inks needn't be loaded. All that the order keeps is `across` at any one place, with
// `forward` for the pairs before it and `backward` for the rest.
data Kept { forward: u8 = 0, backward: u8 = 0, across: u8 = 0 }

pub simd fn new<n, method>(
  stations: InkCount,
  start: InkSet,
  needs: [InkSet],
) -> Scorer<n, method> {
  require start.count_ones() <= stations <= n
  require every need in needs { need.count_ones() <= stations }
  require if method == stack.by_ring {
    n <= 16 and every need in needs { need.count_ones() <= ring.max_job_size }
  }

  pairs = needs.size.ceil_div(2)
  var scorer: Scorer<n, method> = Scorer {
    stations,
    needs: List.filled_by(needs.size + max_places, at => needs.get(at) else 0),
    before: List.filled(pairs + 1, [start; n]),
    after: List.filled(pairs + 1, [InkSet(0); n]),
    kept: List.filled(pairs + 1, Kept {}),
    changes: 0,
  }

  scorer.rescore(0, pairs)
  var used = start
  for need in needs { used |= need }

  // Every load takes a wash, apart from those into empty stations, whose number no order alters.
  loads = needs.sum(need => need.count_ones()) - scorer.kept.sum(kept => Int(kept.forward))
  scorer.changes = loads - (min(stations, used.count_ones()) - start.count_ones())
  scorer
}

// Returns how many more changes there would be after the move. It's negative for a better order.
pub inline fn Scorer.extra_changes(self, move: Move) -> Int {
  (first, end) = move.pairs()
  needs = @needs[2 * first..2 * first + max_places]
  places = move.places()[..2 * (end - first)]
  var forward = stack.of<n, method>(@before[first]), backward = stack.of<n, method>(@after[end])
  var extra = Int(@kept[first].across)
  for step, kept in @kept[first..end] {
    extra += kept.backward
      - forward.run_job(@stations, needs[places[step]])
      - backward.run_job(@stations, needs[places[places.size - 1 - step]])
  }

  extra - forward.kept_across(backward)
}

// `extra_changes` is the move's score.
pub inline fn Scorer.make(edit self, move: Move, extra_changes: Int) {
  move.apply(edit @needs)
  @changes += extra_changes
  (first, end) = move.pairs()
  @rescore(first, end)
}

// Runs both stacks over the pairs first..end, and on until each is again what it was.
inline fn Scorer.rescore(edit self, first: Size, end: Size) {
  pairs = @kept.size - 1
  var forward = stack.of<n, method>(@before[first]), high = first, high_changed = true
  var backward = stack.of<n, method>(@after[end]), low = end, low_changed = true

  // Each job has to wait for the one before, so two stacks take little longer than one.
  while high < pairs and low > 0 and (high < end or (high_changed & low_changed)) {
    high_changed = @run_forward(edit forward, high)
    low_changed = @run_backward(edit backward, low - 1)
    (low, high) = (low - 1, high + 1)
  }

  while high < pairs and (high < end or high_changed) {
    high_changed = @run_forward(edit forward, high)
    high += 1
  }

  while low > 0 and (low > first or low_changed) {
    low_changed = @run_backward(edit backward, low - 1)
    low -= 1
  }

  // What's kept across `high` hasn't changed, and the total is the same at every place.
  var across = Int(@kept[high].across)
  for pair in reverse low..high {
    edit kept = @kept[pair]
    across += Int(kept.forward) - kept.backward
    kept.across = u8(across)
  }
}

// Runs a pair and stores the stack after it. Returns whether that has changed.
inline fn Scorer.run_forward(edit self, edit forward: Stack<n, method>, pair: Size) -> Bool {
  kept = forward.run_job(@stations, @needs[2 * pair])
  @kept[pair].forward = u8(kept + forward.run_job(@stations, @needs[2 * pair + 1]))
  store(edit @before[pair + 1], forward.masks())
}

inline fn Scorer.run_backward(edit self, edit backward: Stack<n, method>, pair: Size) -> Bool {
  kept = backward.run_job(@stations, @needs[2 * pair + 1])
  @kept[pair].backward = u8(kept + backward.run_job(@stations, @needs[2 * pair]))
  store(edit @after[pair], backward.masks())
}

inline fn store<n>(edit stored: [InkSet; n], masks: [InkSet; n]) -> Bool {
  changed = stack.differ(stored, masks)
  stored = masks
  changed
}
