import random
import ./loading
import ./model { FewInks, FewStations }
import ./stack { by_loop, by_ring }

test "an order's score is the fewest changes of any plan" (
  stations: FewStations,
  loaded: FewInks,
  jobs: List<FewInks>,
) {
  start = model.cut_to_fit(loaded, stations)
  needs = jobs.map(job => model.cut_to_fit(job, stations))
  expected = model.fewest_changes(stations, start, needs)
  expect new<8, by_loop>(stations, start, needs).changes == expected
  expect new<16, by_loop>(stations, start, needs).changes == expected
  expect new<8, by_ring>(stations, start, needs).changes == expected
}

// Some inks are far more common than others, so that they wait for both short and long times.
fn skewed_inks_up_to(edit rng: random.Rng, palette: Int, most: Int) -> InkSet {
  var set: InkSet = 0
  for _ in 0..rng.below(most + 1) { set |= u64(1) << (63 - rng.below(1 + rng.below(palette))) }
  set
}

// A Scorer has no `==`, since one of its fields is only for proofs. These are all the others.
fn Scorer.stores_same_as(self, other: Scorer<n, method>) -> Bool {
  (@stations, @needs, @changes) == (other.stations, other.needs, other.changes)
    and (@before, @after, @kept, @focus) == (other.before, other.after, other.kept, other.focus)
}

// Makes moves in a random order, and compares each score with the plan that's proved best.
fn check_edits<n, method>(stations: Int, seed: u32) {
  var rng = random.new(seed)
  palette = rng.between(stations, 64)
  most = rng.between(1, if method == by_loop { stations } else { min(stations, ring.max_job_size) })
  start = skewed_inks_up_to(edit rng, palette, stations)
  var needs = List<InkSet>()
  for _ in 0..30 + rng.below(2) { needs.push(skewed_inks_up_to(edit rng, palette, most)) }

  var scorer = new<n, method>(stations, start, needs)
  whole = Group { from: 0, end: needs.size }
  for _ in 0..6 {
    check_move(edit scorer, start, edit needs, Move.pick(edit rng, whole))
    expect scorer.stores_same_as(new<n, method>(stations, start, needs))
  }

  // The stacks go stale outside each focus, and have to catch up wherever the next one is.
  for _ in 0..3 {
    from = rng.below(needs.size - 1)
    group = Group { from, end: min(from + 2 + rng.below(8), needs.size) }
    scorer.focus_on(group)
    for _ in 0..2 {
      check_move(edit scorer, start, edit needs, Move.pick(edit rng, group))
    }
  }

  scorer.focus_on(whole)
  expect scorer.stores_same_as(new<n, method>(stations, start, needs))
}

fn check_move<n, method>(
  edit scorer: Scorer<n, method>,
  start: InkSet,
  edit needs: List<InkSet>,
  move: Move,
) {
  move.apply(edit needs)
  expected = loading.count_changes(start, loading.plan(scorer.stations, start, needs))
  extra_changes = scorer.extra_changes(move)
  expect scorer.changes + extra_changes == expected

  scorer.make(move, extra_changes)
  expect scorer.changes == expected
}

test "an edit scores the same as planning the whole order again" (seed: u32) {
  check_edits<8, by_loop>(1 + Int(seed) % 8, seed)
}

test "so it does on a large press, with every mask in use or not" {
  seed = u32(each(0..8))
  check_edits<16, by_loop>(each(9, 16), seed)
  check_edits<32, by_loop>(18 + 2 * Int(seed), seed)
  check_edits<64, by_loop>(36 + 4 * Int(seed), seed)
}

test "so it does with the ring" (seed: u32) {
  check_edits<8, by_ring>(1 + Int(seed) % 8, seed)
  check_edits<16, by_ring>(9 + Int(seed) % 8, seed)
}
