// The small edits to an order that the search tries. Each stays among jobs of one rank.
import random
import ./groups { Group }

part proofs/moves

// No move covers more jobs than this, so it takes no longer to score on a very full day.
pub const max_span = 48

// The most jobs that a move carries along together.
const max_block = 4

// Rearranges the jobs at from..end. Its kind is a row in a table, since a processor can't predict
// a branch on a random choice.
pub type Move { pub readonly from: Size, pub readonly end: Size, layout: Size }
  claim @layout < layout_count and @end - @from == span_of(@layout) and @from % 2 == @layout % 2

// A move's places are counted from the start of the pair of jobs that it begins in.
pub const max_places = 64
pub type Place = u8 where it < max_places

// A move turns its span around, swaps its ends, or carries a block from one end to the other.
const kinds = 2 + 2 * max_block

// For each span, kind and start within a pair, the place that each job comes from.
const layouts = all_layouts()
const layout_count = (max_span - 1) * kinds * 2

type Layouts { rows: [[Place; max_places]; layout_count] }
  claim every row in 0..layout_count { is_shuffle(@rows[row], row % 2, span_of(row)) }

fn span_of(row: Size) -> Int { 2 + row / 2 / kinds }

// The places in the span are shuffled, and the others are left alone.
spec fn is_shuffle(places: [Place], start: Int, size: Int) -> Bool {
  places.all_distinct(place => place) and every at, place in places {
    if start <= at < start + size { start <= place < start + size } else { place == at }
  }
}

fn all_layouts() -> Layouts {
  var rows = [[Place(0); max_places]; layout_count]
  for row in 0..layout_count { rows[row] = layout(span_of(row), row / 2 % kinds, row % 2) }

  Layouts { rows }
}

fn layout(size: Int, kind: Int, start: Int) -> [Place; max_places] {
  claim is_shuffle(result, start, size)

  var places = [Place(0); max_places]
  for place in 0..max_places { places[place] = u8(place) }
  edit span = places[start..start + size]
  match kind {
    0 => span.reverse()
    1 => span.swap(0, size - 1)
    else => {
      block = min(kind / 2, size)
      if kind % 2 == 0 { span.rotate_left(block) } else { span.rotate_right(block) }
    }
  }

  places
}

pub inline fn Move.pick(edit rng: random.Rng, group: Group) -> Move {
  claim group.from <= result.from and result.end <= group.end

  span = 2 + rng.below(min(group.end - group.from, max_span) - 1)
  from = group.from + rng.below(group.end - group.from - span + 1)
  block = 1 + rng.below(min(span - 1, max_block))
  choice = rng.below(4)
  kind = choice % 2 + choice / 2 * 2 * block
  Move { from, end: from + span, layout: ((span - 2) * kinds + kind) * 2 + from % 2 }
}

// The range of pairs that the move has jobs in.
pub inline fn Move.pairs(self) -> (Size, Size) { (@from / 2, (@end + 1) / 2) }

// After the move, the job at place i is the one that was at places[i].
pub inline fn Move.places(self) -> [Place] { layouts.rows[@layout][..] }

// The position that the job at `at` has come from.
pub spec fn Move.origin(self, at: Int) -> Int {
  opaque
  spec place = at - @from / 2 * 2
  claim if 0 <= place < max_places { result == @from / 2 * 2 + @places()[place] }
  claim if @from <= at < @end { @from <= result < @end } else { result == at }

  first = @from / 2 * 2
  if first <= at < first + max_places { first + layouts.rows[@layout][at - first] } else { at }
}

// The order after the move.
pub spec fn Move.applied<T: Exact>(self, order: [T]) -> [T] {
  opaque

  claim result.size == order.size
  claim if @end <= order.size {
    every at in 0..order.size { identical(result[at], order[@origin(at)]) }
  }

  if @end <= order.size { range_list(0, order.size).map(at => order[@origin(at)]) } else { order }
}

// `order` has an item for every job.
pub inline fn Move.apply<T: Plain>(self, edit order: [T]) {
  proved require @end <= order.size
  claim identical(order, @applied(old order))

  edit rest = order[@from / 2 * 2..]
  size = @end - @from / 2 * 2
  places = @places()

  // Most moves that are made are short, and take just a shuffle of two vectors.
  if size <= 16 <= rest.size {
    var was = [rest[0]; 16], moved = [rest[0]; 16]
    for i in 0..16 { was[i] = rest[i] }
    for i in 0..16 { moved[i] = was[Int(places[i] % 16)] }
    for i in 0..16 { rest[i] = moved[i] }
  } else {
    var was = [rest[0]; max_places]
    for i in 0..size { was[i] = rest[i] }
    for i in 0..size { rest[i] = was[places[i]] }
  }
}
