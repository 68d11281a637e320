// The small edits to an order that the search tries. Each stays among jobs of one rank.
import random
import ./groups { Group }

part proofs/moves

// No move covers more jobs than this, so it takes no longer to score on a very full day.
pub const max_span = 48

// A move turns its span around, swaps its ends, or carries a block from one end to the other.
table Kind       | block: Int {
  turn_around    | 0
  swap_ends      | 0
  one_to_end     | 1
  one_to_front   | 1
  two_to_end     | 2
  two_to_front   | 2
  three_to_end   | 3
  three_to_front | 3
  four_to_end    | 4
  four_to_front  | 4
}

// A move draws a size of block, from one up, and then one of the four kinds in that row.
const kinds_by_block: [[Kind; 4]; 4] = [
  [:turn_around, :swap_ends, :one_to_end, :one_to_front],
  [:turn_around, :swap_ends, :two_to_end, :two_to_front],
  [:turn_around, :swap_ends, :three_to_end, :three_to_front],
  [:turn_around, :swap_ends, :four_to_end, :four_to_front],
]

// Rearranges the jobs at from..end. It does so by a row of `layouts`, since a processor can't
// predict a branch on a random choice.
pub type Move { pub readonly from: Size, pub readonly end: Size, row: Size }
  claim @row < layout_count
  claim Layout.of_row(@row).span == @end - @from and Layout.of_row(@row).offset == @from % 2

// A move's places are counted from the start of the pair of jobs that it begins in.
pub const max_places = 64
pub type Place = u8 where it < max_places

// What a move does to its places. `offset` is the place where its span starts, which is 0 or 1.
data Layout { span: Int, kind: Kind, offset: Int }

// Layouts are numbered by span, from 2 up, then by kind, and then by offset. Only these three
// declarations know that.
const layout_count = (max_span - 1) * Kind.all.size * 2

inline fn Layout.row(self) -> Int { ((@span - 2) * Kind.all.size + Int(@kind)) * 2 + @offset }

fn Layout.of_row(row: Size) -> Layout {
  Layout {
    span: 2 + row / 2 / Kind.all.size,
    kind: Kind.all[row / 2 % Kind.all.size],
    offset: row % 2,
  }
}

// For each layout, the place that each job comes from.
const layouts = all_layouts()

type Layouts { rows: [[Place; max_places]; layout_count] }
  claim every row in 0..layout_count {
    is_shuffle(@rows[row], Layout.of_row(row).offset, Layout.of_row(row).span)
  }

// The places in the span are shuffled, and the others are left alone.
spec fn is_shuffle(places: [Place], offset: Int, span: Int) -> Bool {
  places.all_distinct(place => place) and every at, place in places {
    if offset <= at < offset + span { offset <= place < offset + span } else { place == at }
  }
}

fn all_layouts() -> Layouts {
  var rows = [[Place(0); max_places]; layout_count]
  for row in 0..layout_count { rows[row] = Layout.of_row(row).places() }

  Layouts { rows }
}

fn Layout.places(self) -> [Place; max_places] {
  claim is_shuffle(result, @offset, @span)

  var places = [Place(0); max_places]
  for place in 0..max_places { places[place] = u8(place) }
  edit moved = places[@offset..@offset + @span]
  block = min(@kind.block, @span)  // A block that's too large has a row, but is never picked.
  match @kind {
    :turn_around => moved.reverse()
    :swap_ends => moved.swap(0, @span - 1)
    :one_to_end | :two_to_end | :three_to_end | :four_to_end => moved.rotate_left(block)
    :one_to_front | :two_to_front | :three_to_front | :four_to_front => moved.rotate_right(block)
  }

  places
}

pub inline fn Move.pick(edit rng: random.Rng, group: Group) -> Move {
  claim group.from <= result.from and result.end <= group.end

  span = 2 + rng.below(min(group.size(), max_span) - 1)
  from = group.from + rng.below(group.size() - span + 1)
  kinds = kinds_by_block[rng.below(min(span - 1, kinds_by_block.size))]
  kind = kinds[rng.below(kinds.size)]
  Move { from, end: from + span, row: Layout { span, kind, offset: from % 2 }.row() }
}

// The range of pairs that the move has jobs in.
pub inline fn Move.pairs(self) -> (Size, Size) { (@from / 2, (@end + 1) / 2) }

// After the move, the job at place i is the one that was at places[i].
pub inline fn Move.places(self) -> [Place] { layouts.rows[@row][..] }

// The position that the job at `at` has come from.
pub spec fn Move.origin(self, at: Int) -> Int {
  opaque
  spec place = at - @from / 2 * 2
  claim if 0 <= place < max_places { result == @from / 2 * 2 + @places()[place] }
  claim if @from <= at < @end { @from <= result < @end } else { result == at }

  first = @from / 2 * 2
  if first <= at < first + max_places { first + layouts.rows[@row][at - first] } else { at }
}

// The order after the move.
pub spec fn Move.applied<T: Exact>(self, order: [T]) -> [T] {
  opaque

  claim result.size == order.size
  claim if @end <= order.size {
    every at in 0..order.size { identical(result[at], order[@origin(at)]) }
  }

  if @end <= order.size { range_list(0, order.size).map(at => order[@origin(at)]) } else { order }
}

// `order` has an item for every job.
pub inline fn Move.apply<T: Plain>(self, edit order: [T]) {
  proved require @end <= order.size
  claim identical(order, @applied(old order))

  edit rest = order[@from / 2 * 2..]
  size = @end - @from / 2 * 2
  places = @places()

  // Most moves that are made are short, and take just a shuffle of two vectors.
  if size <= 16 <= rest.size {
    var was = [rest[0]; 16], moved = [rest[0]; 16]
    for i in 0..16 { was[i] = rest[i] }
    for i in 0..16 { moved[i] = was[Int(places[i] % 16)] }
    for i in 0..16 { rest[i] = moved[i] }
  } else {
    var was = [rest[0]; max_places]
    for i in 0..size { was[i] = rest[i] }
    for i in 0..size { rest[i] = was[places[i]] }
  }
}
