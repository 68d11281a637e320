// The small edits to an order that the search tries. Each stays within one due day.
import random

// No move covers more jobs than this, so it takes no longer to score on a very full day.
pub const max_span = 48

// The most jobs that a move carries along together.
const max_block = 4

// The positions from..end in an order, whose jobs have the same due day.
pub data Day { from: Size, end: Size } where from + 2 <= end

pub type Kind = turn_around | swap_ends | rotate(Size)

// Rearranges the jobs at from..end.
pub data Move { from: Size, end: Size, kind: Kind }

// Finds the days that have a choice of order. Each is listed once for each of its jobs, so that a
// day that's picked at random gets its share of the search.
pub fn open_days<T: Equal + Copy>(due_days: [T]) -> List<Day> {
  var days = List<Day>(), from = 0
  for end in 1..=due_days.size {
    if end < due_days.size and due_days[end] == due_days[from] { continue }
    if end - from >= 2 { days.grow_by(end - from, Day { from, end }) }
    from = end
  }

  days
}

pub inline fn Move.pick(edit rng: random.Rng, day: Day) -> Move {
  span = 2 + rng.below(min(day.end - day.from, max_span) - 1)
  from = day.from + rng.below(day.end - day.from - span + 1)
  block = 1 + rng.below(min(span - 1, max_block))
  kind: Kind = match rng.below(4) {
    0 => :turn_around
    1 => :swap_ends
    2 => :rotate(block)
    else => :rotate(span - block)
  }

  Move { from, end: from + span, kind }
}

// `span` holds just the jobs that the move covers.
pub inline fn Move.apply<T>(self, edit span: [T]) {
  match @kind {
    :turn_around => span.reverse()
    :swap_ends => span.swap(0, span.size - 1)
    :rotate(places) => span.rotate_left(places)
  }
}
