// A set of inks is one word, with a bit for each ink.

pub const max_inks = 64

pub type Ink = Int where 0 <= it < max_inks
pub type InkSet = u64

pub inline fn only(ink: Ink) -> InkSet { u64(1) << ink }

// Returns the set's inks, lowest first.
pub fn members(set: InkSet) -> List<Ink> {
  var found = List<Ink>(), rest = set
  while rest != 0 {
    found.push(rest.trailing_zeros())
    rest &= rest - 1
  }

  found
}

expect members(0).is_empty()
expect members(only(63) | only(0) | only(5)) == [0, 5, 63]
