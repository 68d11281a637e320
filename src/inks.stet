// A set of inks is one word, with a bit for each ink.

pub const max_inks = 64

pub type Ink = Int where 0 <= it < max_inks
pub type InkSet = u64

pub inline fn only(ink: Ink) -> InkSet { u64(1) << ink }

// Returns the set's inks, lowest first.
pub fn members(set: InkSet) -> List<Ink> {
  claim every ink: Ink { result.has(ink) == has_bit(set, ink) }
  claim result.size == set.count_ones() and result.all_distinct(ink => ink)

  var found = List<Ink>(), rest = set
  while rest != 0 {
    invariant found.size + rest.count_ones() == set.count_ones() and found.all_distinct(ink => ink)
    invariant every ink: Ink { has_bit(set, ink) == (found.has(ink) or has_bit(rest, ink)) }
    invariant every ink in found { not has_bit(rest, ink) }

    proof without_lowest(rest)
    found.push(rest.trailing_zeros())
    rest &= rest - 1
  }

  found
}

// Subtracting 1 and masking drops the lowest bit, and no other.
pub proof fn without_lowest(set: u64) {
  require set != 0
  claim has_bit(set, set.trailing_zeros())
    and (set & (set - 1)).count_ones() == set.count_ones() - 1
  claim every k in 0..64 {
    has_bit(set & (set - 1), k) == (has_bit(set, k) and k != set.trailing_zeros())
  }
}

expect members(0).is_empty()
expect members(only(63) | only(0) | only(5)) == [0, 5, 63]
