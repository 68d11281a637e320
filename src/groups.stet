// Finds the runs of one rank in an order. Only the jobs within a run can trade places.
import ./shop { Rank }

// The positions from..end in an order, whose jobs have the same rank.
pub data Group { from: Size, end: Size } where from + 2 <= end

pub fn Group.size(self) -> Int { @end - @from }

pub spec fn Group.has_one_rank(self, ranks: [Rank]) -> Bool {
  @end <= ranks.size and every at in @from..@end { ranks[at] == ranks[@from] }
}

// Finds the groups that have a choice of order.
pub fn open_groups(ranks: [Rank]) -> List<Group> {
  claim every group in result { group.has_one_rank(ranks) }

  var open = List<Group>(), from = 0
  while from < ranks.size {
    end = end_of_rank(ranks, from)
    if end - from >= 2 { open.push(Group { from, end }) }
    from = end
  }

  open
}

// Where the jobs with the rank at `from` end.
pub fn end_of_rank(ranks: [Rank], from: Size) -> Size {
  require from <= ranks.size
  claim from <= result <= ranks.size and (from < result or from == ranks.size)
  claim every at in from..result { ranks[at] == ranks[from] }

  var end = from
  while end < ranks.size and ranks[end] == ranks[from] { end += 1 }
  end
}
