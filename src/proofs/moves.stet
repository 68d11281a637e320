// Why a move neither loses a job nor repeats one.
part of moves

pub proof fn keeps_every_job<T: Exact>(move: Move, order: [T]) {
  require move.end <= order.size
  claim is_permutation(move.applied(order), order)

  positions = range_list(0, order.size)
  origins = positions.map(at => move.origin(at))
  prove every at in origins { 0 <= at < order.size and positions[at] == at }
  pigeonhole(origins, at => at, positions)
  prove is_permutation(origins, positions)
  prove identical(origins.map(at => order.get(at) else order[0]), move.applied(order))
  prove identical(positions.map(at => order.get(at) else order[0]), order)
}
