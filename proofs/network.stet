// Ties the sums that the wiring gives to a network's fresh sum.

part of tinytables

proof fn scores_agree(network: Network, cells: [u8]) {
  require network.shape.fits(cells)
  claim network.scoring.sum_for(network.weights, cells) == network.fresh_sum(cells)

  lookups_give_fresh_sum(network.scoring, network.layout, network.shape, network.weights, cells)
}

proof fn scores_agree_after(network: Network, cells: [u8], move: [Change]) {
  require network.shape.fits(cells)

  spec next = position_after(cells, move)
  claim if network.shape.allows(move) {
    network.shape.fits(next)
      and network.scoring.sum_for(network.weights, next) == network.fresh_sum(next)
  }

  move_keeps_fit(network.shape, cells, move)
  if network.shape.allows(move) { scores_agree(network, next) }
}

// Says that undoing one move leads from the position after it to the one that `history` has.
spec fn can_go_back(
  history: [List<u8>],
  marks: [Mark],
  overwritten: [Change],
  cells: [u8],
  at: Int,
) -> Bool {
  if not 0 <= at < marks.size == history.size { return false }
  is_last = at == marks.size - 1
  from = marks[at].overwritten_size
  to = if is_last { overwritten.size } else { marks[at + 1].overwritten_size }
  later = if is_last { cells } else { history[at + 1] }
  from <= to <= overwritten.size and position_before(later, overwritten[from..to]) == history[at]
}
