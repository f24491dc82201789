// Rules about several calls together, which use only what a caller can.

import ./tinytables { Board, Change, Network, mirror_images_agree }

// Each of a position's mirror images gets its score.
pub proof fn images_score_alike(network: Network, cells: [u8]) {
  require network.shape.fits(cells)
  claim if network.shape.mirror_images(cells) returns images {
    every image in images { network.score(image) == network.score(cells) }
  } by {
    prove every at, image in network.shape.mirror_images(cells) {
      network.shape.fits(image) and network.fresh_sum(image) == network.fresh_sum(cells)
    } by {
      mirror_images_agree(network, cells, image, network.shape.mirrors[at])
    }
  }
}

// A look-ahead gives the score that the move then gets, and an undo gives back the position, the
// score and the total, whatever was looked at in between.
pub fn move_is_taken_back(
  edit board: Board,
  move: [Change],
  reply: [Change],
  reward: i32 = 0,
) -> Bool {
  claim if succeeds { result }

  cells = copy board.cells
  score = board.score()
  total = board.total()
  expected = board.score_after(move)
  board.play(move, reward)
  _ = board.score_after(reply) catch _ {}
  board.score() == expected
    and board.total() == total + reward
    and board.undo()
    and board.cells == cells
    and board.score() == score
    and board.total() == total
}
