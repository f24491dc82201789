import system { FakeLog, FakeStdout }
import tinytables { Board, Player }

// Counts the games that the network loses, over every way in which the other side can play.
fn count_losses(edit board: Board, side: Player) -> Int fails tinytables.BoardError {
  var moves = Moves.new(), losses = 0
  turn = rules(board.cells, edit moves)
  if turn is :over(outcome) {
    return Int(outcome == if side is :maximizer { -win } else { win })
  }

  for index in 0..moves.count() {
    if turn == :player(side) and board.best_move(moves, side) != index { continue }
    board.play(moves.at(index))
    losses += count_losses(edit board, side)
    _ = board.undo()
  }

  losses
}

test "after training, no line of play beats it on either side" {
  network = train()
  var board = network.board(network.shape.empty_position())
  expect Player.all.map(side => count_losses(edit board, side)) == [0, 0]
}

// These exact numbers also pin the tables, on every machine and after any change to the code.
test "it prints what README.md shows" {
  var stdout = FakeStdout.new()
  code = with Console = edit stdout, Log = FakeLog.new() { main() }
  expect code == 0
  expect stdout.out.utf8_lossy().lines() == [
    "X takes the center, and O takes a corner: 26067",
    "X takes the center, and O takes an edge: 94162",
  ]
}

test "trained tables carry over to a network with one more group" {
  trained = train()
  var network = Network.new(trained.shape, trained.groups() + [[4]])
  for group in 0..2 { network.set_table(group, trained.table(group)) }
  expect network.score([2, 0, 0, 0, 1, 0, 0, 0, 0]) == 26_067
  expect network.score([0, 2, 0, 0, 1, 0, 0, 0, 0]) == 94_162
}
