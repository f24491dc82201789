// Learns tic-tac-toe from nothing but its rules.

import random
import tinytables { Change, Moves, Network, Shape, Turn, win }

const lines = [
  [0, 1, 2],
  [3, 4, 5],
  [6, 7, 8],
  [0, 3, 6],
  [1, 4, 7],
  [2, 5, 8],
  [0, 4, 8],
  [2, 4, 6],
]

// A cell holds 0 if it's empty, 1 for X and 2 for O. Scores are from X's point of view.
fn rules(cells: [u8], edit moves: Moves) -> Turn {
  if lines.any(line => line.all(cell => cells[cell] == 1)) { return :over(win) }
  if lines.any(line => line.all(cell => cells[cell] == 2)) { return :over(-win) }
  if not cells.has(0) { return :over(0) }

  is_x = cells.count(state => state == 0) % 2 == 1
  for cell, state in cells {
    if state == 0 {
      moves.add([Change { cell, state: if is_x { 1 } else { 2 } }])
    }
  }

  :player(if is_x { :maximizer } else { :minimizer })
}

fn train() -> Network {
  // Each group also stands for its mirror images.
  groups: List<List<Int>> = [[0, 1, 2, 3, 4, 5], [0, 1, 2, 3, 4, 6, 8]]
  var network = Network.new(Shape.grid(3, 3, 3, :full), groups), rng = random.new(1)
  for _ in 0..50_000 {
    game = network.self_play(network.shape.empty_position(), rules, edit rng)
    network.learn(game)
  }

  network
}

fn main() {
  network = train()
  var board = network.board(network.shape.empty_position())
  board.play([Change { cell: 4, state: 1 }])
  for (name, cell) in [("a corner", 0), ("an edge", 1)] {
    board.play([Change { cell, state: 2 }])
    Console.print("X takes the center, and O takes {name}: {board.score()}")
    _ = board.undo()
  }
}
