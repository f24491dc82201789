fn slid(line: [u8; 4]) -> ([u8; 4], Int) {
  var points = 0
  after = slide(line, edit points)
  (after, points)
}

test "a tile merges once in a slide, and scores the tile that it makes" {
  expect slid([0, 2, 0, 1]) == ([2, 1, 0, 0], 0)
  expect slid([1, 1, 1, 1]) == ([2, 2, 0, 0], 8)
  expect slid([1, 0, 1, 2]) == ([2, 2, 0, 0], 4)
  expect slid([0, 3, 3, 3]) == ([4, 3, 0, 0], 16)
  expect slid([15, 15, 14, 14]) == ([15, 15, 15, 0], 32_768)
}

test "a new tile can be in any empty cell, and is a 2 nine times in ten" {
  var cells = start(), moves = Moves.new()
  cells[0] = 1
  expect rules(cells, edit moves) == :chance and moves.count() == 30
  for index in 0..30 {
    tile = moves.at(index)[0]
    expect tile.cell == 1 + index / 2
    expect (tile.state, moves.odds_at(index)) == if index % 2 == 0 { (1, 9) } else { (2, 1) }
  }
}

test "only slides that move a tile are listed, with the merges of all their lines" {
  var moves = Moves.new()
  cells: List<u8> = [1, 1, 2, 3, 4, 5, 6, 6] + List.filled(9, u8(0))
  expect rules(cells, edit moves) == :player(:maximizer)
  expect List.filled_by(moves.count(), index => moves.reward_at(index)) == [132, 132, 0]
}

test "a game starts with two tiles, has one after each slide, and ends with an outcome of 0" {
  var rng = random.new(1)
  network = Network.new(Shape.grid(4, 4, 16, :full, extra_cells: 1), [])
  game = network.self_play(start(), rules, edit rng)
  expect game.by_chance == List.filled_by(game.moves.size, ply => ply == 0 or ply % 2 == 1)
  expect game.outcome == 0
}
