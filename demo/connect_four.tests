fn turn_with_x_on(discs: [Int]) -> Turn {
  var moves = Moves.new()
  rules(List.filled_by(width * height, cell => u8(Int(discs.has(cell)))), edit moves)
}

test "four in any direction wins, but not around the edge" {
  expect turn_with_x_on([3, 4, 5, 6]) == :over(win)
  expect turn_with_x_on([20, 27, 34, 41]) == :over(win)
  expect turn_with_x_on([0, 8, 16, 24]) == :over(win)
  expect turn_with_x_on([6, 12, 18, 24]) == :over(win)
  expect turn_with_x_on([5, 6, 7, 8]) == :player(:maximizer)
}
