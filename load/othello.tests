fn count_lines(cells: [u8], depth: Int) -> Int {
  var moves = Moves.new(), total = 0
  if depth == 0 or rules(cells, edit moves) is :over(_) { return 1 }
  for index in 0..moves.count() {
    var next = copy cells
    for change in moves.at(index) { next[change.cell] = change.state }
    total += count_lines(next, depth - 1)
  }

  total
}

test "the opening has the known numbers of lines" {
  expect List.filled_by(7, depth => count_lines(start(), depth)) == [1, 4, 12, 56, 244, 1396, 8200]
}
