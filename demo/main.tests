test "self-play teaches it to win games that it couldn't before" {
  groups = candidate_groups().map(group => group.cells)
  var network = Network.new(Shape.grid(width, height, 3, :left_right), groups), rng = random.new(1)
  expect count_wins(network) < 50
  train(edit network, 10_000, edit rng)
  expect count_wins(network) > 250
}
