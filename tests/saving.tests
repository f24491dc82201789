import codec
import random
import tinytables { Network, Shape }
import ./helpers { tables_of }
import ./random_inputs { any_game, any_network, any_position }

fn small_network() -> Network {
  var network = Network.new(Shape.grid(2, 1, 2, :left_right), [[0, 1], [0]])
  network.set_weight(0, [0, 1], -32_768)
  network.set_weight(1, [1], 32_767)
  network
}

test "a loaded network scores and learns as the saved one does" (seed: u32) {
  var rng = random.new(seed)
  var (network, _) = any_network(edit rng)
  network.learn(any_game(network.shape, edit rng))
  var loaded = Network.from_bytes(network.shape, network.to_bytes())
  expect loaded.groups() == network.groups() and tables_of(loaded) == tables_of(network)

  game = any_game(network.shape, edit rng)
  network.learn(game)
  loaded.learn(game)
  expect loaded.to_bytes() == network.to_bytes()
}

test "a network only loads for its own shape" {
  saved = small_network().to_bytes()
  expect Network.from_bytes(Shape.grid(3, 1, 2, :left_right), saved) fails :other_shape
  expect Network.from_bytes(Shape.grid(2, 1, 3, :left_right), saved) fails :other_shape
  expect Network.from_bytes(Shape.grid(2, 1, 2, :asymmetric), saved) fails :other_shape
}

test "as many mirrors, but other ones, make another shape" {
  saved = Network.new(Shape.grid(2, 2, 2, :left_right), [[0]]).to_bytes()
  expect Network.from_bytes(Shape.grid(2, 2, 2, :top_bottom), saved) fails :other_shape
}

test "a grid's width and height aren't part of its shape" {
  saved = Network.new(Shape.grid(7, 6, 3, :asymmetric), [[0, 7, 14, 21]]).to_bytes()
  expect Network.from_bytes(Shape.grid(6, 7, 3, :asymmetric), saved).groups() == [[0, 7, 14, 21]]
}

test "a network of many groups loads with all of them" {
  var network = Network.new(Shape.new(300, 2), List.filled_by(300, cell => [Int(cell)].list()))
  network.set_weight(299, [1], each(5, -500))
  loaded = Network.from_bytes(network.shape, network.to_bytes())
  expect loaded.groups() == network.groups() and tables_of(loaded) == tables_of(network)
}

test "a shape that's described by other mirrors is the same shape" {
  var network = Network.new(Shape.grid(2, 2, 3, :full), [[0, 1]]), rng = random.new(1)
  for _ in 0..20 { network.learn(any_game(network.shape, edit rng)) }
  loaded = Network.from_bytes(Shape.new(4, 3, [[1, 3, 0, 2], [0, 2, 1, 3]]), network.to_bytes())
  for _ in 0..50 {
    cells = any_position(network.shape, edit rng)
    expect loaded.score(cells) == network.score(cells)
  }
}

test "bytes that are cut short or have a bit flipped are refused" {
  network = small_network()
  saved = network.to_bytes()
  for at in 0..saved.size {
    expect Network.from_bytes(network.shape, saved[..at]) fails :damaged
    for bit in 0..8 {
      var flipped = copy saved
      flipped[at] ^= u8(1) << bit
      expect Network.from_bytes(network.shape, flipped) fails :damaged
    }
  }
}

test "the bytes are the same as the first version's" {
  first = codec.from_hex(
    "852741066471831c9c60b4ed0600000080008000000000ff7f6242000141006242000142010002024a3db560"
  ) else panic("it's hex")
  expect small_network().to_bytes() == first
  expect tables_of(Network.from_bytes(small_network().shape, first)) == tables_of(small_network())
}

test "weights at the edges of each width save as they always have, and load as they were set" {
  (low, high, hex) = each(
    (0, 0, "852741066471831c9c60b44400000000614100614100010404327725"),
    (0, 255, "852741066471831c9c60b444000000ff61410061410001044f3e386c"),
    (0, 256, "852741066471831c9c60b4e90400000000000000016141006141000104eaee0061"),
    (-1, 127, "852741066471831c9c60b4ec040000ff7f6141006141000104987bebac"),
    (-1, 128, "852741066471831c9c60b4ed0400000000ffff8000614100614100010461c6f4b7"),
    (-128, 127, "852741066471831c9c60b4ec040000807f61410061410001048da5a9ab"),
    (-129, 0, "852741066471831c9c60b4ed04000000007fff0000614100614100010480a03631"),
    (-32_768, 32_767, "852741066471831c9c60b4ed04000000000080ff7f614100614100010420c36fc4"),
  )

  weights = [0, 0, i16(low), i16(high)]
  var network = Network.new(Shape.new(1, 4), [[0]])
  network.set_table(0, weights)
  expect codec.hex(network.to_bytes()) == hex
  expect Network.from_bytes(network.shape, network.to_bytes()).table(0) == weights
}
