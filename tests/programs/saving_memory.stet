// Measures the memory that it takes to save and load 268 million weights, of which a few are set.
// The first goes to the empty board, and the others to random positions. test/saving_memory.sh
// runs it.
//
//     saving_memory WEIGHT...

import random
import tinytables { Network, Shape }
import unix

fn parse_weight(text: [u8]) -> i16? { i16.of(try text.to_int()) }

fn main() -> u8 {
  shape = Shape.new(14, 4)
  var network = Network.new(shape, [List.filled_by(14, cell => Int(cell))])
  var cells = shape.empty_position(), rng = random.new(1)
  for arg in Env.args() {
    weight = parse_weight(arg) else {
      Log.line("usage: saving_memory WEIGHT...")
      return 2
    }

    network.set_weight(0, cells, weight)
    cells = List.filled_by(14, _ => u8(rng.below(4)))
  }

  saved = network.to_bytes()
  score = Network.from_bytes(shape, saved).score(shape.empty_position())
  Console.print("it saves as {saved.size} bytes, and then scores {score}")

  :ok(_, _, peak) = Process.resource_usage() else panic("a process can read its own usage")
  Console.print("{peak / 1_000_000} MB at most")
  0
}
