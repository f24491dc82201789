// Measures the memory that it takes to save and load 268 million weights, of which one is set.
//
//     saving_memory WEIGHT

import tinytables { Network, Shape }
import unix

fn main() -> u8 {
  weight = match Env.args() {
    [arg] if arg.to_int() is some(number) and i16.of(number) is some(given) => given
    else => {
      Log.line("usage: saving_memory WEIGHT")
      return 2
    }
  }

  shape = Shape.new(14, 4)
  var network = Network.new(shape, [List.filled_by(14, cell => Int(cell))])
  network.set_weight(0, shape.empty_position(), weight)
  saved = network.to_bytes()
  score = Network.from_bytes(shape, saved).score(shape.empty_position())
  Console.print("it saves as {saved.size} bytes, and then scores {score}")

  :ok(_, _, peak) = Process.resource_usage() else panic("a process can read its own usage")
  Console.print("{peak / 1_000_000} MB at most")
  0
}
