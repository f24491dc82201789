// Times setting, saving and loading Nim's table of 17 million weights, which 720 mirrors reorder.
// test/many_mirrors.sh runs it.

import tinytables { Network, Shape }
import unix

fn main() {
  shape = Shape.new(6, 16, [[1, 2, 3, 4, 5, 0], [1, 0, 2, 3, 4, 5]])
  var network = Network.new(shape, [[0, 1, 2, 3, 4, 5]])
  network.set_table(0, List.filled(16_777_216, i16(1000)))
  loaded = Network.from_bytes(shape, network.to_bytes())
  Console.print("the loaded network scores {loaded.score([0, 1, 2, 3, 4, 5])}")

  :ok(user, system, _) = Process.resource_usage() else panic("a process can read its own usage")
  Console.print("{(user + system) / 1000} ms on a core")
}
