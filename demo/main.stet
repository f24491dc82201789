// Learns Connect Four by self-play, drops the groups that turn out not to matter, and shows a game.

import random { Rng }
import tinytables { Moves, Network, Player, Shape, win }
import ./connect_four { candidate_groups, height, rules, width }

const match_size = 1000

// Players this weak fall into a few openings unless they explore a lot.
fn train(edit network: Network, game_count: Int, edit rng: Rng) {
  for _ in 0..game_count {
    game = network.self_play(network.shape.empty_position(), rules, edit rng, exploration: 0.3)
    network.learn(game)
  }
}

// Plays against the tactical opponent, looking only one move ahead. Returns whether the network
// won, and the last position.
fn play_opponent(network: Network, side: Player, edit rng: Rng) -> (Bool, List<u8>) {
  var board = network.board(network.shape.empty_position()), moves = Moves.new()
  loop {
    moves.clear()
    turn = rules(board.cells, edit moves)
    if turn is :over(outcome) {
      return (outcome == if side is :maximizer { win } else { -win }, board.cells)
    }

    choice = if turn == :player(side) {
      board.best_move(moves, side) else panic("an unfinished game has a move")
    } else {
      connect_four.tactical_move(board.cells, moves, edit rng)
    }

    board.play(moves.at(choice))
  }
}

// The network takes each side in half of the games.
fn count_wins(network: Network) -> Int {
  var rng = random.new(2), wins = 0
  for game in 0..match_size {
    wins += Int(play_opponent(network, Player.all[game % 2], edit rng).0)
  }

  wins
}

fn main() {
  groups = candidate_groups()
  shape = Shape.grid(width, height, 3, :left_right)
  var network = Network.new(shape, groups.map(group => group.cells)), rng = random.new(1)

  Console.print("Wins in {match_size} games against a player who takes and blocks every four:")
  var trained = 0
  for total in [0, 10_000, 100_000, 500_000] {
    train(edit network, total - trained, edit rng)
    trained = total
    Console.print("  {count_wins(network)} after {total.with_commas()} games of self-play")
  }

  sample = List.filled_by(500, _ => network.self_play(shape.empty_position(), rules, edit rng))
  contributions = network.contributions(sample)
  weak = network.weak_groups(sample, min_spread: win / 100)
  Console.print("\nGroups that move the score by less than 1% of a win:")
  for group in weak {
    Console.print("  {groups[group].name}: {contributions[group].spread}")
  }

  smaller = network.without(weak)
  Console.print(
    "Without them, {smaller.lookup_count()} lookups of {network.lookup_count()} are left, and it wins {count_wins(smaller)}."
  )

  (has_won, cells) = play_opponent(smaller, :maximizer, edit rng)
  Console.print("\nA game that the network {if has_won { "won" } else { "didn't win" }}, as X:")
  Console.print(connect_four.picture(cells))
}
