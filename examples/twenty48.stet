// Learns 2048, a game that scores as it goes and has uneven chances. These rules are written
// to be read and copied. load/fast_2048.stet plays the game another way, for timing the package.
//
//     twenty48 [GAMES]

import random
import tinytables { Change, Moves, Network, Shape, Turn }

// README.md says how other scales do.
const reward_per_point = 1

const games_in_a_round = 10_000

// A cell holds 0 if it's empty, and otherwise n for the tile 2^n.
const highest_state = 15

// This extra cell holds how many tiles have to appear before the next slide.
const tiles_due = 16

fn start() -> List<u8> { List.filled(16, u8(0)) + [2] }

// Two rows, each with half of the next, and two blocks of 3 by 2.
pub fn groups() -> List<List<Int>> {
  [[0, 1, 2, 3, 4, 5], [4, 5, 6, 7, 8, 9], [0, 1, 2, 4, 5, 6], [4, 5, 6, 8, 9, 10]]
}

fn rules(cells: [u8], edit moves: Moves) -> Turn {
  require cells.size == 17

  if cells[tiles_due] > 0 {
    one_fewer = Change { cell: tiles_due, state: cells[tiles_due] - 1 }
    for cell in 0..16 {
      if cells[cell] != 0 { continue }
      moves.add([Change { cell, state: 1 }, one_fewer], odds: 9)
      moves.add([Change { cell, state: 2 }, one_fewer], odds: 1)
    }

    return :chance
  }

  add_slide(cells, 0, 4, 1, edit moves)    // Left.
  add_slide(cells, 3, 4, -1, edit moves)   // Right.
  add_slide(cells, 0, 1, 4, edit moves)    // Up.
  add_slide(cells, 12, 1, -4, edit moves)  // Down.

  // The points have all been given as rewards, so there's nothing left for the outcome.
  if moves.count() > 0 { :player(:maximizer) } else { :over(0) }
}

// Lists a slide, if it moves any tile. Its four lines start `across` apart, from `first`, and the
// cells of each are `along` apart.
inline fn add_slide(cells: [u8], first: Int, across: Int, along: Int, edit moves: Moves) {
  // The first change calls for a new tile, and the rest are overwritten as they're needed.
  var move = [Change { cell: tiles_due, state: 1 }; 17], size = 1, points = 0
  for line in 0..4 {
    edge = first + line * across
    var states = [u8(0); 4]
    for at in 0..4 { states[at] = cells[edge + at * along] }
    for at, state in slide(states, edit points) {
      if state == states[at] { continue }
      move[size] = Change { cell: edge + at * along, state }
      size += 1
    }
  }

  if size > 1 {
    moves.add(move[..size], reward: i32(points * reward_per_point))
  }
}

// Slides a line toward its start, and adds each tile that it makes by merging to `points`.
pub inline fn slide(line: [u8; 4], edit points: Int) -> [u8; 4] {
  var slid = [u8(0); 4], count = 0, can_merge: u8 = 0
  for state in line {
    if state == 0 { continue }
    if state == can_merge and state < highest_state {
      slid[count - 1] = state + 1
      points += 2 << Int(state)
      can_merge = 0
    } else {
      slid[count] = state
      count += 1
      can_merge = state
    }
  }

  slid
}

fn main() -> u8 {
  game_count = match Env.args() {
    [] => 60_000
    [arg] if arg.to_int() is some(count) and count > 0 => count
    else => {
      Log.line("usage: twenty48 [GAMES]")
      return 2
    }
  }

  var network = Network.new(Shape.grid(4, 4, highest_state + 1, :full, extra_cells: 1), groups())
  var rng = random.new(1)
  for played in 0..game_count by games_in_a_round {
    count = min(games_in_a_round, game_count - played)
    var total = 0
    for _ in 0..count {
      // New tiles bring enough variety, and a good game can outlast the default `max_moves`.
      game = network.self_play(start(), rules, edit rng, exploration: 0.0, max_moves: 1_000_000)

      // The player only ever compares positions that a slide led to.
      network.learn(game, rate: 0.1, skip_chance: true)
      total += game.rewards.sum(reward => Int(reward))
    }

    points = total / reward_per_point / count
    Console.print("games {played + 1} to {played + count} average {points} points")
  }

  0
}
