// Temporal-difference learning from played games.

part of tinytables

// A good outcome to give a win, and its negative to a loss. Weights are whole numbers, so outcomes
// as small as 1 and -1 would teach them nothing.
pub const win = 100_000

// The outcome is the score that the last position deserves, or none if the game was cut short. All
// scores are from one player's point of view, whoever's turn it is.
pub data Game { start: List<u8>, moves: List<List<Change>>, outcome: i32? }

// Nudges the last position's score toward the outcome, and each earlier one's toward that of the
// position after it. It works backward, so that one game carries its outcome to the opening.
pub simd fn Network.learn(edit self, game: Game, rate: Rate = 0.1) fails BoardError uses nothing {
  claim succeeds == (@shape.fits(game.start) and game.moves.all(move => @shape.allows(move)))
  claim if fails { identical(self, old self) }

  @check_game(game)

  var cells = copy game.start, overwritten = List<u8>()
  for move in game.moves {
    for Change { cell, state } in move { overwritten.push(replace(edit cells[cell], state)) }
  }

  lookup_count = @lookup_count()
  var indexes = copy @training.empty_indexes
  @training.shift_from_empty(edit indexes, cells)
  moved_count = @training.lookup_count
  var scratch = List.filled(moved_count, i16(0))
  if game.outcome is some(outcome) {
    nudge(edit @weights, indexes[..moved_count], lookup_count, outcome, rate, edit scratch)
  }

  for move in reverse game.moves {
    next_score = sum_at(@weights, indexes[..lookup_count])
    for Change { cell, state } in reverse move {
      before = overwritten.pop() else panic("every change was recorded")
      @training.shift(edit indexes, Shift.new(cell, state, before))
    }

    nudge(edit @weights, indexes[..moved_count], lookup_count, next_score, rate, edit scratch)
  }
}

fn Network.check_game(self, game: Game) fails BoardError {
  @shape.check_position(game.start)
  for move in game.moves { @shape.check_move(move) }
}
