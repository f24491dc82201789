// Temporal-difference learning from played games.

part of tinytables

// A good outcome to give a win, and its negative to a loss. Weights are whole numbers, so outcomes
// as small as 1 and -1 would teach them nothing.
pub const win = 100_000

// The outcome is the score that the last position deserves, or none if the game was cut short. All
// scores are from one player's point of view, whoever's turn it is.
pub data Game { start: List<u8>, moves: List<List<Change>>, outcome: i32? }

// Nudges the last position's score toward the outcome, and each earlier one's toward that of the
// position after it. It works backward, so that one game carries its outcome to the opening.
pub fn Network.learn(edit self, game: Game, rate: Rate = 0.1) fails BoardError uses nothing {
  claim succeeds == (@shape.fits(game.start) and game.moves.all(move => @shape.allows(move)))
  claim if fails { identical(self, old self) }

  @shape.check_position(game.start)
  var cells = copy game.start, undoing = List<Shift>()
  undoing.reserve(game.moves.size)
  for move in game.moves {
    for Change { cell, state } in move {
      @shape.check_move([Change { cell, state }])
      undoing.push(Shift.new(cell, state, replace(edit cells[cell], state)))
    }
  }

  @learn_backward(game, cells, undoing, rate)
}

// Starts from the game's `last` position. `undoing` has a shift that takes back each of its
// changes.
simd fn Network.learn_backward(edit self, game: Game, last: [u8], undoing: [Shift], rate: Rate) {
  proved require @shape.fits(last)

  lookup_count = @lookup_count()
  moved_count = @training.lookup_count
  var indexes = @training.empty_indexes.repeat(2), scratch = List.filled(moved_count, i16(0))
  @training.shift_from_empty(edit indexes, last)

  // With no outcome, the last position's target is its own score, which leaves it alone.
  var target = if game.outcome is some(outcome) {
    Int(outcome)
  } else {
    indexes[..lookup_count].sum(index => Int(@weights[index]))
  }

  // The two halves of `indexes` take turns. The earlier position's are worked out before this one
  // is nudged, so that its weights can be on their way from memory meanwhile.
  var here: Size = 0, earlier = @training.width(), left = undoing.size
  for ply in reverse 0..=game.moves.size {
    invariant min(here, earlier) == 0 and max(here, earlier) == @training.width()

    if ply > 0 {
      shifts = undoing[left - game.moves[ply - 1].size..left]
      left -= shifts.size
      var tracked: Tracked = proof_only(last)
      @training.shift_all(
        edit indexes,
        here,
        earlier,
        last.size,
        shifts.size,
        edit tracked,
        at => shifts[at],
      )
      prefetch(@weights, indexes[earlier..earlier + moved_count])
    }

    target = nudge(
      edit @weights,
      indexes[here..here + moved_count],
      lookup_count,
      target,
      rate,
      edit scratch,
    )
    (here, earlier) = (earlier, here)
  }
}
