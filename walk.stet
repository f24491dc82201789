// Goes through a game's positions, forward or backward, and keeps their lookups' indexes.
//
// It stays a position ahead, so that the next one's weights can be on their way from memory while
// this one's are used. So at each position, call `look_forward` or `look_back` if there's another,
// then use `indexes`, and then `step`. Call them all from a `simd fn`.

part proofs/walk

import ./shape { BoardError, Change, Shape, position_after }
import ./wiring { Shift, Tracked, Wiring, prefetch }

internal type Walk {
  internal readonly wiring: read Wiring,
  halves: List<u32>,  // The indexes of two positions, which take turns to be this one.
  here: Size,         // Where this position's start.
  next: Size,         // Where the next one's start.
}
  claim min(@here, @next) == 0 and max(@here, @next) == @wiring.width()
  claim @halves.size == 2 * @wiring.width()

internal spec fn Walk.is_at(self, cells: [u8]) -> Bool { @wiring.holds(@halves[@here..], cells) }

internal spec fn Walk.leads_to(self, cells: [u8]) -> Bool { @wiring.holds(@halves[@next..], cells) }

internal inline fn Walk.new(wiring: Wiring, cells: [u8]) -> Walk {
  from wiring
  proved require cells.size == wiring.cell_count()
  claim identical(result.wiring, wiring) and result.is_at(cells)

  var halves = wiring.empty_indexes.repeat(2)
  wiring.shift_from_empty(edit halves, cells)
  Walk { wiring, halves, here: 0, next: wiring.width() }
}

// Returns the index of each weight that this position reads.
internal inline fn Walk.indexes(self) -> [u32] { @halves[@here..@here + @wiring.lookup_count] }

// Checks a move and makes it on `cells`. The position that it leads to will be the next one.
internal inline fn Walk.look_forward(
  edit self,
  weights: [i16],
  shape: Shape,
  edit cells: [u8],
  move: [Change],
) fails BoardError {
  proved require cells.size == @wiring.cell_count()
  claim identical(@wiring, old @wiring)

  @wiring.shift_by_move(edit @halves, from: @here, to: @next, edit cells, move, (at, _) => {
    shape.check_change(move[at].cell, move[at].state)
  })

  @fetch_next(weights)
}

// Takes back the move that led here, by its shifts. The position before it will be the next one.
internal inline fn Walk.look_back(
  edit self,
  weights: [i16],
  cell_count: Size,
  shifts: [Shift],
  earlier: ProofOnly<List<u8>>,
  move: ProofOnly<List<Change>>,
) {
  proved require cell_count == earlier.size, shifts == undoing_of(earlier, move)
  proved require @is_at(position_after(earlier, move))
  claim identical(@wiring, old @wiring)
  claim @is_at(position_after(earlier, move)) and @leads_to(earlier)

  var tracked: Tracked = proof_only(position_after(earlier, move))
  @wiring.shift_all(
    edit @halves,
    from: @here,
    to: @next,
    cell_count,
    count: shifts.size,
    edit tracked,
    at => {
      invariant is_undone_up_to(tracked, earlier, move, at)

      proof one_more_shift_undone(tracked, earlier, move, at)
      shifts[at]
    },
  )

  prove tracked == earlier
  @fetch_next(weights)
}

inline fn Walk.fetch_next(self, weights: [i16]) {
  prefetch(weights, @halves[@next..@next + @wiring.lookup_count])
}

// Moves on to the next position.
internal inline fn Walk.step(edit self) { (@here, @next) = (@next, @here) }
