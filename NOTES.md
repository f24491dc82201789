# Notes

## Open questions
- SPEC.md doesn't say when a group contributes "too little". Here a group is measured by how much
  its part of the score varies over sample games, and the caller gives the threshold.
- "Mirror images" is taken to mean rearranged cells, which includes rotations. Swapping the players'
  colors isn't one.

## Rules that always hold
1. The running score equals a fresh sum over the board, after any moves and undos.
2. Undo gives back exactly the position and the score from before the move.
3. Mirror-image positions get exactly the same score.
4. A weight stops at its limit, and never wraps around.
5. The same training games always produce the same tables.
6. A nudge never takes a score away from its target, or past it.
7. A move or a game that's refused changes nothing.
