# Notes

## Open questions
- Should a small error still teach something? Steps round toward zero, so callers have to scale
  outcomes to the network, and nothing warns one who doesn't. After a 60-move game worth `win` is
  learned 3,000 times, its start scores 75% of `win` with 46 lookups, 45% with 100 and 0 with 572.
  Over 10,000 lookups, nothing is learned at all. The alternative is a step of at least 1 wherever
  that doesn't pass the target. It changes what all games teach, and didn't make the demo stronger.
- Should `learn` skip the nudge across a random move? It treats one like any other, so scores are
  those of players who sometimes blunder. The alternative needs a `Game` to mark such moves.
- May the saved bytes change? A network with no weight under -128, such as an untrained one, is
  packed another way, and saving it takes memory for all its weights: 192 MB for 2048's, and 12 GB
  at the limit. Always saving two bytes a weight would avoid that, and double some of those files.
- Will saved networks come from strangers? `from_bytes` has no limit on groups, and 1 MB of them can
  take over 100 MB, or far more on a board with many mirrors. The alternative is a limit to pass in.
- SPEC.md doesn't say when a group contributes "too little". Here a group is measured by how much
  its part of the score varies over sample games, and the caller gives the threshold.
- "Mirror images" is taken to mean rearranged cells, which includes rotations. Swapping the players'
  colors isn't one.
- "Updates the score from only the cells that a move changed" is taken to mean that only those cells
  move the indexes. In a small network, a move of several cells then adds up all the weights again,
  which is faster than picking out the ones that changed. A look-ahead there also copies the board
  if the move changes a cell twice, or two cells that are a multiple of 64 apart.

## Rules that always hold
1. The running score equals a fresh sum over the board, after any moves and undos.
2. Undo gives back exactly the position and the score from before the move.
3. Mirror-image positions get exactly the same score.
4. A weight stops at its limit, and never wraps around.
5. The same training games, in the same order, always produce the same tables.
6. A nudge never takes a score away from its target, or past it.
7. A move or a game that's refused changes nothing.
8. Looking ahead leaves the board as it was.
9. A board can't be used after its network has changed.

## Other rules
- A group that is its own mirror image counts once on each set of cells, and a pattern there has the
  same weight as its mirrored pattern.
- Two groups that are equal, or mirror images of each other, get separate tables.
- A group with no cells is a constant, and a network with no groups scores every position 0.
- A weight that a position reads several times moves only once in a nudge.
- `learn` goes from a game's last position to its first.
- A move may be empty, as a pass is. If it changes a cell twice, the later change wins.
- Of moves that tie, `best_move` and self-play pick the first.
- A self-played game that reaches `max_moves` (10,000) has no outcome, so its last position isn't
  nudged.
- A group that adds the same to every position is weak, however much it adds. Dropping a group
  shifts scores by its mean, until more training makes up for it.
- Groups that are equally weak are reported in the order that they were given.
- A cell has 2 to 256 states, and all the tables together hold at most 2^32 weights.
- A saved network loads only for the same cells, states and mirrors.
