# Notes

## Open questions
None.

## Rules that always hold
1. A board's running score equals a fresh sum over its cells, after any moves and undos. So a board
   can't be used after its network has changed.
2. A board's total is exactly the sum of the rewards of the moves played and not undone.
3. Undo gives back exactly the position, the score and the total from before the move.
4. Looking ahead changes nothing, and nor does a move, a game or a list of weights that's refused.
5. Mirror-image positions get exactly the same score. So a list or saved bytes that give mirrored
   patterns different weights are refused.
6. A weight stops at its limit, and never wraps around.
7. A nudge never takes a score away from its target, or past it.
8. The same training games, learned in the same order and the same way, always give the same tables.
9. A table that's accepted reads back exactly as it was given, and no other table changes.
10. A network saves as the same bytes as in earlier versions, and loads with the same groups and
    weights.

## Other rules
- Mirror images are rearranged cells, which includes rotations. Swapping the players' colors isn't
  one.
- A cell has 2 to 256 states, and all the tables together hold at most 2^32 weights.
- Two groups that are equal, or mirror images of each other, get separate tables.
- A group with no cells is a constant, and a network with no groups scores every position 0.
- A move may be empty, as a pass is. If it changes a cell twice, the later change wins.
- Of moves that tie in worth, self-play picks the first.
- Self-play fails if the game goes on, but the rules list no move, or give chance only odds of 0.
- At a chance turn, self-play checks only the move that it draws. An average worth checks all its
  moves, and `learn` and the report check even those that lead to a skipped position.
- An exploring move is learned like any other, keeps its reward, and isn't chance's.
- Rewards and chance flags past a game's last move are ignored.
- A rate or an outcome that's too small to teach anything is no error.
- Groups that are equally weak are reported in the order that they were given.
- Dropping a group shifts scores by its mean, until more training makes up for it.
