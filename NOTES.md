# Notes

## Open questions
None.

## Rules that always hold
1. The running score equals a fresh sum over the board, after any moves and undos.
2. Undo gives back exactly the position, the score and the total from before the move.
3. Mirror-image positions get exactly the same score, whatever the rewards.
4. A weight stops at its limit, and never wraps around, whatever the rewards.
5. The same training games, learned in the same order and the same way, always give the same tables.
6. A nudge never takes a score away from its target, or past it, whatever the rewards.
7. A move, a game or a list of weights that's refused changes nothing.
8. Looking ahead leaves the board as it was.
9. A board can't be used after its network has changed.
10. A board's total is exactly the sum of the rewards of the moves played and not undone.
11. A table that's accepted reads back exactly as it was given, and no other table changes.
12. A list or saved bytes that give mirrored patterns different weights are refused.
13. A network saves as the same bytes as in earlier versions, and loads with the same groups and
    weights.

## Other rules
- Mirror images are rearranged cells, which includes rotations. Swapping the players' colors isn't
  one.
- Only the cells that a move changed move the indexes. The weights may then all be added up again.
- A group that is its own mirror image counts once on each set of cells, and a pattern there has the
  same weight as its mirrored pattern.
- Two groups that are equal, or mirror images of each other, get separate tables.
- A group with no cells is a constant, and a network with no groups scores every position 0.
- A weight that a position reads several times moves only once in a nudge.
- `learn` goes from a game's last position to its first. Each kept position is nudged toward the
  next kept one's new score plus the rewards in between, and the last toward the outcome plus the
  rewards after it. With no outcome, the last kept position isn't nudged.
- Every position is kept, unless the caller asks `learn` or the report to skip those that a chance
  move led to. The start is never skipped, and every move is still checked.
- Rewards and chance flags past a game's last move are ignored.
- An exploring move is learned like any other, keeps its reward, and isn't chance's.
- A move's worth is its reward (an i32, 0 unless given) plus the score after it.
- Odds (0 to 65,535, and 1 unless given) only count at a chance turn and in an average worth. Odds
  of n play the same game as listing the move n times, so all zeros fail as no moves do.
- At a chance turn, self-play checks only the move that it draws. An average worth checks them all.
- A move may be empty, as a pass is. If it changes a cell twice, the later change wins.
- Of moves that tie in worth, `best_move` and self-play pick the first.
- A self-played game that reaches `max_moves` (10,000) has no outcome. Chance's moves count too.
- A group contributes too little if its part of the score varies by less than the caller's
  threshold.
- A group that adds the same to every position is weak, however much it adds. Dropping a group
  shifts scores by its mean, until more training makes up for it.
- Groups that are equally weak are reported in the order that they were given.
- A cell has 2 to 256 states, and all the tables together hold at most 2^32 weights.
- A rate or an outcome that's too small to teach anything is no error.
