# tinytables

tinytables is a Stet package that learns to score the positions of a board game, by playing against
itself. It's for a game program that has rules and a search, but no good formula for who is ahead.

You pick small **groups** of cells. Each group has a **table** of 16-bit weights, with one for each
**pattern** that its cells can hold, and the group's mirror images share that table. Reading the
weight for one place where a group or a mirror image of it lies is a **lookup**. For example, a
group that is one corner of a square board makes four lookups, one for each corner. A position's
score is the sum of all its lookups, and a move updates it from only the cells that the move
changed. The tables together are called a **network**.

## A first program
This is examples/tic_tac_toe.stet. It gives the rules of the game, trains a network on 50,000 games
of self-play, and then scores two positions.

```stet
// Learns tic-tac-toe from nothing but its rules.

import random
import tinytables { Change, Moves, Network, Shape, Turn, win }

const lines = [
  [0, 1, 2],
  [3, 4, 5],
  [6, 7, 8],
  [0, 3, 6],
  [1, 4, 7],
  [2, 5, 8],
  [0, 4, 8],
  [2, 4, 6],
]

// A cell holds 0 if it's empty, 1 for X and 2 for O. Scores are from X's point of view.
fn rules(cells: [u8], edit moves: Moves) -> Turn {
  if lines.any(line => line.all(cell => cells[cell] == 1)) { return :over(win) }
  if lines.any(line => line.all(cell => cells[cell] == 2)) { return :over(-win) }
  if not cells.has(0) { return :over(0) }

  is_x = cells.count(state => state == 0) % 2 == 1
  for cell, state in cells {
    if state == 0 {
      moves.add([Change { cell, state: if is_x { 1 } else { 2 } }])
    }
  }

  :player(if is_x { :maximizer } else { :minimizer })
}

fn train() -> Network {
  // Each group also stands for its mirror images.
  groups: List<List<Int>> = [[0, 1, 2, 3, 4, 5], [0, 1, 2, 3, 4, 6, 8]]
  var network = Network.new(Shape.grid(3, 3, 3, :full), groups), rng = random.new(1)
  for _ in 0..50_000 {
    game = network.self_play(network.shape.empty_position(), rules, edit rng)
    network.learn(game)
  }

  network
}

fn main() {
  network = train()
  var board = network.board(network.shape.empty_position())
  board.play([Change { cell: 4, state: 1 }])
  for (name, cell) in [("a corner", 0), ("an edge", 1)] {
    board.play([Change { cell, state: 2 }])
    Console.print("X takes the center, and O takes {name}: {board.score()}")
    _ = board.undo()
  }
}
```

Run it from this folder:

    stet build examples/tic_tac_toe.stet -o tmp/tic_tac_toe && tmp/tic_tac_toe

After the build's own report, it prints these lines:

```text
X takes the center, and O takes a corner: 26067
X takes the center, and O takes an edge: 94162
```

A win for X is worth 100,000. The second score is close to that because X can force a win there,
while after a corner O can still draw.

To use the package in your own project, run `stet add PATH_TO_THIS_FOLDER games/tinytables` there,
and write `import games/tinytables` in place of `import tinytables`.

For a larger program, see the demo. It learns Connect Four in about four seconds, until it wins 87%
of its games against a player who takes and blocks every four, and then drops its weak groups:

    stet build demo/main.stet -o tmp/demo && tmp/demo

## Everyday jobs
The samples from here on use that program's `rules`, its trained `network`, an `rng`, and the empty
position as `start`.

### Training
```stet
game = network.self_play(start, rules, edit rng, exploration: 0.1)
network.learn(game, rate: 0.1)
```

`self_play` plays one game. Each player makes its best move, except that a share of the moves, given
by `exploration`, are random. A game that isn't over after `max_moves` (10,000) has no outcome.

`learn` goes through a game backward. It **nudges** the last position's score toward the outcome,
and each earlier one's toward that of the next. The distance from a score to its target is that
position's **error**.

**The rate is a share of a position's whole error, and not a step for each weight.** At 0.1, a nudge
removes about a tenth of the error, however many lookups there are. To do that, each weight moves by
`error * rate / network.lookup_count()`, rounded toward zero. Since weights are whole numbers,
outcomes have to be large, as [Scaling](#scaling-outcomes-and-rewards) explains.

### Choosing a move
```stet
var board = network.board(start), moves = Moves.new()
if rules(board.cells, edit moves) is :player(player) {
  best = board.best_move(moves, player) else panic("an unfinished game has a move")
  board.play(moves.at(best))
}
```

A board keeps a running score, and a deeper search can `play` and `undo` moves on it. **A board
borrows its network.** The compiler refuses to let you score or move on a board after its network
has been trained or given weights, so make a new one.

### Saving and loading
This sample also needs `import io`. If your project limits which files it may use,
`stet needs --fix` allows this one.

```stet
io.save("network.bin", network.to_bytes())
loaded = Network.from_bytes(Shape.grid(3, 3, 3, :full), io.read("network.bin"))
Console.print("{loaded.score([2, 0, 0, 0, 1, 0, 0, 0, 0])}")  // This prints 26067.
```

The bytes hold the groups and their weights, and you give the board's shape again to load them.
- **Only load files that you trust.** `from_bytes` has no limit on groups, and 1 MB of them can take
  over 100 MB, or far more on a board with many mirrors.
- **A saved network loads for any shape with the same cells, states and mirrors,** and for no other.
  A board is only those, so one that's saved for a 7 by 6 grid with no symmetry loads for a 6 by 7
  one, where its groups' cells lie elsewhere.
- **Saving and loading take almost no memory for long runs of untrained weights,** whatever values
  the others have. The bytes still hold one or two for each weight, so a file of them is that large.

### Dropping weak groups
A group is weak if its part of the score hardly varies from one position to another, however much it
adds. The report measures that as the group's **spread**, which is its average distance from its
mean, and `weak_groups` lists those whose spread is under `min_spread`, weakest first.

```stet
games = List.filled_by(500, _ => network.self_play(start, rules, edit rng, exploration: 0.1))
smaller = network.without(network.weak_groups(games, min_spread: win / 100))
Console.print("{smaller.group_count()} groups are left")
```

**A report needs varied games.** `contributions` and `weak_groups` only see the positions in the
games that you give them. If those are all alike, useful groups look weak, and nothing warns you.

In a game with no chance, `self_play` with `exploration: 0.0` plays the same game every time from
one start. The 2048 example can do without exploration only because its new tiles are random. So
play a report's games with some, such as the default 0.1, and one `rng` for them all. Starting from
many different positions helps too.

The demo wins 874 games in 1,000, and 879 after it's pruned like that. With no exploration, its
report names three groups in place of one, and dropping them leaves 755 wins.

## Calls
| Call | What it does |
|-|-|
| `Shape.grid(width, height, states, symmetry)` | Describes a grid. `extra_cells` adds cells that no mirror moves, for facts such as whose turn it is. |
| `Shape.new(cells, states, mirrors)` | Describes any other board, such as a hexagon or a torus. [Check its number of mirrors.](#boards-that-arent-grids) |
| `Network.new(shape, groups)` | Makes a table of `states ^ cells` zeros for each group. Leave out a group's mirror images. |
| `moves.add(move, reward, odds)` | Lists a move, which is a list of changes. Its reward is 0 and its odds are 1, unless they're given. `at`, `reward_at` and `odds_at` read them back. |
| `network.self_play(start, rules, edit rng)` | Plays one game, with some random moves (`exploration`, 0.1). |
| `network.learn(game)` | Nudges each position's score toward the worth of the move played from it (`rate`, 0.1). The `Game` can come from anywhere. |
| `network.score(cells)` | Scores a position by a fresh sum. |
| `network.lookup_count()` | Gives the number of lookups in a score. |
| `network.board(cells)` | Starts a board with a running score. Many boards and threads can share a network. |
| `board.play(move, reward)`, `undo()` | Make a move, and take it back. The reward is 0 unless it's given. |
| `board.score()`, `total()` | Read the score, and the sum of the rewards played. |
| `board.score_after(move)` | Gives the score that a move leads to, without its reward. |
| `board.best_move(moves, player)`, `average_worth(moves)` | Find the first move with the best worth, and the average worth by the moves' odds. |
| `network.contributions(games)` | Gives each group's mean part of the score, and its spread around that mean. |
| `network.weak_groups(games, min_spread)`, `without(groups)` | List the groups that contribute too little over some varied games, and drop them. |
| `network.to_bytes()`, `Network.from_bytes(shape, bytes)` | Save and load. |
| `network.table(group)`, `set_weight(group, pattern, weight)` | Read and set weights by hand. |
| `network.set_table(group, weights)` | Replaces a group's whole table with a list of i16s, in the order that `table` gives. |

A group number, a move's index in a list or a game, a pattern or an `exploration` that's out of
range is the caller's bug, and panics.

## Rewards and odds
A move may carry a **reward**, which is an i32 from the same point of view as an outcome. A score
then stands for what's still to come, and a move's **worth** is its reward plus the score after it.
The outcome leaves out the rewards.

At a `:chance` turn, a move's **odds** (0 to 65,535) play exactly as listing it that many times
would. Players ignore them.

```stet
var moves = Moves.new()
moves.add([Change { cell: 0, state: 2 }], reward: 8)
moves.add([Change { cell: 4, state: 1 }], odds: 9)
```

A `Game` has the lists `rewards` and `by_chance` beside its `moves`. A move past their end has no
reward and isn't chance's, so a game written by hand can leave them out. Self-play leaves one empty
if no move needs it, so read them by `game.reward_at(ply)` and `game.is_by_chance(ply)`, where a
ply is a move's index in the game. A pattern that takes a `Game` apart has to name them, or end with
`..`.

With **`skip_chance: true`**, `learn`, `contributions` and `weak_groups` leave out each position
that a chance move led to. A kept position is nudged toward the next kept one's score, or else the
outcome, plus the rewards in between. Use it when players never choose between such positions. Their
scores are then untrained, so a search should stop after a player's move, and not take the
`average_worth` of chance's moves.

examples/twenty48.stet uses all of these to learn 2048. It trains for 60,000 games in about two
minutes, and by then averages over 53,000 points, with no search:

    stet build examples/twenty48.stet -o tmp/twenty48 && tmp/twenty48

Chance's moves count toward `max_moves`, so raise it for games as long as those.

## Scaling outcomes and rewards
**Make a win, or a good game's rewards and outcome together, come to about
`4000 * network.lookup_count()`.** Give more for long games or a low rate. The constant `win`, which
is 100,000, suits 4 to about 50 lookups.

- **Numbers that are too small teach slowly, or not at all.** An error under `lookup_count / rate`
  teaches nothing. So an outcome can fade by that much with each move back from a game's end,
  however long you train.
- **Numbers that are too large hold back a strong player.** A score can't pass 32,767 for each
  lookup, so outcomes beyond that all look alike.

The 2048 example shows both. It has 28 lookups and a rate of 0.1, so an error under 280 teaches
nothing, and a score can't pass 917,476. At a reward of 64 for a point, that's only about 14,000
points still to come. These are its average points from one seed, and the first row is the example
as it stands. From half to four times the advised scale did about equally well in the end.

| Reward for a point | Skipping | Games 1 to 10,000 | 10,001 to 20,000 | 50,001 to 60,000 |
|-:|-|-:|-:|-:|
| 1 | yes | 9,042 | 24,075 | 53,356 |
| 4 | yes | 14,375 | 26,795 | 53,956 |
| 8 | yes | 15,137 | 26,974 | 53,298 |
| 16 | yes | 15,569 | 27,407 | 50,734 |
| 64 | yes | 16,524 | 27,930 | 42,601 |
| 1 | no | 4,167 | 10,525 | 24,329 |
| 8 | no | 14,518 | 24,397 | 42,424 |

## Boards that aren't grids
`Shape.new` describes any board by its mirrors, each of which lists the cell that every cell moves
to. It combines the mirrors that you list in every way, and fails if that makes more than
`max_mirrors` (4,096). **That limit doesn't catch every typo.** A mistyped mirror that still names
each cell once is often accepted, and then unlike positions get one score. So check
`shape.mirrors.size`, which includes the mirror that moves nothing. With all their turns and flips,
a rectangle has 4, a square 8 and a hexagon 12.

```stet
quarter_turn = List.filled_by(64, cell => cell % 8 * 8 + 7 - cell / 8)
flip = List.filled_by(64, cell => cell / 8 * 8 + 7 - cell % 8)
shape = Shape.new(64, 3, [quarter_turn, flip])
if shape.mirrors.size != 8 { panic("a mirror is mistyped") }
```

Of the 2,016 ways to swap two entries of that flip, `Shape.new` accepts 1,248, and this check
catches them all. Wrong mirrors can still come to the right number, so it's also worth looking at
`shape.mirror_images(cells)` for a position that you know.

## Setting a whole table
```stet
// Start from weights other than 0.
network.set_table(0, List.filled(network.table(0).size, i16(1000)))

// Carry the tables into a network that has one more group.
var larger = Network.new(network.shape, network.groups() + [[4]])
for group in 0..network.group_count() { larger.set_table(group, network.table(group)) }
```

A pattern's index has the states of the group's cells as its digits, and the group's first cell is
the highest. So with 3 states, the pattern `[1, 2]` is at index 5.

A list that doesn't suit the group changes nothing, and fails with a `TableError`:
- `:wrong_length(given, expected)`, if it doesn't have exactly one weight for each pattern.
- `:unequal_mirrors(first, second)`, if the weights at those two indexes differ, though their
  patterns are mirror images. That only happens in a group that's its own mirror image, such as a
  whole row. If another program kept such weights apart, give them one value first, such as their
  mean.

If mirrors reorder the group's own cells in n ways, checking a long list takes at most log2(n)
passes over it, as loading does. All four of 2048's tables are set in about 0.3 seconds, and Nim's
17 million weights with 720 mirrors in about 0.2. But a row with 2^32 weights that aren't 0 takes
about 90 seconds.

## Speed
bench/ measures these speeds, in millions of random moves a second, on one core of an AMD EPYC:

| Groups for | Lookups | Cells a move | `score_after` | `play`, `undo` | Fresh `score` | `learn` |
|-|-:|-:|-:|-:|-:|-:|
| Connect Four | 38 | 1 | 50 | 28 | 12 | 15 |
| Othello | 46 | 1 to 6 | 24 | 15 | 8 | 9 |
| 2048 (134 MB of weights) | 28 | 1 to 8 | 8 | 3.6 | 4 | 5 |

    stet build bench/main.stet -o tmp/bench && tmp/bench

load/ is a whole game program. For each game it trains by self-play, searches 50 million positions,
scores a million afresh, reports on 10,000 games, and drops a group, saves and loads. The times
are in seconds:

| Game | Trained on | Training | Search | The rest | Peak memory |
|-|-|-:|-:|-:|-:|
| Connect Four | 500,000 games | 3.2 | 1.7 | 0.2 | 14 MB |
| Othello | 50,000 games | 2.9 | 4.9 | 0.2 | 49 MB |
| 2048 | 5 million slides | 3.9 | 2.6 | 0.9 | 630 MB |

    stet build load/main.stet -o tmp/load && tmp/load

The games' own rules take about a quarter of that time, and half of Othello's. Most of 2048's memory
is the games that are kept for the report.

- **Moves of several cells are fastest with 8 to 128 lookups that overlap well,** as these do.
  Vector instructions then update all the lookups' indexes from the changed cells, and their weights
  are added up again. Otherwise only the lookups that include a changed cell are read.
- **A report on more than 32 games uses several cores.** Everything else stays on the caller's
  thread.

## What's proved, and what's tested
These are proved for every shape, group, position and game. The proofs are about calls that return,
so they don't rule out a panic, a long wait or running out of memory.
- **The running score equals a fresh sum,** after any moves and undos, and so does `network.score`.
  That sum has one weight for each set of cells where a group or one of its mirror images lies. The
  claims define it apart from the code that scores (`fresh_sum` in layout_terms.stet).
- **A board's total is the sum of the rewards** of the moves that were played and not undone.
- **Undo gives back the position, the score and the total** from before the move, as far back as the
  start.
- **`score_after` gives the score that the move would get, and `best_move` the first move with the
  best worth.** `average_worth` gives the exact average by the odds, rounded toward zero, or none if
  they add up to 0. It's never outside the range of the worths that can happen. None of the three
  changes the position, its score, the total or what can be undone.
- **Mirror images get the same score,** in a network that's new, set by hand, trained, pruned or
  loaded. That covers the mirrors given to `Shape.new` and all their combinations, and a shape has
  no others. That `Shape.grid` picks the right reflections is only tested.
- **The same games, learned in the same order and the same way, give the same tables.** `learn`
  follows a plain rule exactly (`learned` in learning.stet). It goes from a game's last position to
  its first, leaving out any that are skipped, and the last kept one if there's no outcome. In each
  nudge, every weight that the position reads moves once by its share of the error, and so do those
  of the mirrored patterns. No other weight moves.
- **A weight stops at -32,768 or 32,767,** and a nudge never takes its position's score away from
  its target, or past it, whatever the rewards. Nudging another position can, even in the same game,
  since positions share weights.
- **Moves, games and positions are refused exactly when they don't fit the board,** by `play`,
  `score_after`, `best_move`, `average_worth`, `learn`, `score` and `board`.
- **A table that `set_table` accepts reads back as it was given,** and no other table changes. It
  accepts exactly the lists of the right length that give mirrored patterns equal weights.
- **A move, a game or a list of weights that's refused changes nothing** that a caller can see of
  the board or the network.
- A new network has the groups that it was given, with every weight 0. `set_weight` changes only its
  pattern and the mirrored ones, and `without` keeps the other groups' tables as they were.

One more rule is proved for this project's games, and not for every `rules` function that you might
pass: `learn` accepts any game that `self_play` returns, and that game has an outcome unless it
reached `max_moves`.

The claims are beside the code, with their terms in layout_terms.stet and patterns.stet, and their
longer reasons in proofs/. proved.stet puts some together for several calls. The compiler also
checks that `learn` uses no clock, randomness or other outside input.

The rest is only tested, mostly against a plain model (tests/model.tests), on random boards, groups
and games and on the three games in load/:
- Self-play picks the right moves, records their rewards, chance flags and outcome, and fails when
  it should. Of a draw by odds, only the step from the random number to its move is proved.
- The report on groups is right, with skipping and without.
- Very many of the largest rewards and odds don't overflow an average or a nudge.
- 2048 averages over 20,000 points in games 10,001 to 20,000 (test/twenty48.sh).
- A network saves as the same bytes as in earlier versions. It loads with the same groups and
  weights, and damaged bytes are refused.
- Saving and loading 268 million weights, nearly all 0, takes under 100 MB (test/saving_memory.sh).
- A refusal gives the right error, with the right numbers and wording.
- Good mirrors and groups are accepted, and bad ones are refused.
- Very many mirrors don't stall `Shape.new`, `Network.new`, `set_table` or loading
  (test/many_mirrors.sh), and very many groups don't stall `without`.
- The mirror images of some games give the same tables as those games.
- The compiler refuses a board whose network has changed since (test/stale_board.sh).
- The whole of load/ gives the answers and saved checksums in test/load.expected (test/load.sh).
- This page's first program is the example's, and its other samples run (test/readme.sh).

`network.score` is proved never to panic. Elsewhere, indexes and sums are checked at run time where
they aren't proved.

To check all of this, run `stet prove --thorough`, and then `stet test --thorough --scripts`.
