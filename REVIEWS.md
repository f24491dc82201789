# Reviews

## 2027-01-08, at d22a208
One bug, which is a slow call. No wrong answer, lost data or panic.

### Bug: setting or loading a table takes minutes when its cells are interchangeable
The input is Nim, with six heaps of 0 to 20 whose order doesn't matter (720 mirrors), and one group
of all six. It's within every default limit, and the job is the ticket's own: to start at 1,000.

```stet
shape = Shape.new(6, 21, [[1, 2, 3, 4, 5, 0], [1, 0, 2, 3, 4, 5]])
var network = Network.new(shape, [[0, 1, 2, 3, 4, 5]])
network.set_table(0, List.filled(network.table(0).size, i16(1000)))
```

- **Right:** the list is accepted in seconds. A plain loop in the caller confirmed in 3.2 s that all
  of its mirrored patterns have equal weights.
- **Seen:** it's accepted after **314 s**, in an optimized build. With 16 states, which makes a table
  the size of one of 2048's, `set_table` takes **57 s**. That network saves as 34 MB in 0.08 s, and
  `from_bytes` then takes **61 s**. With only a left-right mirror, the same list is set in 0.4 s.

README.md does say that a check takes a pass for each reordering. But its only slow example is 90 s
for 2^32 weights, which is 50 times as many as here.

### For the owner to decide
- **Should a network load for a grid whose width and height are swapped?** One saved for
  `Shape.grid(7, 6, 3, :asymmetric)` loads for `Shape.grid(6, 7, 3, :asymmetric)` with no error, and
  its column `[0, 7, 14, 21]` is then a diagonal. NOTES.md's rule allows that.
- NOTES.md's question on lists with unequal mirrored weights is still open. They're refused, and the
  two indexes in the error were always a true pair.

These known gaps can still hurt a user, though earlier tickets chose or accepted them:
- With 11,552 lookups (four groups on a 19 by 19 torus), learning a `win` 100 times leaves the score
  at 0, with no warning.
- After learning with `skip_chance`, a position scored 1,000, while the `average_worth` of its only
  chance move was 0.
- Saving and loading a nearly empty table of 2^32 weights took 12 GB and 35 s with no weight under
  -128, against 13 MB and 6 s with one.
- Saving and loading 250,000 groups, which is a file of 1 MB, took 273 MB.

### What else was tried
All of it ran in optimized builds, and the calls came from a separate project that added the package.
- 10,500 random networks against a new model in Python: grids and other shapes, 2 to 256 states,
  empty boards, groups and moves, cells changed twice, ties, and the largest rewards and odds. It
  compared mirrors, `set_table` and its errors, learning, skipping, boards, self-play, the report,
  `without`, and saving and loading with weights at the edges of each width.
- A grid of 1,000 by 1,000, a torus with 187,792 lookups, 4,096 mirrors and one step more, a list of
  5 million moves, and 5 million plays that were undone on a copy of the board.
- Saved bytes that were empty, doubled or padded, and 2 million edits under a correct checksum.
- README.md's program and its release, the demo, and the first 10,000 games of 2048. They give
  README.md's numbers.

## 2027-01-08, a second review, at 8be4557
No new bug. The code hasn't changed, so the bug and the questions above are still open.

### For the owner to decide
Each of these follows the documented rules, but can cost a user a training run, with no warning.
- **Should README.md say that a report needs varied games?** From 500 games with `exploration: 0.0`,
  as the 2048 example plays, `weak_groups` names 3 of the demo's groups at the demo's threshold.
  Dropping them takes its wins from 874 to 755 in 1,000. With the default it names 1, and wins 879.
- **Should README.md tell callers to check `shape.mirrors.size`?** `max_mirrors` misses many typos.
  Give an 8 by 8 board a quarter turn, and a flip with two entries swapped. Of the 2,016 such swaps,
  1,248 are accepted. Swapping entries 1 and 2 gives 1,024 mirrors in place of 8.
- **Should a rate that's too low be reported?** At 0.0005, the demo's 500,000 games leave every
  weight 0. With one lookup and the advised outcome of 4,000, a game that's learned 50,000 times at
  0.01 only teaches its last 40 positions. README.md names this gap, and a ticket accepted it.

### What was tried
- **Known answers.** README.md's tic-tac-toe never loses, on either side and against every reply,
  from 10 seeds. Nim with four heaps learns the right winner of all 8,192 positions. A random walk
  with odds and rewards averages within about 1% of its exact values. The rules of Othello and
  Connect Four give the known counts of lines of play, to 9 moves.
- **Other builds.** 600 random networks gave the same look-aheads, reports and saved checksums when
  built plainly, with `--dev`, `--min`, `--no-avx512` or `--js`, and on one core. The tests pass
  optimized, as JavaScript and as Wasm. Arm wasn't tried.
- **Older versions.** Five, from b365ee2 on, train Connect Four to the same bytes, and to the same
  bytes again after loading those.
- **26 ways to get a stale board or forge a shape,** through copies, lists, boxes, closures, swaps
  and read-only fields. The compiler refuses 23. In the rest, the board's own network is unchanged.
- **Changes during training.** Reloading, pruning or carrying the tables over after every game gives
  the tables of an unbroken run. A file that mixes two saves is refused, wherever they're joined.
- **Threads.** 200,000 games played in parallel, reports inside threads and tasks, a report stopped
  by a CPU limit, and rules that fail or call `self_play` themselves.
- **Times.** Setting, playing, learning, reporting and saving with up to 2,888 mirrors or 25,200
  groups. The slowest was 12 s, for a report on those groups over 100,000 positions.
- All 60,000 games of 2048 give README.md's numbers, and load/ gives its pinned answers.
