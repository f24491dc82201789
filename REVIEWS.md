# Reviews

## 2027-01-08, at d22a208
One bug, which is a slow call. No wrong answer, lost data or panic.

### Bug: setting or loading a table takes minutes when its cells are interchangeable
The input is Nim, with six heaps of 0 to 20 whose order doesn't matter (720 mirrors), and one group
of all six. It's within every default limit, and the job is the ticket's own: to start at 1,000.

```stet
shape = Shape.new(6, 21, [[1, 2, 3, 4, 5, 0], [1, 0, 2, 3, 4, 5]])
var network = Network.new(shape, [[0, 1, 2, 3, 4, 5]])
network.set_table(0, List.filled(network.table(0).size, i16(1000)))
```

- **Right:** the list is accepted in seconds. A plain loop in the caller confirmed in 3.2 s that all
  of its mirrored patterns have equal weights.
- **Seen:** it's accepted after **314 s**, in an optimized build. With 16 states, which makes a table
  the size of one of 2048's, `set_table` takes **57 s**. That network saves as 34 MB in 0.08 s, and
  `from_bytes` then takes **61 s**. With only a left-right mirror, the same list is set in 0.4 s.

README.md does say that a check takes a pass for each reordering. But its only slow example is 90 s
for 2^32 weights, which is 50 times as many as here.

### For the owner to decide
- **Should a network load for a grid whose width and height are swapped?** One saved for
  `Shape.grid(7, 6, 3, :asymmetric)` loads for `Shape.grid(6, 7, 3, :asymmetric)` with no error, and
  its column `[0, 7, 14, 21]` is then a diagonal. NOTES.md's rule allows that.
- NOTES.md's question on lists with unequal mirrored weights is still open. They're refused, and the
  two indexes in the error were always a true pair.

These known gaps can still hurt a user, though earlier tickets chose or accepted them:
- With 11,552 lookups (four groups on a 19 by 19 torus), learning a `win` 100 times leaves the score
  at 0, with no warning.
- After learning with `skip_chance`, a position scored 1,000, while the `average_worth` of its only
  chance move was 0.
- Saving and loading a nearly empty table of 2^32 weights took 12 GB and 35 s with no weight under
  -128, against 13 MB and 6 s with one.
- Saving and loading 250,000 groups, which is a file of 1 MB, took 273 MB.

### What else was tried
All of it ran in optimized builds, and the calls came from a separate project that added the package.
- 10,500 random networks against a new model in Python: grids and other shapes, 2 to 256 states,
  empty boards, groups and moves, cells changed twice, ties, and the largest rewards and odds. It
  compared mirrors, `set_table` and its errors, learning, skipping, boards, self-play, the report,
  `without`, and saving and loading with weights at the edges of each width.
- A grid of 1,000 by 1,000, a torus with 187,792 lookups, 4,096 mirrors and one step more, a list of
  5 million moves, and 5 million plays that were undone on a copy of the board.
- Saved bytes that were empty, doubled or padded, and 2 million edits under a correct checksum.
- README.md's program and its release, the demo, and the first 10,000 games of 2048. They give
  README.md's numbers.
