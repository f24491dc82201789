#!/bin/sh
# A running score is only right for the weights that it was added up from. So the compiler has to
# refuse every use of a board after its network has changed, as README.md says it does.
set -e
mkdir -p tmp
work=$(mktemp -d tmp/stale_board.XXXXXX)
trap 'rm -rf "$work"' EXIT

# Checks a program that makes a board, and then runs these two lines.
check() {
  cat > "$work/misuse.stet" <<END
import tinytables

fn main() {
  var network = tinytables.Network.new(tinytables.Shape.new(1, 2), [[0]])
  var board = network.board([0])
  $1
  $2
}
END
  stet check "$work/misuse.stet" > "$work/report" 2>&1
}

give_up() {
  echo "$1"
  cat "$work/report"
  exit 1
}

for change in \
  'network.learn(tinytables.Game { start: [0], moves: [], outcome: 100 })' \
  'network.set_weight(0, [0], 100)' \
  'network.set_table(0, [100, 0])' \
  'network = network.without([0])'
do
  for use in \
    '_ = board.score()' \
    '_ = board.total()' \
    'board.play([])' \
    '_ = board.undo()' \
    '_ = board.score_after([])' \
    '_ = board.average_worth(tinytables.Moves.new())' \
    '_ = board.best_move(tinytables.Moves.new(), :maximizer)'
  do
    # The same lines have to pass in the other order, or any mistake in them would look like a pass.
    check "$use" "$change" || give_up "refused: $use, and then $change"
    if check "$change" "$use"; then give_up "accepted: $change, and then $use"; fi
    grep -q 'misuse.stet:7:.*borrow-conflict' "$work/report" ||
      give_up "refused for another reason: $change, and then $use"
  done
done
