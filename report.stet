// Finds the groups that aren't worth their lookups.

part of tinytables

// What a group adds to the scores of some positions, rounded to whole points. The spread is the
// average distance from the mean. It's what matters to a search, since a group that adds the same
// to every position can't favor one move over another.
pub data Contribution { mean: Int, spread: Int }

// With nothing to measure on, every group would look useless.
pub data NoGames {}

NoGames is Shown {
  fn text(self) -> Text { "groups can't be measured without any games" }
}

// Measures each group over every position of these games.
pub fn Network.contributions(self, games: [Game]) -> List<Contribution> fails BoardError | NoGames {
  if games.is_empty() { fail NoGames {} }
  for game in games { @check_game(game) }
  @layout.tables.map(table => summarize(table_scores(table, @weights, games)))
}

// Returns the groups whose spread over these games is less than `min_spread`, weakest first.
pub fn Network.weak_groups(self, games: [Game], min_spread: Int) -> List<Int>
    fails BoardError | NoGames {
  var weak = List<Int>()
  contributions = @contributions(games)
  for group, contribution in contributions {
    if contribution.spread < min_spread { weak.push(group) }
  }

  weak.sorted_by(group => contributions[group].spread)
}

// Returns a network with the other groups and their weights, in the same order. Its scores lack
// what the dropped groups added, means included, until more training makes up for that.
pub fn Network.without(self, dropped: [Int]) -> Network {
  require dropped.all(group => 0 <= group < @group_count())

  var groups = List<List<Int>>(), weights = List<i16>()
  for group, cells in @groups() {
    if dropped.has(group) { continue }
    groups.push(cells)
    weights.extend(@table(group))
  }

  layout = Layout.new(@shape, groups) catch _ { panic("these groups were accepted before") }
  Network.assemble(@shape, layout, weights)
}

fn table_scores(table: layout.Table, weights: [i16], games: [Game]) -> List<Int> {
  var scores = List<Int>()
  for game in games {
    var cells = copy game.start
    scores.push(table.score(weights, cells))
    for move in game.moves {
      for Change { cell, state } in move { cells[cell] = state }
      scores.push(table.score(weights, cells))
    }
  }

  scores
}

fn summarize(scores: [Int]) -> Contribution {
  mean = average(scores.sum(), scores.size)
  Contribution { mean, spread: average(scores.sum(score => (score - mean).abs()), scores.size) }
}

fn average(total: Int, count: Int) -> Int {
  total.mul_div(1, count, :half_even) else panic("every game has a position")
}
