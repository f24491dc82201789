// Finds the groups that aren't worth their lookups.

part of tinytables

// What a group adds to the scores of some positions, rounded to whole points. The spread is the
// average distance from the mean. It's what matters to a search, since a group that adds the same
// to every position can't favor one move over another.
pub data Contribution { mean: Int, spread: Int }

// With nothing to measure on, every group would look useless.
pub data NoGames {}

NoGames is Shown {
  fn text(self) -> Text { "groups can't be measured without any games" }
}

// Measures each group over every position of these games. As in `learn`, `skip_chance` leaves out
// those that a chance move led to.
//
// The games have to be varied, since a useful group may hardly vary over games that are all alike.
// In a game with no chance, play them by `self_play` with some `exploration`, such as the default
// 0.1, and one `rng` for them all. With none, every game from the same start is the same.
pub fn Network.contributions(self, games: [Game], skip_chance: Bool = false) -> List<Contribution>
    fails BoardError | NoGames {
  if games.is_empty() { fail NoGames {} }

  // A spread needs the mean. Playing the games twice saves keeping a score for every position.
  count = games.sum(game => game.kept_count(skip_chance))
  means = @tally(games, List.filled(@group_count(), 0), skip_chance)
    .map(tally => average(tally.sum, count))
  tallies = @tally(games, means, skip_chance)
  List.filled_by(means.size, group => Contribution {
    mean: means[group],
    spread: average(tallies[group].distance, count),
  })
}

// Returns the groups whose spread over these games is less than `min_spread`, weakest first.
//
// It needs varied games, or it calls useful groups weak, with no warning. In a game with no chance,
// play them by `self_play` with some `exploration`, as `contributions` describes.
pub fn Network.weak_groups(
  self,
  games: [Game],
  min_spread: Int,
  skip_chance: Bool = false,
) -> List<Int> fails BoardError | NoGames {
  var weak = List<Int>()
  contributions = @contributions(games, skip_chance)
  for group, contribution in contributions {
    if contribution.spread < min_spread { weak.push(group) }
  }

  weak.sorted_by(group => contributions[group].spread)
}

// What a group adds to some positions, and how far that is from a given center, in total.
type Tally { sum: Int = 0, distance: Int = 0 }

// A thread is only worth having for this many games.
const games_in_a_part = 32
const max_parts = 256

fn Network.tally(self, games: [Game], centers: [Int], skip_chance: Bool) -> List<Tally>
    fails BoardError {
  parallel.fold(
    games.size,
    min(games.size.ceil_div(games_in_a_part), max_parts),
    List.filled(centers.size, Tally {}),
    (edit tallies, at) => @tally_game(games[at], centers, skip_chance, edit tallies),
    (edit tallies, take more) => {
      for group, edit tally in tallies {
        tally.sum += more[group].sum
        tally.distance += more[group].distance
      }
    },
  )
}

// Each move is a list of its own, somewhere else in memory, and a report's games don't fit in the
// cache. So a move is fetched this many plies early, which gives it time to arrive.
const plies_fetched_ahead = 8

simd fn Network.tally_game(
  self,
  game: Game,
  centers: [Int],
  skip_chance: Bool,
  edit tallies: [Tally],
) fails BoardError {
  require centers.size == @layout.tables.size, tallies.size == centers.size

  @shape.check_position(game.start)
  var cells = copy game.start, walk = Walk.new(@scoring, game.start)
  for ply in 0..=game.moves.size {
    if game.moves.get(ply + plies_fetched_ahead) is some(later) { later.prefetch(0) }
    if game.moves.get(ply) is some(move) { walk.look_forward(@weights, @shape, edit cells, move) }
    if not game.skips(ply, skip_chance) { @tally_position(walk.indexes(), centers, edit tallies) }
    walk.step()
  }
}

// The indexes are in the order of the groups, with one for each of a group's placements.
inline fn Network.tally_position(self, indexes: [u32], centers: [Int], edit tallies: [Tally]) {
  var from: Size = 0
  for group, table in @layout.tables {
    to = from + table.placements.size

    // A loop over a slice takes longer to start, and most groups have only a few placements.
    var part = 0
    for at in from..to { part += @weights[indexes[at]] }
    tallies[group].sum += part
    tallies[group].distance += (part - centers[group]).abs()
    from = to
  }
}

fn Game.kept_count(self, skip_chance: Bool) -> Int {
  var count = 0
  for ply in 0..=@moves.size { count += Int(not @skips(ply, skip_chance)) }
  count
}

fn average(total: Int, count: Int) -> Int {
  total.mul_div(1, count, :half_even) else panic("every game has a position")
}
