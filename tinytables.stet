// Learns a board evaluation from played games, using small pattern tables.

pub module

part board, learning, self_play, report, saving, saved_format, proofs/network, proofs/learning

import bytes { Bytes }
import crc
import parallel
import random { Rng }
import ./layout {
  Layout, copying_keeps_twins, layout_is_mirrored, nudging_keeps_twins, own_weights,
  reached_is_inside, replacing_keeps_twins, setting_keeps_twins,
}
import ./moves as move_lists
import ./nudge as nudging { nudge, sum_moves_at_most }
import ./patterns { pick, sum_at, within_limits }
import ./shape { image_reads_back, is_image, move_keeps_fit, position_after }
import ./tracker { Tracker, position_before }
import ./walk { Walk, undoing_of }
import ./weights as copying { copy_into_zeros, overwrite, run_size }
import ./wiring { Shift, Wiring, lookups_give_fresh_sum, lookups_give_twins, lookups_stay_inside }

pub type Shape = shape.Shape
pub type StateCount = shape.StateCount
pub type Symmetry = shape.Symmetry
pub type Change = shape.Change
pub type Moves = move_lists.Moves
pub type ShapeError = shape.ShapeError
pub type BoardError = shape.BoardError
pub type GroupError = layout.GroupError
pub type Rate = nudging.Rate

// A table of weights for each group of cells. A position's score adds up one weight for each place
// where a group or one of its mirror images lies.
pub type Network {
  pub readonly shape: Shape,
  layout: Layout,
  scoring: Wiring,
  training: Wiring,
  weights: List<i16>,
}
  // A pattern has the same weight as its mirrored patterns, however the network was made or
  // changed.
  claim @layout.are_twins_equal(@weights)

  claim @layout.suits(@shape) and @weights.size == @layout.weight_count
  claim @scoring.scores(@layout, @shape.cell_count)
    and @scoring.lookup_count == @layout.lookup_count()
  claim @training.scores(@layout, @shape.cell_count) and @training.trains(@layout)

// Adds up one weight for each placement of each group.
pub spec fn Network.fresh_sum(self, cells: [u8]) -> Int { @layout.fresh_sum(@weights, cells) }

// Starts with every weight at 0. List each group once, since its mirror images are added for you.
pub fn Network.new(take shape: Shape, groups: [List<Int>]) -> Network fails GroupError {
  claim if succeeds { identical(result.shape, shape) and result.groups() == groups }
  claim if succeeds {
    every weight in result.weights { weight == 0 }
  }

  layout = Layout.new(shape, groups)
  weights = List.filled(layout.weight_count, i16(0))
  Network.assemble(shape, layout, weights)
}

fn Network.assemble(take shape: Shape, take layout: Layout, take weights: List<i16>) -> Network {
  require weights.size == layout.weight_count
  proved require layout.suits(shape), layout.are_twins_equal(weights)
  claim identical(result.shape, shape)
    and identical(result.layout, layout)
    and result.weights == weights

  scoring = Wiring.for_scoring(layout, shape.cell_count)
  training = Wiring.for_training(layout, shape.cell_count)
  Network { shape, layout, scoring, training, weights }
}

pub fn Network.groups(self) -> List<List<Int>> { @layout.tables.map(table => table.placements[0]) }

// Returns a group's table. A pattern's index has its states as digits, with the highest first.
pub fn Network.table(self, group: Int) -> [i16] {
  require 0 <= group < @group_count()

  // These are the weights that the fresh sum reads for the group.
  claim result == @layout.tables[group].part_of(@weights)

  own_weights(@weights, @layout.tables[group])
}

pub fn Network.group_count(self) -> Size { @layout.tables.size }

// Returns how many weights add up to a score.
pub fn Network.lookup_count(self) -> Size { @scoring.lookup_count }

// Sets the weight for a pattern, which has a state for each of the group's cells. If the group is
// its own mirror image, the mirrored pattern gets that weight too.
pub fn Network.set_weight(edit self, group: Int, pattern: [u8], weight: i16) {
  require 0 <= group < @group_count()
  require @layout.tables[group].is_pattern(pattern)
  claim identical(@shape, old @shape) and identical(@layout, old @layout)
  claim every index, now in @weights {
    now
      == if @layout.tables[group].is_twin(pattern, index) { weight } else { (old @weights)[index] }
  }

  table = @layout.tables[group]
  for at, order in table.orders {
    invariant @weights.size == old @weights.size and every index, now in @weights {
      is_set = any done in 0..at { index == table.index_of(pick(pattern, table.orders[done])) }
      now == if is_set { weight } else { (old @weights)[index] }
    }

    @weights[table.index(pattern, order)] = weight
  }

  proof setting_keeps_twins(@layout, old @weights, @weights, group, pattern, weight)
}

// The numbers in `unequal_mirrors` are indexes in the list.
pub type TableError = wrong_length(given: Int, expected: Int) | unequal_mirrors(Int, Int)

TableError is Shown {
  fn text(self) -> Text {
    match self {
      :wrong_length(given, expected) => "the list has {given.with_noun("weight", "weights")}, "
        + "but this group's table has {expected.with_commas()}"
      :unequal_mirrors(first, second) =>
        "the weights at indexes {first} and {second} differ, but their patterns are mirror images"
    }
  }
}

// Replaces a group's table with these weights, which are in the order that `table` gives. If the
// group is its own mirror image, a pattern must have the same weight as its mirrored patterns, or
// mirror-image positions would get different scores.
pub fn Network.set_table(edit self, group: Int, weights: [i16]) fails TableError {
  require 0 <= group < @group_count()
  claim identical(@shape, old @shape) and identical(@layout, old @layout)
  claim succeeds
    == (weights.size == @table(group).size and @layout.tables[group].are_twins_equal(weights))
  claim if succeeds { @table(group) == weights } else { identical(self, old self) }
  claim every other in 0..@group_count() {
    other == group or @table(other) == (old self).table(other)
  }

  table = @layout.tables[group]
  if weights.size != table.size { fail :wrong_length(weights.size, table.size) }
  if table.find_unequal_twins(weights) is some((one, other)) {
    fail :unequal_mirrors(min(one, other), max(one, other))
  }

  overwrite(weights, edit own_weights(edit @weights, table))
  proof replacing_keeps_twins(@layout, old @weights, @weights, group)
}

// Returns a network with the other groups and their weights, in the same order. Its scores lack
// what the dropped groups added, means included, until more training makes up for that.
pub fn Network.without(self, dropped: [Int]) -> Network {
  require dropped.all(group => 0 <= group < @group_count())
  spec others = range_list(0, @group_count()).filter(group => not dropped.has(group))
  claim identical(result.shape, @shape) and result.group_count() == others.size
  claim every at, group in others {
    result.layout.tables[at].placements[0] == @layout.tables[group].placements[0]
      and result.table(at) == @table(group)
  }

  unwanted = Set.of(dropped)
  kept = List.filled_by(@group_count(), group => group).filter(group => not unwanted.has(group))
  prove kept == others
  groups = @groups()
  layout = Layout.new(@shape, kept.map(group => groups[group])) catch _ {
    panic("these groups were accepted before")
  }

  var weights = List.filled(layout.weight_count, i16(0))
  for at, table in layout.tables {
    invariant every done, placed in layout.tables[..at] {
      own_weights(weights, placed) == @table(kept[done])
    }

    invariant at == layout.tables.size
      or every index in layout.tables[at].start..weights.size { weights[index] == 0 }

    copy_into_zeros(@table(kept[at]), edit own_weights(edit weights, table))
  }

  prove every at, table in layout.tables { table.are_twins_equal(table.part_of(weights)) } by {
    copying_keeps_twins(@layout.tables[kept[at]], table, @table(kept[at]), @shape)
  }

  Network.assemble(@shape, layout, weights)
}

// Scores a position by a fresh sum over the whole board.
pub fn Network.score(self, cells: [u8]) -> Int fails BoardError {
  claim succeeds == @shape.fits(cells)
  claim if succeeds { result == @fresh_sum(cells) }
  claim never panics

  @shape.check_position(cells)
  proof scores_agree(self, cells)
  proof lookups_stay_inside(@scoring, @layout, @shape, cells)
  if @scoring.has_rows() { return @scoring.fresh_score(cells, @weights) }
  @layout.score(@weights, cells, proof_only(@shape))
}

// Mirror-image positions get exactly the same score, in any network.
pub proof fn mirror_images_agree(network: Network, cells: [u8], image: [u8], mirror: [Int]) {
  require network.shape.fits(cells),
    network.shape.mirrors.has(mirror),
    is_image(image, cells, mirror)
  claim network.shape.fits(image) and network.fresh_sum(image) == network.fresh_sum(cells)

  image_reads_back(network.shape, image, cells, mirror)
  layout_is_mirrored(network.layout, network.shape, network.weights, image, mirror)
}
