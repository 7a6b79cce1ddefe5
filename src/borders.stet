// Adds up the length of border that each pair of regions shares.

part proofs/borders

import ./chains { Chain, are_borders_of }
import ./geometry { Point }
import ./grid { Grid }
import ./regions { RegionId }
import ./proofs/paths { Step, id_at, is_unslanted_moving_path, is_within, length_of, passes }
import ./proofs/tallies { tally, tally_adds, tally_of_box, tally_same }

// All the border between two regions, in cell sides. The first has the lower id.
pub data Border { first: RegionId, second: RegionId, length: Size }

// Returns a Border for each pair of regions that share one, in order of their ids.
pub fn measure(chains: [Chain]) -> List<Border> {
  claim adds_up(result, chains)

  var pieces = List<Border>()
  for at, chain in chains {
    invariant every a: Int {
      every b: Int { total(pieces, a, b) == chained_length(chains[..at], a, b) }
    }

    if chain.left is some(first) {
      pieces.push(Border { first, second: chain.right, length: chain.length })
    }
  }

  pieces.sort_by(piece => piece.pair())

  var borders = List<Border>()
  for at, piece in pieces {
    invariant every a: Int {
      every b: Int { total(borders, a, b) == total(pieces[..at], a, b) }
    }

    invariant is_rising(borders)
    invariant borders.is_empty()
      or at > 0 and borders[borders.size - 1].pair() == pieces[at - 1].pair()

    if edit borders.last() is some(last) and last.pair() == piece.pair() {
      last.length += piece.length
    } else {
      borders.push(piece)
    }
  }

  borders
}

// Looks up a pair of regions, either way round, in what measure returned.
pub fn length_between(borders: [Border], a: RegionId, b: RegionId) -> Size {
  proved require is_rising(borders)
  claim result == total(borders, min(a, b), max(a, b))

  pair = (min(a, b), max(a, b))
  at = borders.partition_point(border => border.pair() < pair)
  if borders.get(at) is some(border) and border.pair() == pair { border.length } else { 0 }
}

fn Border.pair(self) -> (RegionId, RegionId) { (@first, @second) }

// No pair is listed twice, and each has the length of all the chains between its two regions.
pub spec fn adds_up(borders: [Border], chains: [Chain]) -> Bool {
  is_rising(borders) and every a: Int {
    every b: Int { total(borders, a, b) == chained_length(chains, a, b) }
  }
}

pub spec fn chained_length(chains: [Chain], left: Int, right: Int) -> Int {
  chains.sum(chain => if chain.left == left and chain.right == right { chain.length } else { 0 })
}

// The number of cell sides that have one of these regions on one hand and the other on the other.
pub spec fn sides_between(ids: Grid<RegionId>, a: Int, b: Int) -> Int {
  tally(ids.width + 1, ids.height + 1, (x, y) => sides_at(ids, a, b, x, y))
}

// Of those, the ones at the top and the left of one cell.
spec fn sides_at(ids: Grid<RegionId>, a: Int, b: Int, x: Int, y: Int) -> Int {
  (here, above, left) = (id_at(ids, x, y), id_at(ids, x, y - 1), id_at(ids, x - 1, y))
  if a == b { return 0 }
  if here == a {
    Int(above == b) + Int(left == b)
  } else if here == b {
    Int(above == a) + Int(left == a)
  } else {
    0
  }
}

spec fn total(borders: [Border], first: Int, second: Int) -> Int {
  borders.sum(border => if border.first == first and border.second == second {
    border.length
  } else {
    0
  })
}

spec fn is_rising(borders: [Border]) -> Bool {
  every later in 0..borders.size {
    every at in 0..later { borders[at].pair() < borders[later].pair() }
  }
}
