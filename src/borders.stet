// Adds up the length of border that each pair of regions shares.

import ./chains { Chain }
import ./regions { RegionId }

// All the border between two regions, in cell sides. The first has the lower id.
pub data Border { first: RegionId, second: RegionId, length: Size }

// Returns a Border for each pair of regions that share one, in order of their ids.
pub fn measure(chains: [Chain]) -> List<Border> {
  var pieces = List<Border>()
  for chain in chains {
    if chain.left is some(first) {
      pieces.push(Border { first, second: chain.right, length: chain.length })
    }
  }

  pieces.sort_by(piece => (piece.first, piece.second))

  var borders = List<Border>()
  for piece in pieces {
    if edit borders.last() is some(last)
        and last.first == piece.first
        and last.second == piece.second {
      last.length += piece.length
    } else {
      borders.push(piece)
    }
  }

  borders
}

// Looks up a pair of regions, either way round, in what measure returned.
pub fn length_between(borders: [Border], a: RegionId, b: RegionId) -> Size {
  pair = (min(a, b), max(a, b))
  at = borders.partition_point(border => (border.first, border.second) < pair)
  if borders.get(at) is some(border) and (border.first, border.second) == pair {
    border.length
  } else {
    0
  }
}
