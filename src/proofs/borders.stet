// Why the lengths of the chains between two regions add up to the cell sides between them.

part of borders

pub proof fn chains_count_sides(chains: [Chain], ids: Grid<RegionId>, a: Int, b: Int) {
  require are_borders_of(chains, ids), a >= 0, b >= 0
  claim chained_length(chains, min(a, b), max(a, b)) == sides_between(ids, a, b)

  (low, high) = (min(a, b), max(a, b))
  chained_length_is_a_tally(chains, ids, low, high)
  prove every step: Step {
    taken_between(chains, low, high, step)
      == Int(low < high and has_on_its_hands(step, ids, low, high))
  } by {
    taken_if_between(chains, ids, low, high, step)
  }

  tally_same(
    ids.width + 1,
    ids.height + 1,
    (x, y) => taken_at(chains, low, high, x, y),
    (x, y) => sides_at(ids, a, b, x, y),
  )
}

spec fn has_on_its_hands(step: Step, ids: Grid<RegionId>, low: Int, high: Int) -> Bool {
  min(step.left(ids), step.right(ids)) == low and max(step.left(ids), step.right(ids)) == high
}

// The number of times that the chains between two regions have this side of a cell.
spec fn taken_between(chains: [Chain], low: Int, high: Int, step: Step) -> Int {
  chains.sum(chain => if chain.left == low and chain.right == high { chain.takes(step) } else { 0 })
}

// The same, for the top and the left of a cell.
spec fn taken_at(chains: [Chain], low: Int, high: Int, x: Int, y: Int) -> Int {
  taken_between(chains, low, high, Step { x, y, heading: :east })
    + taken_between(chains, low, high, Step { x, y, heading: :south })
}

proof fn taken_if_between(chains: [Chain], ids: Grid<RegionId>, low: Int, high: Int, step: Step) {
  require chains.all(chain => chain.is_border_in(ids)), low >= 0
  claim taken_between(chains, low, high, step)
    == if has_on_its_hands(step, ids, low, high) {
      chains.sum(chain => chain.takes(step))
    } else {
      0
    }

  if chains.size > 0 {
    taken_if_between(chains[..chains.size - 1], ids, low, high, step)
  }
}

proof fn chained_length_is_a_tally(chains: [Chain], ids: Grid<RegionId>, low: Int, high: Int) {
  require chains.all(chain => chain.is_border_in(ids))
  claim chained_length(chains, low, high)
    == tally(ids.width + 1, ids.height + 1, (x, y) => taken_at(chains, low, high, x, y))

  (columns, rows) = (ids.width + 1, ids.height + 1)
  if chains.size == 0 { return }

  (earlier, last) = (chains[..chains.size - 1], chains[chains.size - 1])
  chained_length_is_a_tally(earlier, ids, low, high)
  if last.left == low and last.right == high {
    length_is_a_tally(last.points, ids.width, ids.height)
    tally_adds(
      columns,
      rows,
      (x, y) => taken_at(earlier, low, high, x, y),
      (x, y) => passes_at(last.points, x, y),
      (x, y) => taken_at(chains, low, high, x, y),
    )
  } else {
    tally_same(
      columns,
      rows,
      (x, y) => taken_at(earlier, low, high, x, y),
      (x, y) => taken_at(chains, low, high, x, y),
    )
  }
}

// The number of times that a path has the top or the left of a cell, going either way.
spec fn passes_at(path: [Point], x: Int, y: Int) -> Int {
  (top, left) = (Step { x, y, heading: :east }, Step { x, y, heading: :south })
  passes(path, top) + passes(path, top.back()) + passes(path, left) + passes(path, left.back())
}

proof fn length_is_a_tally(path: [Point], width: Int, height: Int) {
  require path.size < 2 or is_unslanted_moving_path(path),
    is_within(path, width, height),
    width >= 0,
    height >= 0
  claim length_of(path) == tally(width + 1, height + 1, (x, y) => passes_at(path, x, y))

  if path.size < 2 {
    tally_of_box(width + 1, height + 1, 0, 0, 0, 0, 0, (x, y) => passes_at(path, x, y))
    return
  }

  (earlier, from, to) = (path[..path.size - 1], path[path.size - 2], path[path.size - 1])
  length_is_a_tally(earlier, width, height)

  // The last line adds one in a box that's one cell thick.
  (left, top) = (min(from.x, to.x), min(from.y, to.y))
  (right, bottom) =
    (max(from.x, to.x) + Int(from.x == to.x), max(from.y, to.y) + Int(from.y == to.y))
  tally_of_box(
    width + 1,
    height + 1,
    left,
    top,
    right,
    bottom,
    1,
    (x, y) => Int(left <= x < right and top <= y < bottom),
  )
  tally_adds(
    width + 1,
    height + 1,
    (x, y) => passes_at(earlier, x, y),
    (x, y) => Int(left <= x < right and top <= y < bottom),
    (x, y) => passes_at(path, x, y),
  )
}
