// Decides which cells connect across the corner where four of them meet.

import ./grid { Grid }

// A corner connects one of its two diagonals at most, so regions can never cross.
//
//     falling   # .      rising   . #
//               . #               # .
pub type Link = unlinked | falling | rising

// Returns the link at a corner, given the labels of the four cells around it.
pub fn link<L: Equal, Rank: Ordered>(
  top_left: L,
  top_right: L,
  bottom_left: L,
  bottom_right: L,
  rank: pure fn(L) -> Rank,
) -> Link {
  spec has_two_diagonals = top_left == bottom_right and top_right == bottom_left
  spec is_checkerboard = has_two_diagonals and top_left != top_right

  // Different labels never connect.
  claim if result is :falling { top_left == bottom_right }
  claim if result is :rising { top_right == bottom_left }

  // In a checkerboard, a label connects exactly if it outranks the other.
  claim if is_checkerboard { (result is :falling) == (rank(top_left) > rank(top_right)) }
  claim if is_checkerboard { (result is :rising) == (rank(top_right) > rank(top_left)) }

  // Anywhere else, equal labels always do, though four of them need no link.
  claim if top_left == bottom_right and not has_two_diagonals { result is :falling }
  claim if top_right == bottom_left and not has_two_diagonals { result is :rising }
  claim if has_two_diagonals and not is_checkerboard { result is :unlinked }

  match (top_left == bottom_right, top_right == bottom_left) {
    (false, false) => :unlinked
    (true, false) => :falling
    (false, true) => :rising
    (true, true) if top_left == top_right => :unlinked  // They're all connected by their sides.
    (true, true) if rank(top_left) > rank(top_right) => :falling
    (true, true) if rank(top_right) > rank(top_left) => :rising
    (true, true) => :unlinked
  }
}

// Returns the link at the top left corner of each cell, in reading order.
pub fn ranked<L: Equal, Rank: Ordered>(grid: Grid<L>, rank: pure fn(L) -> Rank) -> List<Link> {
  claim links_only_equals(grid, result)
  claim every at in 0..result.size { result[at] == decided_link(grid, at, rank) }

  var links = List<Link>(), x: Size = 0
  cells = grid.cells
  for at, label in cells {
    invariant cells.is_empty() or x == at % grid.width

    above = at - grid.width
    is_on_edge = x == 0 or above < 0
    links.push(
      if is_on_edge {
        :unlinked
      } else {
        link(cells[above - 1], cells[above], cells[at - 1], label, rank)
      }
    )
    x = if x + 1 == grid.width { 0 } else { x + 1 }
  }

  links
}

// The same, for a grid whose cells only connect by their sides.
pub fn apart<L: Equal>(grid: Grid<L>) -> List<Link> {
  claim links_only_equals(grid, result) and result.all(link => link is :unlinked)

  List.filled(grid.cells.size, Link.unlinked)
}

// Each cell has a link. The two cells that it connects share a corner, and have the same label.
pub spec fn links_only_equals<L: Equal>(grid: Grid<L>, links: [Link]) -> Bool {
  links.size == grid.cells.size and every at, link in links {
    above = at - grid.width
    match link {
      :unlinked => true
      :falling => above > 0 and at % grid.width > 0 and grid.cells[above - 1] == grid.cells[at]
      :rising => above > 0 and at % grid.width > 0 and grid.cells[above] == grid.cells[at - 1]
    }
  }
}

// The link that the labels and their ranks call for at the top left corner of a cell.
spec fn decided_link<L: Equal, Rank: Ordered>(
  grid: Grid<L>,
  at: Int,
  rank: pure fn(L) -> Rank,
) -> Link {
  if at < grid.width or at % grid.width == 0 { return :unlinked }
  cells = grid.cells
  link(cells[at - grid.width - 1], cells[at - grid.width], cells[at - 1], cells[at], rank)
}
