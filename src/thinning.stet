// Drops points from a trace's chains, one at a time, until no more can go.
//
// Dropping a point sweeps its chain across the triangle that the point makes with its neighbors.
// That leaves the same map exactly if no other point is in the triangle or on its sides, and no
// edge joins the neighbors already. Edges need no search of their own. One that enters the triangle
// can't leave by the chain's two sides, so it ends inside.

import ./chains { Chain, ChainId }
import ./geometry { Point }
import ./lines { Line, is_thinned }
import ./obstacles { Obstacles }
import ./point_sets { PointSet }
import ./regions { RegionId }
import ./tolerances { Tolerance }

// What's left of a traced chain. Its edges may slant.
pub data SimplifiedChain { points: List<Point>, left: RegionId?, right: RegionId }

// A point that's waiting to be tried. Its span is the number of traced edges between its neighbors.
type Candidate { span: Int, chain: ChainId, at: Size }

type Thinning {
  lines: List<Line>,
  kept: Obstacles,
  single_edges: Set<(Point, Point)>,  // The ends of each chain that's a single edge.
  queue: Deque<Candidate> = Deque(),
  // The candidates whose triangles hold each point. They're tried again if it's dropped.
  blocked_by: Map<Point, List<Candidate>> = Map(),
}

// Each chain has its own tolerance.
pub fn thin(chains: [Chain], width: Size, tolerances: [read Tolerance]) -> List<SimplifiedChain> {
  proved require tolerances.size == chains.size
  claim result.size == chains.size
    and every id, chain in chains { is_thinned_chain(chain, result[id], tolerances[id]) }

  var thinning = Thinning {
    lines: List.filled_by(chains.size, id => Line(chains[id].points, tolerances[id])),
    kept: Obstacles(points_of(chains, width)),
    single_edges: Set.of(chains.filter_map(chain => {
      if chain.points.size == 2 { some(ends(chain.points)) } else { none }
    })),
  }

  for id, chain in chains {
    // A chain along the edge of the grid only turns at the grid's corners, which have to stay.
    if chain.left is none { continue }
    for at in 1..chain.points.size - 1 { thinning.enqueue(id, at) }
  }

  // Short spans go first, so edges grow by doubling, and most traced points are measured only a few
  // times. Taking the smallest triangle first would leave about twice as many points on a curve.
  var longest = 2
  while not thinning.queue.is_empty() {
    invariant are_lines_of(thinning.lines, chains, tolerances)

    var later = Deque<Candidate>()
    while thinning.queue.pop_front() is some(candidate) {
      if candidate.span > longest {
        later.push_back(candidate)
      } else {
        thinning.try_to_drop(candidate)
      }
    }

    thinning.queue = later
    longest *= 2
  }

  List.filled_by(chains.size, id => SimplifiedChain {
    points: thinning.lines[id].kept(),
    left: chains[id].left,
    right: chains[id].right,
  })
}

// The same, with a tolerance for each region, which every chain of its outline stays within.
pub fn thin_by_region(
  chains: [Chain],
  width: Size,
  of_regions: [Tolerance],
) -> List<SimplifiedChain> {
  claim result.size == chains.size and every id, chain in chains {
    every owner, own in of_regions {
      if chain.left == owner or chain.right == owner { is_thinned_chain(chain, result[id], own) }
    }
  }

  of_chains = smaller_of_sides(chains, of_regions)
  thinned = thin(chains, width, of_chains)
  prove every id, chain in chains {
    every own in of_regions {
      if of_chains[id].is_at_most(own) { is_thinned_chain(chain, thinned[id], own) }
    }
  } by {
    lines.thinned_within_larger(chain.points, thinned[id].points, of_chains[id], own)
  }

  thinned
}

// Returns each chain's tolerance, which is the smaller of its two regions'.
fn smaller_of_sides(chains: [Chain], of_regions: [Tolerance]) -> List<read Tolerance> {
  from of_regions
  claim result.size == chains.size and every id, smaller in result {
    every owner, own in of_regions {
      if chains[id].left == owner or chains[id].right == owner { smaller.is_at_most(own) }
    }
  }

  claim every smaller in result {
    any own in of_regions { identical(smaller, own) }
  }

  var of_chains = List<read Tolerance>()
  for chain in chains {
    right = of_regions[chain.right]
    of_chains.push(if chain.left is some(left) { of_regions[left].min(right) } else { right })
  }

  of_chains
}

fn points_of(chains: [Chain], width: Size) -> PointSet {
  var points = PointSet(width)
  for chain in chains {
    for point in chain.points { points.add(point) }
  }

  points
}

fn Thinning.enqueue(edit self, chain: ChainId, at: Int) {
  neighbors = @lines[chain].neighbors(at) else return
  @queue.push_back(Candidate { span: neighbors.after - neighbors.before, chain, at })
}

fn Thinning.try_to_drop(edit self, candidate: Candidate) {
  claim @lines.size == (old @lines).size and every id, line in @lines {
    line.points == (old @lines)[id].points and identical(line.tolerance, (old @lines)[id].tolerance)
  }

  Candidate { span, chain, at } = candidate
  edit line = @lines[chain]
  neighbors = line.neighbors(at) else return

  // If a neighbor has gone since, it's in the queue again with its new span.
  if neighbors.after - neighbors.before != span { return }
  if would_double_an_edge(line, @single_edges) or not line.can_spare(at) { return }
  if @kept.find_in(line.triangle_at(at)) is some(obstacle) {
    @blocked_by.get_or_insert(obstacle, []).push(candidate)
    return
  }

  point = line.points[at]
  line.drop(at)
  @kept.remove(point)
  if line.kept_count == 2 { @single_edges.add(ends(line.points)) }

  @enqueue(chain, neighbors.before)
  @enqueue(chain, neighbors.after)
  for freed in @blocked_by.swap_remove(point) else [] { @queue.push_back(freed) }
}

// Returns true if a line that lost one more point would run along another edge, leaving no area
// between them. Only a chain's ends can have other edges, so that's when it has just one to lose.
fn would_double_an_edge(line: Line, single_edges: Set<(Point, Point)>) -> Bool {
  (first, last) = ends(line.points)
  if first == last {
    line.kept_count == 4
  } else {
    line.kept_count == 3 and single_edges.has((first, last))
  }
}

// Returns a path's two ends, in the same order whichever way it runs.
fn ends(points: [Point]) -> (Point, Point) {
  (a, b) = (points[0], points[points.size - 1])
  if (a.y, a.x) <= (b.y, b.x) { (a, b) } else { (b, a) }
}

// The chain has the same regions as before, and only lost points that the tolerance allows.
pub spec fn is_thinned_chain(
  traced: Chain,
  thinned: SimplifiedChain,
  tolerance: Tolerance,
) -> Bool {
  thinned.left == traced.left
    and thinned.right == traced.right
    and is_thinned(traced.points, thinned.points, tolerance)
}

spec fn are_lines_of(lines: [Line], chains: [Chain], tolerances: [read Tolerance]) -> Bool {
  lines.size == chains.size and tolerances.size == chains.size and every id, line in lines {
    line.points == chains[id].points and identical(line.tolerance, tolerances[id])
  }
}
