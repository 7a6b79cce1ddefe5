// Traces large grids of awkward shapes, checks the answers, and prints the times. Its one optional
// argument is the length of a grid's side.

import outlines { Grid, Outlines }
import random

import ./support/arguments
import ./support/patterns { byte_grid }
import ./support/tracing

fn main() -> u8 {
  side = arguments.side() else return 2
  var rng = random.new(1)
  run("map", side, (x, y) => terrain(F64(x), F64(y)))
  run("nested", side, (x, y) => depth(x, y, side) % 2)
  run("speckled", side, (x, y) => if rng.below(8) == 0 {
    rng.below(4)
  } else {
    depth(x, y, side) / 4 % 2
  })

  run("comb", side, (x, y) => Int(y == side - 1 or x % 2 == 0))
  run("dots", side, (x, y) => x % 2 * (y % 2))
  run("noise", side, (_, _) => rng.below(4))
  run("checkerboard", side, (x, y) => (x + y) % 2)
  0
}

// The number of cells between this one and the nearest edge.
fn depth(x: Int, y: Int, side: Size) -> Int { min(min(x, side - 1 - x), min(y, side - 1 - y)) }

// Smooth bands with wavy edges, like those of a classified image.
fn terrain(x: F64, y: F64) -> Int {
  height = (x / 97.0 + (y / 41.0).sin()).sin() + (y / 71.0 + (x / 23.0).sin()).sin()
  (2.0 * height + 4.0).to_int_clamped(0, 8)
}

fn run(name: Str, side: Size, label: fn(Int, Int) -> Int) {
  grid = byte_grid(side, side, label)
  for connects_corners in [false, true] {
    started = Clock.monotonic()
    traced = tracing.trace(grid, connects_corners)
    was_traced = Clock.monotonic()
    polygons = traced.polygons()
    painted = outlines.paint(polygons, side, side)
    was_painted = Clock.monotonic()

    if painted != grid { panic("painting didn't reproduce the grid") }
    for id, polygon in polygons {
      if polygon.area() != traced.regions[id].area { panic("an area isn't its cell count") }
    }

    if traced.borders.sum(border => border.length) != count_cracks(grid) {
      panic("the borders don't add up")
    }

    check_tree(traced, side)

    corners = if connects_corners { "connected" } else { "apart" }
    counts = "{traced.regions.size} regions, {traced.chains.size} chains"
    times =
      "traced in {(was_traced - started).ms()} ms, painted in {(was_painted - was_traced).ms()} ms"
    Console.print("{name}, corners {corners}: {counts}, {times}")
  }
}

// Counts the pairs of cells that share a side and have different labels.
fn count_cracks(grid: Grid<u8>) -> Int {
  var count = 0
  for at, label in grid.cells {
    if at % grid.width > 0 and grid.cells[at - 1] != label { count += 1 }
    if at >= grid.width and grid.cells[at - grid.width] != label { count += 1 }
  }

  count
}

fn check_tree(traced: Outlines<u8>, side: Size) {
  parents = nearest_walls(neighbors(traced, side))
  var roots = List<Size>(), children = List.filled(traced.regions.size, List<Size>())
  for id, region in traced.regions {
    if region.parent != parents[id] { panic("a parent isn't the nearest wall round its region") }
    if region.parent is some(parent) { children[parent].push(id) } else { roots.push(id) }
  }

  if traced.roots() != roots { panic("the roots aren't the regions that have no parent") }
  for id, wanted in children {
    if traced.children(id) != wanted { panic("a region's children don't match the parents") }
  }
}

// Lists the regions that share a side with each region. The outside counts as one more, at the end.
fn neighbors(traced: Outlines<u8>, side: Size) -> List<List<Size>> {
  outside = traced.regions.size
  var lists = List.filled(outside + 1, List<Size>())
  for y in 0..=side {
    for x in 0..=side {
      here = traced.region_at(x, y) else outside
      for cell in [traced.region_at(x - 1, y), traced.region_at(x, y - 1)] {
        there = cell else outside
        if there == here { continue }
        lists[here].push(there)
        lists[there].push(here)
      }
    }
  }

  lists
}

// Returns, for each region, the nearest one that every way to the outside passes through. It knows
// nothing of rings, and finds the cut vertices of a depth-first search from the outside.
fn nearest_walls(take unvisited: List<List<Size>>) -> List<Size?> {
  outside = unvisited.size - 1
  var depths = List<Size?>.filled(unvisited.size, none), path: List<Size> = [outside]
  var shallowest = List.filled(unvisited.size, Size(0))  // The least depth that a subtree touches.
  var descents = List<(Size, Size)>()
  depths[outside] = 0
  while path.last() is some(here) {
    if unvisited[here].pop() is some(next) {
      if depths[next] is some(reached) {
        shallowest[here] = min(shallowest[here], reached)
      } else {
        depths[next] = path.size
        shallowest[next] = path.size
        descents.push((here, next))
        path.push(next)
      }
    } else {
      _ = path.pop()
      if path.last() is some(back) { shallowest[back] = min(shallowest[back], shallowest[here]) }
    }
  }

  var walls = List<Size?>.filled(unvisited.size, none)
  for (from, to) in descents {
    is_cut_off = from != outside and depths[from] == shallowest[to]
    walls[to] = if is_cut_off { from } else { walls[from] }
  }

  walls
}
