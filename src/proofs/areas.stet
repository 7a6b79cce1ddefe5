// Why the area of a polygon that's drawn from a region's rings is that region's number of cells.

part of polygons

// A line adds to the winding number of each cell in the box on its right, out to the grid's edge.
proof fn area_is_total_winding(path: [Point], width: Int, height: Int) {
  require is_within(path, width, height), width >= 0, height >= 0

  spec descent = if path.is_empty() { 0 } else { path[path.size - 1].y - path[0].y }
  claim tally(width, height, (x, y) => winding.winding(path, x, y))
    == signed_area(path) - width * descent

  if path.size < 2 {
    tally_of_box(width, height, 0, 0, 0, 0, 0, (x, y) => winding.winding(path, x, y))
    return
  }

  (earlier, from, to) = (path[..path.size - 1], path[path.size - 2], path[path.size - 1])
  area_is_total_winding(earlier, width, height)
  (top, bottom, sign) = (min(from.y, to.y), max(from.y, to.y), if to.y < from.y { 1 } else { -1 })
  tally_of_box(
    width,
    height,
    from.x,
    top,
    width,
    bottom,
    sign,
    (x, y) => winding.line_winding(from, to, x, y),
  )

  tally_adds(
    width,
    height,
    (x, y) => winding.winding(earlier, x, y),
    (x, y) => winding.line_winding(from, to, x, y),
    (x, y) => winding.winding(path, x, y),
  )
}

spec fn ring_area(ring: [Side], chains: [Chain], ids: Grid<RegionId>) -> Int {
  tally(ids.width, ids.height, (x, y) => ring_winding(ring, chains, x, y))
}

proof fn has_area_of_its_ring(
  points: [Point],
  ring: [Side],
  chains: [Chain],
  ids: Grid<RegionId>,
  sign: Int,
) {
  require follows(points, ring, chains),
    are_borders_of(chains, ids),
    encloses_regions(ring, chains, ids, sign)

  spec area = ring_area(ring, chains, ids)
  claim signed_area(closed(points)).abs() == if sign >= 0 { area } else { -area }

  stays_within(points, ring, chains, ids)
  area_is_total_winding(closed(points), ids.width, ids.height)
  prove every x in 0..ids.width {
    every y in 0..ids.height {
      winding.winding(closed(points), x, y) == ring_winding(ring, chains, x, y)
    }
  } by {
    winds_as_its_ring(points, ring, chains, ids, x, y)
  }

  tally_same(
    ids.width,
    ids.height,
    (x, y) => winding.winding(closed(points), x, y),
    (x, y) => ring_winding(ring, chains, x, y),
  )
  tallies.tally_keeps_sign(ids.width, ids.height, sign, (x, y) => ring_winding(ring, chains, x, y))
}

proof fn holes_have_area_of_rings(
  contours: [Contour],
  holes: [rings.Hole],
  chains: [Chain],
  ids: Grid<RegionId>,
) {
  require are_borders_of(chains, ids),
    holes.all(hole => encloses_regions(hole.ring, chains, ids, -1))
  require contours.size == holes.size,
    every at, each in contours { follows(each, holes[at].ring, chains) }
  claim contours.sum(each => signed_area(closed(each)).abs())
    == -tally(ids.width, ids.height, (x, y) => holes_winding(holes, chains, x, y))

  if holes.size == 0 {
    tally_of_box(ids.width, ids.height, 0, 0, 0, 0, 0, (x, y) => holes_winding(holes, chains, x, y))
    return
  }

  last = holes.size - 1
  (earlier, ring) = (holes[..last], holes[last].ring)
  holes_have_area_of_rings(contours[..last], earlier, chains, ids)
  has_area_of_its_ring(contours[last], ring, chains, ids, -1)
  tally_adds(
    ids.width,
    ids.height,
    (x, y) => holes_winding(earlier, chains, x, y),
    (x, y) => ring_winding(ring, chains, x, y),
    (x, y) => holes_winding(holes, chains, x, y),
  )
}

pub proof fn area_is_cell_count<L>(
  polygon: Polygon<L>,
  regions: [Region<L>],
  id: Int,
  chains: [Chain],
  ids: Grid<RegionId>,
) {
  require are_borders_of(chains, ids), use_each_side_once(regions, chains), 0 <= id < regions.size
  require is_drawn_from(polygon, regions[id], chains),
    has_rings_the_right_way(regions[id], chains, ids)
  claim exact_area(polygon) == ids.cells.count(cell => cell == id)

  region = regions[id]
  has_area_of_its_ring(polygon.outer, region.outer, chains, ids, 1)
  holes_have_area_of_rings(polygon.holes, region.holes, chains, ids)
  prove every x in 0..ids.width {
    every y in 0..ids.height {
      ring_winding(region.outer, chains, x, y) + holes_winding(region.holes, chains, x, y)
        == Int(id_at(ids, x, y) == id)
    }
  } by {
    winding.rings_enclose_region(regions, id, chains, ids, x, y)
  }

  tally_adds(
    ids.width,
    ids.height,
    (x, y) => ring_winding(region.outer, chains, x, y),
    (x, y) => holes_winding(region.holes, chains, x, y),
    (x, y) => Int(id_at(ids, x, y) == id),
  )
  tallies.tally_counts(ids.cells, ids.width, ids.height, id, (x, y) => Int(id_at(ids, x, y) == id))
}
