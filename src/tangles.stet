// Mends the tangles that come of rounding each vertex by itself. Where an edge is no longer than a
// few floats, its ends can pass each other, so that the edges around them cross. Such vertices are
// given one point between them. Like grid.stet, this only proposes.
import ./grid { Grid, GridPoint, Reach, Scale }
import ./inward { edge_moved_inward }
import ./polygon { Point, edges_meet, index_before }

// Vertices in a row that share a point. They may wrap around from the last to the first.
data Run { first: Int, count: Int, place: GridPoint }

// A tangle is looked for among this many edges on each side. One between edges that are further
// apart is a neck, which joining vertices wouldn't mend.
const nearby_edges = 4

// `places` has a point for each vertex, and so does the result. Each reach is tried on the tangles
// that those before it have left.
pub fn untangle(
  grid: Grid,
  scale: Scale,
  places: [GridPoint],
  reaches: [Reach],
) -> List<GridPoint> {
  var runs = List.filled_by(places.size, at => Run { first: at, count: 1, place: places[at] })
  for reach in reaches { join_tangles(edit runs, grid, scale, reach) }

  var joined = copy places
  for run in runs {
    for step in 0..run.count { joined[(run.first + step) % places.size] = run.place }
  }

  joined
}

fn join_tangles(edit runs: List<Run>, grid: Grid, scale: Scale, reach: Reach) {
  // A join can make or mend a tangle beside it, so this goes around until a whole lap has none.
  var at = 0, since_join = 0
  while since_join < runs.size and runs.size > 3 {
    next = (at + 1) % runs.size
    (first, count) = (runs[at].first, runs[at].count + runs[next].count)
    common: GridPoint? = if runs[at].place == runs[next].place {
      runs[at].place
    } else if is_tangled(grid, runs, at) {
      grid.round_together(scale, first, count, reach)
    } else {
      none
    }

    if common is some(place) {
      runs[at] = Run { first, count, place }
      _ = runs.remove(next)
      at = min(at, runs.size - 1)
      since_join = 0
    } else {
      at = next
      since_join += 1
    }
  }
}

// Whether the edge from this run to the next didn't move inward, or is in a loop.
fn is_tangled(grid: Grid, runs: [Run], at: Int) -> Bool {
  vertices = grid.outline.vertices
  (from, to) = packed_edge(grid, runs, at)
  end = runs[(at + 1) % runs.size].first
  if not edge_moved_inward(vertices[index_before(end, vertices.size)], vertices[end], from, to) {
    return true
  }

  for back in 1..=nearby_edges {
    // In a small polygon, these stop short of sharing a corner on its far side.
    for ahead in 1..=min(nearby_edges, runs.size - 2 - back) {
      (a, b) = packed_edge(grid, runs, at - back)
      (c, d) = packed_edge(grid, runs, at + ahead)
      if edges_meet(a, b, c, d) { return true }
    }
  }

  false
}

fn packed_edge(grid: Grid, runs: [Run], at: Int) -> (Point, Point) {
  (from, to) = (runs[at.floor_mod(runs.size)], runs[(at + 1).floor_mod(runs.size)])
  (grid.point(from.place), grid.point(to.place))
}
