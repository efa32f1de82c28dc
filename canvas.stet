// A picture of a ring that's cut into colored wedges. Painting and taps both go by one list of
// edges, and the edges can't be moved without repainting, so the two can't disagree.

import ./ring { Color, Ring }

// Wedge w has the color `colors[w]`, and owns the ranks from `edges[w]` up to `edges[w + 1]`.
pub type Canvas {
  pub readonly ring: Ring,
  pub readonly colors: List<Color>,
  pub readonly edges: List<Int>,
  pub readonly picture: List<u32>,
}

// The last wedge starts with the whole ring.
pub fn Canvas.new(take ring: Ring, take colors: List<Color>) -> Canvas {
  require colors.size > 0

  var picture = List.filled(ring.diameter * ring.diameter, u32(0))
  ring.fill(0, ring.pixel_count(), colors[colors.size - 1], edit picture)

  var edges = List.filled(colors.size, 0)
  edges.push(ring.pixel_count())
  Canvas { ring, colors, edges, picture }
}

// Repaints each pixel that changes owner, once, and returns how many there were.
pub fn Canvas.move_edges(edit self, edges: [Int]) -> Int {
  var repainted = 0
  each_gain(@edges, edges, (wedge, start, end) => {
    @ring.fill(start, end, @colors[wedge], edit @picture)
    repainted += end - start
  })

  @edges.copy_from(edges)
  repainted
}

// Returns the wedge that owns the pixel in column x and row y, or none if it's off the ring.
pub fn Canvas.wedge_at(self, x: Int, y: Int) -> Int? {
  rank = try @ring.rank_at(x, y)
  @edges.partition_point(edge => edge <= rank) - 1
}

// Calls `put(x, y, pixel)` for each pixel that had another owner, or none, under the earlier edges.
pub fn Canvas.each_change_since<E>(self, earlier: [Int], put: fn(Int, Int, u32) fails E) fails E {
  each_gain(earlier, @edges, (_, start, end) => {
    for rank in start..end {
      offset = @ring.offset(rank)
      put(offset % @ring.diameter, offset / @ring.diameter, @picture[offset])
    }
  })
}

// Calls `visit(wedge, start, end)` for each run of ranks that a wedge owns after a move but didn't
// before it. A wedge has at most two, one on each side of where it was.
fn each_gain<E>(before: [Int], after: [Int], visit: fn(Int, Int, Int) fails E) fails E {
  require before.size == after.size

  for wedge in 0..after.size - 1 {
    (start, end) = (after[wedge], after[wedge + 1])
    if start < before[wedge] { visit(wedge, start, min(end, before[wedge])) }
    if end > before[wedge + 1] { visit(wedge, max(start, before[wedge + 1]), end) }
  }
}
