// A picture of a ring that's cut into colored wedges. Painting and taps both go by one list of
// edges, and the edges can't be moved without repainting, so the two can't disagree.

import ./layout { covers }
import ./ring { Color, Ring }

// Wedge w has the color `colors[w]`, and owns the ranks from `edges[w]` up to `edges[w + 1]`.
pub type Canvas {
  pub readonly ring: Ring,
  pub readonly colors: List<Color>,
  pub readonly edges: List<Int>,
  pub readonly picture: List<u32>,
}
  claim @edges.size == @colors.size + 1 and covers(@edges, @ring.pixel_count())
  claim every wedge, color in @colors {
    every rank in @edges[wedge]..@edges[wedge + 1] { @ring.color_in(@picture, rank) == color }
  }

// The last wedge starts with the whole ring.
pub fn Canvas.new(take ring: Ring, take colors: List<Color>) -> Canvas {
  require colors.size > 0

  var picture = List.filled(ring.diameter * ring.diameter, u32(0))
  ring.fill(0, ring.pixel_count(), colors[colors.size - 1], edit picture)

  var edges = List.filled(colors.size, 0)
  edges.push(ring.pixel_count())
  Canvas { ring, colors, edges, picture }
}

// Repaints each pixel that changes owner, once, and returns how many there were.
pub fn Canvas.move_edges(edit self, edges: [Int]) -> Int {
  proved require edges.size == @edges.size, covers(edges, @ring.pixel_count())
  claim @edges == edges

  var repainted = 0
  for wedge, color in @colors {
    invariant every done in 0..wedge {
      every rank in edges[done]..edges[done + 1] { @ring.color_in(@picture, rank) == @colors[done] }
    }

    invariant every rank in edges[wedge]..@ring.pixel_count() {
      @ring.color_in(@picture, rank) == @ring.color_in(old @picture, rank)
    }

    [behind, ahead] = gains(wedge, @edges, edges)
    @ring.fill(behind.start, behind.end, color, edit @picture)
    @ring.fill(ahead.start, ahead.end, color, edit @picture)
    repainted += (behind.end - behind.start) + (ahead.end - ahead.start)
  }

  @edges.copy_from(edges)
  repainted
}

// Returns the wedge that owns the pixel in column x and row y, or none if it's off the ring.
pub fn Canvas.wedge_at(self, x: Int, y: Int) -> Int? {
  claim if result is some(wedge) {
    (@picture[y * @ring.diameter + x] & 0xff_ffff) == @colors[wedge]
  }

  rank = try @ring.rank_at(x, y)
  @edges.partition_point(edge => edge <= rank) - 1
}

// Calls `put(x, y, pixel)` for each pixel that had another owner, or none, under the earlier edges.
pub fn Canvas.each_change_since<E>(self, earlier: [Int], put: fn(Int, Int, u32) fails E) fails E {
  require earlier.size == @edges.size

  for wedge in 0..@colors.size {
    for run in gains(wedge, earlier, @edges) {
      for rank in run.start..run.end {
        offset = @ring.offset(rank)
        put(offset % @ring.diameter, offset / @ring.diameter, @picture[offset])
      }
    }
  }
}

// The ranks from `start` up to `end`.
type Run { start: Int, end: Int }

// The ranks that a wedge owns after a move but didn't before it. There's a run on each side of
// where it was, and either may be empty.
fn gains(wedge: Int, before: [Int], after: [Int]) -> [Run; 2] {
  (start, end) = (after[wedge], after[wedge + 1])
  [
    Run { start, end: before[wedge].clamp(start, end) },
    Run { start: before[wedge + 1].clamp(start, end), end },
  ]
}
