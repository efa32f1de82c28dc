// A picture of a ring that's cut into colored wedges. Painting and taps both go by one list of
// edges, and the edges can't be moved without repainting, so the two can't disagree.

import ./layout { changes_owner, count_changes, covers, owner_of }
import ./ring { Color, Ring }

part proofs/canvas

// Wedge w has the color `colors[w]`, and owns the ranks from `edges[w]` up to `edges[w + 1]`.
pub type Canvas {
  pub readonly ring: Ring,
  pub readonly colors: List<Color>,
  pub readonly edges: List<Int>,
  pub readonly picture: List<u32>,
}
  claim @edges.size == @colors.size + 1 and covers(@edges, @ring.pixel_count())
  claim @picture.size == @ring.diameter * @ring.diameter

  // Each of the ring's pixels has its owner's color, and the rest of the picture is clear.
  claim every offset, pixel in @picture {
    pixel
      == if @ring.rank_of(offset) is some(rank) {
        @ring.tinted(rank, @colors[owner_of(@edges, rank)])
      } else {
        0
      }
  }

// The wedge that's painted in column x and row y, or none if that's off the ring.
pub spec fn Canvas.painter(self, x: Int, y: Int) -> Int? {
  if not (0 <= x < @ring.diameter and 0 <= y < @ring.diameter) { return none }
  owner_of(@edges, try @ring.rank_of(y * @ring.diameter + x))
}

// The last wedge starts with the whole ring.
pub fn Canvas.new(take ring: Ring, take colors: List<Color>) -> Canvas {
  require colors.size > 0

  var picture = List.filled(ring.diameter * ring.diameter, u32(0))
  ring.fill(0, ring.pixel_count(), colors[colors.size - 1], edit picture)

  var edges = List.filled(colors.size, 0)
  edges.push(ring.pixel_count())
  Canvas { ring, colors, edges, picture }
}

// Repaints each pixel that changes owner, once, and returns how many there were.
pub fn Canvas.move_edges(edit self, edges: [Int]) -> Int {
  proved require edges.size == @edges.size, covers(edges, @ring.pixel_count())
  claim @edges == edges and identical(@ring, old @ring) and @colors == old @colors
  claim result == count_changes(old @edges, edges, @ring.pixel_count())

  // The picture's contents wouldn't show a pixel that's painted again in the same color.
  claim before Ring.fill(_, start, end, _, _) {
    every rank in start..end { changes_owner(old @edges, edges, rank) }
  }

  var repainted = 0
  for wedge, color in @colors {
    invariant repainted == count_changes(@edges, edges, edges[wedge])
    invariant every offset, pixel in @picture {
      pixel
        == if @ring.rank_of(offset) is some(rank) and rank < edges[wedge] {
          @ring.tinted(rank, @colors[owner_of(edges, rank)])
        } else {
          (old @picture)[offset]
        }
    }

    [behind, ahead] = gains(wedge, @edges, edges)
    proof gains_are_the_changes(wedge, @edges, edges, @ring.pixel_count())
    @ring.fill(behind.start, behind.end, color, edit @picture)
    @ring.fill(ahead.start, ahead.end, color, edit @picture)
    repainted += (behind.end - behind.start) + (ahead.end - ahead.start)
  }

  @edges.copy_from(edges)
  repainted
}

// Returns the wedge that owns the pixel in column x and row y, or none if it's off the ring.
pub fn Canvas.wedge_at(self, x: Int, y: Int) -> Int? {
  claim result == @painter(x, y) and (result is not none) == @ring.has_pixel(x, y)
  claim if result is some(wedge) {
    (@picture[y * @ring.diameter + x] & 0xff_ffff) == @colors[wedge]
  }

  rank = try @ring.rank_at(x, y)
  @edges.partition_point(edge => edge <= rank) - 1
}

// Calls `put(x, y, pixel)` for each pixel that had another owner, or none, under the earlier edges.
pub fn Canvas.each_change_since<E>(self, earlier: [Int], put: fn(Int, Int, u32) fails E) fails E {
  proved require earlier.size == @edges.size

  for wedge in 0..@colors.size {
    for run in gains(wedge, earlier, @edges) {
      for rank in run.start..run.end {
        (x, y, pixel) = @pixel_of(rank)
        put(x, y, pixel)
      }
    }
  }
}

// Returns a rank's column and row, and what's painted there.
fn Canvas.pixel_of(self, rank: Int) -> (Int, Int, u32) {
  proved require 0 <= rank < @ring.pixel_count()

  offset = @ring.offset(rank)
  (offset % @ring.diameter, offset / @ring.diameter, @picture[offset])
}

// The ranks from `start` up to `end`.
type Run { start: Int, end: Int }

// The ranks that a wedge owns after a move but didn't before it. There's a run on each side of
// where it was, and either may be empty.
fn gains(wedge: Int, before: [Int], after: [Int]) -> [Run; 2] {
  proved require 0 <= wedge < after.size - 1,
    before.size == after.size,
    after[wedge] <= after[wedge + 1]

  (start, end) = (after[wedge], after[wedge + 1])
  [
    Run { start, end: before[wedge].clamp(start, end) },
    Run { start: before[wedge + 1].clamp(start, end), end },
  ]
}
