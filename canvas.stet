// A picture of a ring that's cut into colored wedges. Painting and taps both go by one list of
// edges, and the edges can't be moved without repainting, so the two can't disagree.
// This file does the painting, and taps.stet answers the taps.

import ./bounds { max_list_size }
import ./geometry { is_within }
import ./layout { Run, changes_owner, count_changes, covers, owner_of, width }
import ./ring { Color, Ring }

part taps, proofs/canvas

// Wedge w has the color `colors[w]`, and owns the ranks from `edges[w]` up to `edges[w + 1]`. The
// last is the empty wedge, which has the part of the ring that no slice does.
pub type Canvas {
  pub readonly ring: Ring,
  pub readonly colors: List<Color>,
  pub readonly empty_wedge: Int,
  pub readonly edges: List<Int>,
  pub readonly highlight: Int? = none,
  pub readonly picture: List<u32>,
  pub readonly reach: Reach,

  // A tap can have 31,417 pixels within reach, and searching for each one's rank would take several
  // frames. With no reach, this is empty.
  rank_table: List<u32>,
}
  claim @edges.size == @colors.size + 1 and covers(@edges, @ring.pixel_count())
  claim @empty_wedge == @colors.size - 1
  claim @picture.size == @ring.diameter * @ring.diameter
  claim @reach == 0 or @ring.has_rank_table(@rank_table)

  // Each of the ring's pixels has its owner's color and fading, and the rest of the picture is
  // clear.
  claim every offset, pixel in @picture {
    pixel
      == if @ring.rank_of(offset) is some(rank) {
        wedge = owner_of(@edges, rank)
        @ring.tinted(rank, @colors[wedge], is_faded(wedge, @highlight, @empty_wedge))
      } else {
        0
      }
  }

// While one wedge is highlighted the others fade, except for the empty one.
pub fn is_faded(wedge: Int, highlight: Int?, empty_wedge: Int) -> Bool {
  highlight is some(bright) and wedge != bright and wedge != empty_wedge
}

// The empty wedge starts with the whole ring.
pub fn Canvas.new(take ring: Ring, take colors: List<Color>, reach: Reach = 0) -> Canvas {
  require colors.size > 0

  empty_wedge = colors.size - 1
  var picture = List.filled(ring.diameter * ring.diameter, u32(0))
  ring.fill(0, ring.pixel_count(), colors[empty_wedge], is_faded: false, edit picture)

  var edges = List.filled(colors.size, 0)
  edges.push(ring.pixel_count())
  rank_table: List<u32> = if reach > 0 { ring.rank_table() } else { [] }
  Canvas { ring, colors, empty_wedge, edges, picture, reach, rank_table }
}

// Repaints each pixel whose owner or fading changes, once, and returns how many there were.
pub fn Canvas.repaint(edit self, edges: [Int], highlight: Int?) -> Int {
  proved require edges.size == @edges.size, covers(edges, @ring.rank_count())
  claim @edges == edges and @highlight == highlight
  claim identical(@ring, old @ring) and @colors == old @colors and @reach == old @reach
  claim if highlight == old @highlight {
    result == count_changes(old @edges, edges, @ring.pixel_count())
  }

  // The picture's contents wouldn't show a pixel that's painted again in the same color.
  claim before Ring.fill(_, start, end, _, _, _) {
    every rank in start..end {
      (owner, empty_wedge) = (owner_of(edges, rank), old @empty_wedge)
      changes_owner(old @edges, edges, rank)
        or is_faded(owner, old @highlight, empty_wedge) != is_faded(owner, highlight, empty_wedge)
    }
  }

  var repainted = 0
  for wedge, color in @colors {
    invariant 0 <= repainted <= edges[wedge]
    invariant highlight != @highlight or repainted == count_changes(@edges, edges, edges[wedge])
    invariant every offset, pixel in @picture {
      pixel
        == if @ring.rank_of(offset) is some(rank) and rank < edges[wedge] {
          owner = owner_of(edges, rank)
          @ring.tinted(rank, @colors[owner], is_faded(owner, highlight, @empty_wedge))
        } else {
          (old @picture)[offset]
        }
    }

    fades = is_faded(wedge, highlight, @empty_wedge)

    // The first test is only for speed. No frame of an animation changes the highlight.
    is_all_stale = highlight != @highlight and fades != is_faded(wedge, @highlight, @empty_wedge)
    [behind, ahead] = stale_runs(wedge, @edges, edges, is_all_stale)
    proof gains_are_the_changes(wedge, @edges, edges, @ring.pixel_count())
    @ring.fill(behind.start, behind.end, color, fades, edit @picture)
    @ring.fill(ahead.start, ahead.end, color, fades, edit @picture)
    repainted += (behind.end - behind.start) + (ahead.end - ahead.start)
  }

  @edges.copy_from(edges)
  @highlight = highlight
  repainted
}

// The ranks of a wedge that need painting after a move. Unless they all do, it's those that the
// wedge gained. There's a run on each side of where it was, and either may be empty.
fn stale_runs(wedge: Int, before: [Int], after: [Int], is_all_stale: Bool) -> [Run; 2] {
  proved require 0 <= wedge < after.size - 1,
    before.size == after.size,
    after[wedge] <= after[wedge + 1]

  (start, end) = (after[wedge], after[wedge + 1])
  if is_all_stale { return [Run { start, end }, Run { start: end, end }] }
  [
    Run { start, end: before[wedge].clamp(start, end) },
    Run { start: before[wedge + 1].clamp(start, end), end },
  ]
}

pub fn Canvas.set_highlight(edit self, highlight: Int?) {
  claim @highlight == highlight and @edges == old @edges
  claim identical(@ring, old @ring) and @colors == old @colors and @reach == old @reach

  if highlight != @highlight { _ = @repaint(@edges, highlight) }
}

// Returns the column and row of a pixel near a wedge's middle, or none if the wedge has no pixels.
pub fn Canvas.anchor(self, wedge: Int) -> (Int, Int)? {
  proved require 0 <= wedge < @colors.size
  claim (result is none) == (@edges[wedge] == @edges[wedge + 1])
  claim if result is some((x, y)) { @wedge_at(x, y) == wedge }

  (start, end) = (@edges[wedge], @edges[wedge + 1])
  if start == end { return none }
  @ring.column_and_row(@ring.anchor_rank(start, end))
}
