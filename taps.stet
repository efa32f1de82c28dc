// Finds the wedge that's painted at a pixel, or the one that a near miss means. A "slice wedge" is
// any wedge but the empty one.

part of canvas

// How many pixels a tap may miss a slice by.
pub type Reach = Int where 0 <= it <= 100

// The wedge that's painted in column x and row y, or none if that's off the ring.
pub spec fn Canvas.wedge_at(self, x: Int, y: Int) -> Int? {
  if not (0 <= x < @ring.diameter and 0 <= y < @ring.diameter) { return none }
  owner_of(@edges, try @ring.rank_of(y * @ring.diameter + x))
}

// The same, but none on the empty wedge too.
pub spec fn Canvas.slice_wedge_at(self, x: Int, y: Int) -> Int? {
  opaque

  claim if result is some(wedge) { 0 <= wedge < @empty_wedge }

  if @wedge_at(x, y) is some(wedge) and wedge < @empty_wedge { wedge } else { none }
}

// Returns the wedge that a tap means, which is never the empty wedge. A tap right on a wedge means
// that one, however small its neighbors are.
pub fn Canvas.slice_wedge_at_or_near(self, x: Int, y: Int) -> Int? {
  claim if @slice_wedge_at(x, y) is some(wedge) {
    result == wedge
  } else {
    @is_smallest_near(result, x, y)
  }

  if @wedge_by_search(x, y) is some(wedge) and wedge < @empty_wedge { return wedge }
  if @reach == 0 { none } else { @smallest_within_reach(x, y) }
}

// Works out `wedge_at` by searching the ring, which needs no table.
pub fn Canvas.wedge_by_search(self, x: Int, y: Int) -> Int? {
  claim result == @wedge_at(x, y) and (result is not none) == @ring.has_pixel(x, y)
  claim if result is some(wedge) {
    (@picture[y * @ring.diameter + x] & 0xff_ffff) == @colors[wedge]
  }

  @wedge_of_rank(try @ring.rank_at(x, y))
}

// Works out `slice_wedge_at` from the table of ranks, which only a canvas with a reach has.
fn Canvas.slice_wedge_by_table(self, x: Int, y: Int) -> Int? {
  proved require @reach > 0, 0 <= x < @ring.diameter, 0 <= y < @ring.diameter
  claim result == @slice_wedge_at(x, y)

  rank = @rank_table[y * @ring.diameter + x]
  if rank < @edges[@empty_wedge] { @wedge_of_rank(rank) } else { none }
}

fn Canvas.wedge_of_rank(self, rank: Int) -> Int { @edges.partition_point(edge => edge <= rank) - 1 }

// Whether `found` is the smallest wedge within reach, or is none because there's no such wedge.
pub spec fn Canvas.is_smallest_near(self, found: Int?, x: Int, y: Int) -> Bool {
  if found is some(wedge) and not @reaches(wedge, x, y) { return false }
  every column: Int {
    every row: Int {
      if is_within(@reach, column - x, row - y) { @wins_at(found, column, row) }
    }
  }
}

// Whether a wedge has a pixel within reach of column x and row y.
pub spec fn Canvas.reaches(self, wedge: Int, x: Int, y: Int) -> Bool {
  any column: Int {
    any row: Int {
      is_within(@reach, column - x, row - y) and @slice_wedge_at(column, row) == wedge
    }
  }
}

// Whether any wedge at this pixel is `found` itself, a larger one, or a later one of the same size.
pub spec fn Canvas.wins_at(self, found: Int?, x: Int, y: Int) -> Bool {
  other = @slice_wedge_at(x, y) else return true
  found is some(wedge)
    and 0 <= wedge < @colors.size
    and (width(@edges, wedge) < width(@edges, other)
      or (width(@edges, wedge) == width(@edges, other) and wedge <= other))
}

// A wedge may be a single pixel, so this looks at every pixel that's within reach.
fn Canvas.smallest_within_reach(self, x: Int, y: Int) -> Int? {
  proved require @reach > 0
  claim @is_smallest_near(result, x, y)

  side = @ring.diameter
  if not (-@reach <= x < side + @reach and -@reach <= y < side + @reach) { return none }

  var smallest: Int? = none
  for row in max(y - @reach, 0)..min(y + @reach + 1, side) {
    // The smallest so far is within reach, and wins over each pixel that's been looked at.
    invariant if smallest is some(best) { 0 <= best < @colors.size and @reaches(best, x, y) }
    invariant every at_x: Int {
      every at_y: Int {
        if at_y < row and is_within(@reach, at_x - x, at_y - y) { @wins_at(smallest, at_x, at_y) }
      }
    }

    for column in max(x - @reach, 0)..min(x + @reach + 1, side) {
      invariant every at_x: Int {
        every at_y: Int {
          if (at_y < row or (at_y == row and at_x < column))
              and is_within(@reach, at_x - x, at_y - y) {
            @wins_at(smallest, at_x, at_y)
          }
        }
      }

      (across, down) = (column - x, row - y)
      if across * across + down * down > @reach * @reach { continue }
      wedge = @slice_wedge_by_table(column, row) else continue
      if smallest is some(best) and not @is_harder_to_hit(wedge, best) { continue }
      smallest = wedge
    }
  }

  smallest
}

// Whether wedge a has fewer pixels than b, or as many and comes first.
fn Canvas.is_harder_to_hit(self, a: Int, b: Int) -> Bool {
  proved require 0 <= a < @colors.size, 0 <= b < @colors.size

  (@edges[a + 1] - @edges[a], a) < (@edges[b + 1] - @edges[b], b)
}
