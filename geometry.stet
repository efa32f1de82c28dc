// What the claims mean by "on the ring", "clockwise" and "within reach". None of it is built, and
// the code that ranks and finds pixels shares none of it.

// Where a pixel's center is, from the picture's center, in half pixels.
pub spec data Spot { right: Int, up: Int }

// The spot of a pixel in a square picture, whose offsets count row by row from the top left.
pub spec fn spot_at(offset: Int, diameter: Int) -> Spot {
  opaque

  require diameter > 0

  Spot { right: 2 * (offset % diameter) + 1 - diameter, up: diameter - 1 - 2 * (offset / diameter) }
}

// Whether it's the center of one of the picture's pixels.
pub spec fn Spot.is_pixel(self, diameter: Int) -> Bool {
  -diameter < @right < diameter
    and -diameter < @up < diameter
    and (diameter + @right) % 2 == 1
    and (diameter + @up) % 2 == 1
}

pub spec fn Spot.distance_squared(self) -> Int { @right * @right + @up * @up }

// Whether a spot is between the rims, or less than half a pixel beyond one.
pub spec fn is_on_ring(spot: Spot, diameter: Int, hole: Int) -> Bool {
  opaque
  (hole - 1) * (hole - 1) < spot.distance_squared() < (diameter + 1) * (diameter + 1)
}

// Whether a clock's hand, starting at twelve, reaches `a` before `b`. If it reaches both at once,
// the one nearer to the center is earlier.
pub spec fn is_earlier(a: Spot, b: Spot) -> Bool {
  opaque
  if a.is_before_six() != b.is_before_six() { return a.is_before_six() }

  cross = a.up * b.right - a.right * b.up
  cross > 0 or (cross == 0 and a.distance_squared() < b.distance_squared())
}

spec fn Spot.is_before_six(self) -> Bool { @right > 0 or (@right == 0 and @up > 0) }

// Whether two pixels that are so many columns and rows apart are within reach, center to center.
pub spec fn is_within(reach: Int, across: Int, down: Int) -> Bool {
  opaque

  require reach >= 0
  claim if result { -reach <= across <= reach and -reach <= down <= reach }
  claim if across == 0 and down == 0 { result }

  across * across + down * down <= reach * reach
}
