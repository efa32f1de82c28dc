part of ring

// The sort puts the top right quarter in clockwise order, with no ties. Turning it keeps that order
// and each pixel's distance, and the four turns reach every pixel but the very center.

spec fn Direction.spot(self) -> Spot { Spot { right: @right, up: @up } }

spec fn is_top_right(spot: Spot) -> Bool { spot.right >= 0 and spot.up > 0 }

spec fn is_in_quarter(direction: Direction, diameter: Int, hole: Int) -> Bool {
  spot = direction.spot()
  is_top_right(spot) and spot.is_pixel(diameter) and is_on_ring(spot, diameter, hole)
}

spec fn has_whole_quarter(quarter: [Direction], diameter: Int, hole: Int) -> Bool {
  every wanted: Direction {
    if is_in_quarter(wanted, diameter, hole) { quarter.has(wanted) }
  }
}

// A spot after 0 to 3 quarter turns clockwise.
spec fn turned(spot: Spot, turns: Int) -> Spot {
  match turns {
    0 => spot
    1 => Spot { right: spot.up, up: -spot.right }
    2 => Spot { right: -spot.right, up: -spot.up }
    else => Spot { right: -spot.up, up: spot.right }
  }
}

// Whether a packed pixel is the one at this spot, and is visible.
spec fn stands_for(pixel: RingPixel, spot: Spot, diameter: Diameter) -> Bool {
  opaque
  (pixel & offset_mask) < diameter * diameter
    and (pixel >> 24) > 0
    and spot_of(pixel, diameter) == spot
}

// Whether each quarter of `ranked` begins with the first `done` pixels of `quarter`, turned.
spec fn has_turns_of(
  ranked: [RingPixel],
  quarter: [Direction],
  done: Int,
  diameter: Diameter,
) -> Bool {
  size = quarter.size
  ranked.size == 4 * size and done <= size and every i in 0..done {
    stands_for(ranked[i], turned(quarter[i].spot(), 0), diameter)
      and stands_for(ranked[size + i], turned(quarter[i].spot(), 1), diameter)
      and stands_for(ranked[2 * size + i], turned(quarter[i].spot(), 2), diameter)
      and stands_for(ranked[3 * size + i], turned(quarter[i].spot(), 3), diameter)
  }
}

// Whether the first quarter of the list is the top right one, and the others are it, turned.
spec fn are_one_quarter_turned(ranked: [RingPixel], diameter: Diameter) -> Bool {
  opaque
  size = ranked.size / 4
  ranked.size == 4 * size and every i in 0..size {
    first = spot_of(ranked[i], diameter)
    is_top_right(first)
      and spot_of(ranked[size + i], diameter) == turned(first, 1)
      and spot_of(ranked[2 * size + i], diameter) == turned(first, 2)
      and spot_of(ranked[3 * size + i], diameter) == turned(first, 3)
  }
}

proof fn order_has_no_ties(a: Direction, b: Direction) {
  require is_top_right(a.spot()), is_top_right(b.spot())
  claim comes_before(a, b) == is_earlier(a.spot(), b.spot())
  claim a == b or comes_before(a, b) != comes_before(b, a)
}

proof fn turns_are_clockwise(a: Spot, a_turns: Int, b: Spot, b_turns: Int) {
  require is_top_right(a), is_top_right(b), 0 <= a_turns <= b_turns < 4
  require a_turns < b_turns or is_earlier(a, b)
  claim is_earlier(turned(a, a_turns), turned(b, b_turns))
}

// A rank is `turns_at(rank, size) * size + place_in_quarter(rank, size)`. They're written as cases,
// which keeps products of variables out of the proofs.
spec fn turns_at(rank: Int, size: Int) -> Int {
  if rank < size { 0 } else if rank < 2 * size { 1 } else if rank < 3 * size { 2 } else { 3 }
}

spec fn place_in_quarter(rank: Int, size: Int) -> Int {
  if rank < size {
    rank
  } else if rank < 2 * size {
    rank - size
  } else if rank < 3 * size {
    rank - 2 * size
  } else {
    rank - 3 * size
  }
}

proof fn comes_from_quarter(
  ranked: [RingPixel],
  quarter: [Direction],
  diameter: Diameter,
  rank: Int,
) {
  require has_turns_of(ranked, quarter, quarter.size, diameter), 0 <= rank < ranked.size

  spec first = quarter[place_in_quarter(rank, quarter.size)]
  claim stands_for(ranked[rank], turned(first.spot(), turns_at(rank, quarter.size)), diameter)
}

proof fn turning_stays_on_ring(
  ranked: [RingPixel],
  quarter: [Direction],
  diameter: Diameter,
  hole: Int,
) {
  require has_turns_of(ranked, quarter, quarter.size, diameter)
  require every direction in quarter { is_in_quarter(direction, diameter, hole) }
  claim are_on_ring(ranked, diameter, hole)

  prove every rank, pixel in ranked {
    (pixel & offset_mask) < diameter * diameter
      and (pixel >> 24) > 0
      and is_on_ring(spot_of(pixel, diameter), diameter, hole)
  } by {
    comes_from_quarter(ranked, quarter, diameter, rank)
  }
}

proof fn turning_keeps_order(
  ranked: [RingPixel],
  quarter: [Direction],
  diameter: Diameter,
  hole: Int,
) {
  require has_turns_of(ranked, quarter, quarter.size, diameter)
  require every direction in quarter { is_in_quarter(direction, diameter, hole) }
  require every j in 0..quarter.size {
    every i in 0..j { is_earlier(quarter[i].spot(), quarter[j].spot()) }
  }

  claim are_clockwise(ranked, diameter)

  spec size = quarter.size
  prove every j in 0..ranked.size {
    every i in 0..j {
      is_earlier(spot_of(ranked[i], diameter), spot_of(ranked[j], diameter))
    }
  } by {
    comes_from_quarter(ranked, quarter, diameter, i)
    turns_are_clockwise(
      quarter[place_in_quarter(i, size)].spot(),
      turns_at(i, size),
      quarter[place_in_quarter(j, size)].spot(),
      turns_at(j, size),
    )
  }
}

proof fn clockwise_pixels_differ(ranked: [RingPixel], diameter: Diameter) {
  require are_clockwise(ranked, diameter)
  claim are_distinct(ranked)
}

proof fn squares_keep_order(a: Int, b: Int) {
  claim if a >= 0 and b >= 0 { (a < b) == (a * a < b * b) and (b < a) == (b * b < a * a) }
}

proof fn turning_makes_quarters(
  ranked: [RingPixel],
  quarter: [Direction],
  diameter: Diameter,
  hole: Int,
) {
  require has_turns_of(ranked, quarter, quarter.size, diameter)
  require every direction in quarter { is_in_quarter(direction, diameter, hole) }
  claim are_one_quarter_turned(ranked, diameter)
}

proof fn turning_misses_nothing(
  ranked: [RingPixel],
  quarter: [Direction],
  diameter: Diameter,
  hole: Int,
) {
  require has_turns_of(ranked, quarter, quarter.size, diameter),
    has_whole_quarter(quarter, diameter, hole)
  claim miss_nothing(ranked, diameter, hole)

  prove every offset in 0..diameter * diameter {
    if is_on_ring(spot_at(offset, diameter), diameter, hole) {
      any pixel in ranked { (pixel & offset_mask) == offset }
    }
  } by {
    turning_reaches(ranked, quarter, diameter, hole, offset)
  }
}

// How many turns take the top right quarter to this spot's.
spec fn turns_to(spot: Spot) -> Int {
  if is_top_right(spot) {
    0
  } else if is_top_right(turned(spot, 3)) {
    1
  } else if is_top_right(turned(spot, 2)) {
    2
  } else {
    3
  }
}

// Any pixel of the ring can be turned back to one in the quarter, whose turn is then listed.
proof fn turning_reaches(
  ranked: [RingPixel],
  quarter: [Direction],
  diameter: Diameter,
  hole: Int,
  offset: Int,
) {
  require has_turns_of(ranked, quarter, quarter.size, diameter),
    has_whole_quarter(quarter, diameter, hole)
  require 0 <= offset < diameter * diameter, is_on_ring(spot_at(offset, diameter), diameter, hole)
  claim any pixel in ranked { (pixel & offset_mask) == offset }

  spec spot = spot_at(offset, diameter)
  spec turns = turns_to(spot)
  spec back = turned(spot, (4 - turns) % 4)
  prove spot.right != 0 or spot.up != 0  // The center is in the hole.

  // Any other pixel is one of the top right quarter's, turned.
  prove is_top_right(back) and back.is_pixel(diameter) and turned(back, turns) == spot
  spec first = Direction { right: i16(back.right), up: i16(back.up) }
  if quarter.find(first) is some(i) {
    spec rank = match turns {
      0 => i
      1 => quarter.size + i
      2 => 2 * quarter.size + i
      else => 3 * quarter.size + i
    }

    prove stands_for(ranked[rank], spot, diameter)
  }
}

// The middle pixel of the top row is on every ring.
proof fn ring_has_a_top(ranked: [RingPixel], diameter: Diameter, hole: Int) {
  require 0 < hole < diameter, miss_nothing(ranked, diameter, hole)
  claim ranked.size > 0

  index_splits(0, diameter / 2, diameter)
  prove is_on_ring(spot_at(diameter / 2, diameter), diameter, hole)
}

// Neither side of a right triangle is longer than its hypotenuse, however it's scaled.
proof fn side_is_no_longer(side: Int, other: Int, length: Int, distance: Int) {
  require length > 0, distance >= 0
  require (side * side + other * other) * fine * fine < (length + 1) * (length + 1)
  claim (distance * fine * fine * side / length).abs() <= distance * fine

  squares_keep_order(side.abs() * fine, length + 1)
}
