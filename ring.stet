// Lists a ring's pixels and ranks them clockwise from twelve o'clock. Any wedge of the ring is then
// a range of ranks. It's all done in integers, so every machine draws the same ring.

// The largest ring whose offsets fit in the 24 bits that a RingPixel has for one.
pub const max_diameter = 4096

type Diameter = Int where 3 <= it <= max_diameter

// The top byte is how much of the pixel the ring covers, and the rest is its offset in the picture.
// That puts the coverage where a painted pixel has its alpha, so painting needs no arithmetic.
type RingPixel = u32

const offset_mask: u32 = 0xff_ffff

// Three bytes, such as 0xRRGGBB. They're copied as they are, so any order of channels works.
pub type Color = u32 where it <= 0xff_ffff

// The shape of a ring, in a square picture whose sides are `diameter` pixels long.
pub type Ring {
  pub readonly diameter: Diameter,
  pub readonly thickness: Int,
  ranked: List<RingPixel>,
}

pub data BadShape { diameter: Int, thickness: Int }

BadShape is Shown {
  fn text(self) -> Text {
    "a ring can't be {@diameter} pixels across and {@thickness} thick: the diameter has to be 3 to "
      + "{max_diameter}, and the thickness at least 1 and less than half of the diameter"
  }
}

// Where a pixel's center is, from the ring's center. The unit is half a pixel, which makes both
// numbers whole whether the diameter is odd or even.
type Direction { right: i16, up: i16 }

// Lists and sorts the ring's pixels. Make one Ring for all the charts of the same size.
pub fn Ring.new(diameter: Int, thickness: Int) -> Ring fails BadShape {
  claim succeeds == (thickness >= 1 and 2 * thickness < diameter <= 4096)

  size = Diameter.of(diameter) else fail BadShape { diameter, thickness }
  if thickness < 1 or thickness > (size - 1) / 2 { fail BadShape { diameter, thickness } }
  Ring { diameter: size, thickness, ranked: rank_pixels(size, size - 2 * thickness) }
}

// How many pixels the ring has to share out, counting the partly covered ones on its rims.
pub fn Ring.pixel_count(self) -> Size { @ranked.size }

// Where the pixel of this rank is in the picture, counting row by row.
internal fn Ring.offset(self, rank: Int) -> Int { @ranked[rank] & offset_mask }

// Paints the ranks from `start` up to `end`, and no other pixels.
internal fn Ring.fill(self, start: Int, end: Int, color: Color, edit picture: [u32]) {
  require 0 <= start <= end <= @pixel_count()
  claim if @has_no_repeats() {
    every rank in 0..@pixel_count() {
      @color_in(picture, rank)
        == if start <= rank < end { color } else { @color_in(old picture, rank) }
    }
  }

  for pixel in @ranked[start..end] {
    picture[pixel & offset_mask] = (pixel & ~offset_mask) | color
  }
}

// Whether each rank is a different pixel. That's tested of `Ring.new`, and not proved.
internal spec fn Ring.has_no_repeats(self) -> Bool {
  every a in 0..@pixel_count() {
    every b in 0..@pixel_count() { a == b or @offset(a) != @offset(b) }
  }
}

// The color that a picture has at the pixel of this rank, or -1 if it has no such pixel.
internal spec fn Ring.color_in(self, picture: [u32], rank: Int) -> Int {
  if 0 <= rank < @pixel_count() and @offset(rank) < picture.size {
    Int(picture[@offset(rank)] & 0xff_ffff)
  } else {
    -1
  }
}

// Returns the rank of the pixel in column x and row y, or none if it isn't one of the ring's.
internal fn Ring.rank_at(self, x: Int, y: Int) -> Size? {
  claim if result is some(rank) { rank < @pixel_count() and @offset(rank) == y * @diameter + x }

  if not (0 <= x < @diameter and 0 <= y < @diameter) { return none }

  offset = y * @diameter + x
  quarter = @ranked[..@ranked.size / 4]
  var direction = direction_to(offset, @diameter)
  for turns in 0..4 {
    if direction.right >= 0 and direction.up > 0 {
      earlier = quarter.partition_point(pixel => {
        comes_before(direction_to(pixel & offset_mask, @diameter), direction)
      })

      rank = turns * quarter.size + earlier
      found = try @ranked.get(rank)
      return if (found & offset_mask) == offset { rank } else { none }
    }

    direction = Direction { right: -direction.up, up: direction.right }
  }

  none  // Only the very center is in no quarter, and that's in the hole.
}

// Only the top right quarter is sorted. The other three are the same pixels, turned.
fn rank_pixels(diameter: Diameter, hole: Int) -> List<RingPixel> {
  var quarter = top_right_quarter(diameter, hole)
  quarter.sort_with(comes_before)

  var ranked = List.filled(4 * quarter.size, u32(0))
  for rank, first in quarter {
    alpha = u32(coverage(first, diameter, hole)) << 24
    var direction = first
    for turns in 0..4 {
      ranked[turns * quarter.size + rank] = alpha | u32(direction.offset(diameter))
      direction = Direction { right: direction.up, up: -direction.right }
    }
  }

  ranked
}

// Lists the pixels from twelve o'clock up to three, but not those at exactly three. A pixel is in
// the ring if its center is between the rims, or less than half a pixel beyond one.
fn top_right_quarter(diameter: Diameter, hole: Int) -> List<Direction> {
  var quarter = List<Direction>()
  for y in reverse 0..diameter / 2 {
    up = diameter - 1 - 2 * y

    // The row's ends are worked out, so that the hole and the corners cost nothing.
    nearest = if up < hole { (squared(hole - 1) - squared(up)).isqrt() + 1 } else { 0 }
    farthest = (squared(diameter + 1) - squared(up) - 1).isqrt()
    for x in (diameter + nearest) / 2..(diameter + farthest + 1) / 2 {
      quarter.push(Direction { right: i16(2 * x + 1 - diameter), up: i16(up) })
    }
  }

  quarter
}

// Orders two pixels of the top right quarter by angle, and outward if they have the same one.
fn comes_before(a: Direction, b: Direction) -> Bool {
  cross = Int(a.up) * b.right - Int(a.right) * b.up
  (cross > 0) | ((cross == 0) & (a.up < b.up))
}

// How much of one of the ring's pixels is covered, from 1 to 255. Each rim fades over one pixel.
// Over so short a way the squared distance is nearly linear, which saves a square root.
fn coverage(direction: Direction, diameter: Diameter, hole: Int) -> u8 {
  distance_squared = squared(direction.right) + squared(direction.up)
  if distance_squared > squared(diameter - 1) {
    u8((255 * (squared(diameter + 1) - distance_squared)).ceil_div(4 * diameter))
  } else if distance_squared < squared(hole + 1) {
    u8((255 * (distance_squared - squared(hole - 1))).ceil_div(4 * hole))
  } else {
    255
  }
}

fn direction_to(offset: Int, diameter: Diameter) -> Direction {
  Direction {
    right: i16(2 * (offset % diameter) + 1 - diameter),
    up: i16(diameter - 1 - 2 * (offset / diameter)),
  }
}

fn Direction.offset(self, diameter: Diameter) -> Int {
  (diameter - 1 - @up) / 2 * diameter + (diameter - 1 + @right) / 2
}

fn squared(n: Int) -> Int { n * n }
