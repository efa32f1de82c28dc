// Lists a ring's pixels and ranks them clockwise from twelve o'clock. Any wedge of the ring is then
// a range of ranks. It's all done in integers, so every machine draws the same ring.

import ./geometry { Spot, is_earlier, is_on_ring, spot_at }

part proofs/ring

// The largest ring whose offsets fit in the 24 bits that a RingPixel has for one.
pub const max_diameter = 4096

type Diameter = Int where 3 <= it <= max_diameter

// The top byte is how much of the pixel the ring covers, and the rest is its offset in the picture.
// That puts the coverage where a painted pixel has its alpha, so painting needs no arithmetic.
type RingPixel = u32

const offset_mask: u32 = 0xff_ffff

// Three bytes, such as 0xRRGGBB. They're copied as they are, so any order of channels works.
pub type Color = u32 where it <= 0xff_ffff

// The shape of a ring, in a square picture whose sides are `diameter` pixels long.
pub type Ring {
  pub readonly diameter: Diameter,
  pub readonly thickness: Int,
  ranked: List<RingPixel>,
}
  claim 1 <= @thickness and 2 * @thickness < @diameter
  claim 0 < @ranked.size <= @diameter * @diameter

  // It lists exactly the pixels between the rims, clockwise, and each of them once.
  claim are_on_ring(@ranked, @diameter, @diameter - 2 * @thickness)
  claim are_clockwise(@ranked, @diameter)
  claim are_distinct(@ranked)
  claim miss_nothing(@ranked, @diameter, @diameter - 2 * @thickness)

  // This lets a tap search just one quarter.
  claim are_one_quarter_turned(@ranked, @diameter)

// Whether each pixel is in the picture, is between the rims, and isn't wholly transparent.
spec fn are_on_ring(pixels: [RingPixel], diameter: Diameter, hole: Int) -> Bool {
  every pixel in pixels {
    (pixel & offset_mask) < diameter * diameter
      and (pixel >> 24) > 0
      and is_on_ring(spot_of(pixel, diameter), diameter, hole)
  }
}

spec fn are_clockwise(pixels: [RingPixel], diameter: Diameter) -> Bool {
  opaque
  every j in 0..pixels.size {
    every i in 0..j {
      is_earlier(spot_of(pixels[i], diameter), spot_of(pixels[j], diameter))
    }
  }
}

spec fn are_distinct(pixels: [RingPixel]) -> Bool {
  every j in 0..pixels.size {
    every i in 0..j { (pixels[i] & offset_mask) != (pixels[j] & offset_mask) }
  }
}

// Whether every pixel that's between the rims is one of these.
spec fn miss_nothing(pixels: [RingPixel], diameter: Diameter, hole: Int) -> Bool {
  opaque
  every offset in 0..diameter * diameter {
    if is_on_ring(spot_at(offset, diameter), diameter, hole) {
      any pixel in pixels { (pixel & offset_mask) == offset }
    }
  }
}

spec fn spot_of(pixel: RingPixel, diameter: Diameter) -> Spot {
  spot_at(pixel & offset_mask, diameter)
}

pub data BadShape { diameter: Int, thickness: Int }

BadShape is Shown {
  fn text(self) -> Text {
    "a ring can't be {@diameter} pixels across and {@thickness} thick: the diameter has to be 3 to "
      + "{max_diameter}, and the thickness at least 1 and less than half of the diameter"
  }
}

// Where a pixel's center is, from the ring's center. The unit is half a pixel, which makes both
// numbers whole whether the diameter is odd or even.
type Direction { right: i16, up: i16 }

// Lists and sorts the ring's pixels. Make one Ring for all the charts of the same size.
pub fn Ring.new(diameter: Int, thickness: Int) -> Ring fails BadShape {
  claim succeeds == (thickness >= 1 and 2 * thickness < diameter <= 4096)
  claim if succeeds {
    result.diameter == diameter and result.thickness == thickness
  }

  size = Diameter.of(diameter) else fail BadShape { diameter, thickness }
  if thickness < 1 or thickness > (size - 1) / 2 { fail BadShape { diameter, thickness } }
  Ring { diameter: size, thickness, ranked: rank_pixels(size, size - 2 * thickness) }
}

// How many pixels the ring has to share out, counting the partly covered ones on its rims.
pub fn Ring.pixel_count(self) -> Size { @ranked.size }

// The same, for a `proved require`. See CONTRIBUTING.md.
internal spec fn Ring.rank_count(self) -> Int { @ranked.size }

// Where the pixel of this rank is in the picture, counting row by row.
internal fn Ring.offset(self, rank: Int) -> Int {
  proved require 0 <= rank < @rank_count()

  @ranked[rank] & offset_mask
}

internal fn Ring.column_and_row(self, rank: Int) -> (Int, Int) {
  proved require 0 <= rank < @rank_count()

  offset = @offset(rank)
  (offset % @diameter, offset / @diameter)
}

// Paints the ranks from `start` up to `end`, and no other pixels.
internal fn Ring.fill(
  self,
  start: Int,
  end: Int,
  color: Color,
  is_faded: Bool,
  edit picture: [u32],
) {
  require 0 <= start <= end <= @pixel_count()
  proved require picture.size == @diameter * @diameter
  claim every offset, pixel in picture {
    pixel
      == if @rank_of(offset) is some(rank) and start <= rank < end {
        @tinted(rank, color, is_faded)
      } else {
        (old picture)[offset]
      }
  }

  for done, pixel in @ranked[start..end] {
    invariant every offset in 0..picture.size {
      picture[offset]
        == if @rank_of(offset) is some(rank) and start <= rank < start + done {
          @tinted(rank, color, is_faded)
        } else {
          (old picture)[offset]
        }
    }

    alpha = if is_faded { (((pixel >> 24) + 2) / 3) << 24 } else { pixel & ~offset_mask }
    picture[pixel & offset_mask] = alpha | color
  }
}

// The rank of the pixel at this offset in the picture, or none if it's off the ring.
internal spec fn Ring.rank_of(self, offset: Int) -> Int? {
  opaque

  claim if result is some(rank) {
    0 <= rank < @ranked.size and (@ranked[rank] & offset_mask) == offset
  }

  claim every rank, pixel in @ranked {
    if (pixel & offset_mask) == offset { result == rank }
  }

  @ranked.find_where(pixel => (pixel & offset_mask) == offset)
}

// What the picture holds when the pixel of this rank has this color. If it's faded, it has a third
// of its opacity, rounded up.
internal spec fn Ring.tinted(self, rank: Int, color: Color, is_faded: Bool) -> u32 {
  opaque

  require 0 <= rank < @ranked.size
  claim (result & 0xff_ffff) == color and (result >> 24) > 0

  opacity = @ranked[rank] >> 24
  ((if is_faded { opacity.ceil_div(3) } else { opacity }) << 24) | color
}

// Whether the pixel in column x and row y is in the picture and between the rims.
internal spec fn Ring.has_pixel(self, x: Int, y: Int) -> Bool {
  0 <= x < @diameter
    and 0 <= y < @diameter
    and is_on_ring(spot_at(y * @diameter + x, @diameter), @diameter, @diameter - 2 * @thickness)
}

// Returns the rank of the pixel in column x and row y, or none if it isn't one of the ring's.
internal fn Ring.rank_at(self, x: Int, y: Int) -> Size? {
  claim if result is some(rank) { rank < @pixel_count() and @offset(rank) == y * @diameter + x }
  claim (result is not none) == @has_pixel(x, y)
  claim if 0 <= x < @diameter and 0 <= y < @diameter { result == @rank_of(y * @diameter + x) }

  if not (0 <= x < @diameter and 0 <= y < @diameter) { return none }

  offset = y * @diameter + x
  rank = likely_rank(@ranked, direction_to(offset, @diameter), @diameter)
  found = try @ranked.get(rank)
  if (found & offset_mask) == offset { rank } else { none }
}

// The rank of each pixel of the picture, row by row, for a caller that needs too many to search for
// each. A pixel that's off the ring gets `pixel_count()`, which is past the last rank.
internal fn Ring.rank_table(self) -> List<u32> {
  claim @has_rank_table(result)

  var ranks = List.filled(@diameter * @diameter, u32(@pixel_count()))
  for rank, pixel in @ranked {
    // The pixels so far have their ranks, and all others still count as off the ring.
    invariant every offset, entry in ranks {
      entry == if @rank_of(offset) is some(done) and done < rank { done } else { @pixel_count() }
    }

    ranks[pixel & offset_mask] = u32(rank)
  }

  ranks
}

internal spec fn Ring.has_rank_table(self, ranks: [u32]) -> Bool {
  opaque
  ranks.size == @diameter * @diameter
    and every offset, rank in ranks { rank == (@rank_of(offset) else @pixel_count()) }
}

// Returns the rank that a label for the ranks from `start` up to `end` should point at. It aims
// midway between the rims, on the ray through the middle rank.
internal fn Ring.anchor_rank(self, start: Int, end: Int) -> Int {
  proved require 0 <= start < end <= @rank_count()
  claim start <= result < end

  middle = start + (end - start - 1) / 2
  aim = point_along(@direction_of(middle), @diameter - @thickness)

  // These ranks make a sliver that's about a pixel wide on each side of the ray, from rim to rim.
  var nearest = middle, least = Int.max_value()
  for rank in max(start, middle - @thickness)..min(end, middle + @thickness + 1) {
    distance_squared = aim.distance_squared(@direction_of(rank))
    if distance_squared < least { (nearest, least) = (rank, distance_squared) }
  }

  nearest
}

fn Ring.direction_of(self, rank: Int) -> Direction {
  proved require 0 <= rank < @rank_count()
  claim result.spot().is_pixel(@diameter) and result.spot().distance_squared() > 0

  direction_to(@offset(rank), @diameter)
}

// How many steps half a pixel is cut into, for a point that isn't a pixel's center.
const fine = 256

type FineSteps = Int where -max_diameter * fine <= it <= max_diameter * fine
type Point { right: FineSteps, up: FineSteps }

fn Point.distance_squared(self, pixel: Direction) -> Int {
  squared(Int(pixel.right) * fine - @right) + squared(Int(pixel.up) * fine - @up)
}

// The point that's `distance` half pixels along a ray from the ring's center.
fn point_along(ray: Direction, distance: Int) -> Point {
  proved require ray.spot().distance_squared() > 0, 0 <= distance <= max_diameter

  length = ((squared(ray.right) + squared(ray.up)) * squared(fine)).isqrt()
  proof side_is_no_longer(ray.right, ray.up, length, distance)
  proof side_is_no_longer(ray.up, ray.right, length, distance)
  Point {
    right: distance * squared(fine) * ray.right / length,
    up: distance * squared(fine) * ray.up / length,
  }
}

// Returns the rank that a pixel has if it's on the ring. It turns the pixel back to the top right
// quarter, and searches that.
fn likely_rank(ranked: [RingPixel], toward: Direction, diameter: Diameter) -> Size {
  proved require toward.spot().is_pixel(diameter)
  proved require every pixel in ranked { (pixel & offset_mask) < diameter * diameter }
  proved require are_clockwise(ranked, diameter), are_one_quarter_turned(ranked, diameter)
  claim every rank, pixel in ranked {
    if spot_of(pixel, diameter) == toward.spot() { result == rank }
  }

  quarter = ranked[..ranked.size / 4]
  var direction = toward
  for turns in 0..4 {
    if direction.right >= 0 and direction.up > 0 {
      return turns * quarter.size + count_earlier(quarter, direction, diameter)
    }

    direction = Direction { right: -direction.up, up: direction.right }
  }

  ranked.size  // Only the very center is in no quarter, and that's in the hole.
}

// How many of the top right quarter's pixels come before this one.
fn count_earlier(quarter: [RingPixel], direction: Direction, diameter: Diameter) -> Size {
  proved require is_top_right(direction.spot()), are_clockwise(quarter, diameter)
  proved require every pixel in quarter {
    (pixel & offset_mask) < diameter * diameter and is_top_right(spot_of(pixel, diameter))
  }

  claim result <= quarter.size
  claim every rank, pixel in quarter {
    if spot_of(pixel, diameter) == direction.spot() { result == rank }
  }

  prove every pixel in quarter {
    comes_before(direction_to(pixel & offset_mask, diameter), direction)
      == is_earlier(spot_of(pixel, diameter), direction.spot())
  } by {
    order_has_no_ties(direction_to(pixel & offset_mask, diameter), direction)
  }

  prove every pixel in quarter {
    not (is_earlier(spot_of(pixel, diameter), direction.spot())
      and is_earlier(direction.spot(), spot_of(pixel, diameter)))
  }

  quarter.partition_point(pixel => {
    comes_before(direction_to(pixel & offset_mask, diameter), direction)
  })
}

// Only the top right quarter is sorted. The other three are the same pixels, turned.
fn rank_pixels(diameter: Diameter, hole: Int) -> List<RingPixel> {
  proved require 0 < hole < diameter
  claim 0 < result.size <= diameter * diameter
  claim are_on_ring(result, diameter, hole)
  claim are_clockwise(result, diameter)
  claim are_distinct(result)
  claim miss_nothing(result, diameter, hole)
  claim are_one_quarter_turned(result, diameter)

  quarter = sorted_quarter(diameter, hole)
  ranked = all_four_quarters(quarter, diameter, hole)
  proof turning_stays_on_ring(ranked, quarter, diameter, hole)
  proof turning_keeps_order(ranked, quarter, diameter, hole)
  proof turning_misses_nothing(ranked, quarter, diameter, hole)
  proof turning_makes_quarters(ranked, quarter, diameter, hole)
  proof clockwise_pixels_differ(ranked, diameter)
  proof ring_has_a_top(ranked, diameter, hole)
  proof pigeonhole_in_range(ranked, pixel => Int(pixel & offset_mask), 0, diameter * diameter)
  ranked
}

// The top right quarter, clockwise.
fn sorted_quarter(diameter: Diameter, hole: Int) -> List<Direction> {
  proved require 0 < hole < diameter
  claim result.size <= diameter * diameter
  claim every direction in result { is_in_quarter(direction, diameter, hole) }
  claim has_whole_quarter(result, diameter, hole)
  claim every j in 0..result.size {
    every i in 0..j { is_earlier(result[i].spot(), result[j].spot()) }
  }

  var quarter = top_right_quarter(diameter, hole)
  quarter.sort_with(comes_before)
  prove every j in 0..quarter.size {
    every i in 0..j { is_earlier(quarter[i].spot(), quarter[j].spot()) }
  } by {
    order_has_no_ties(quarter[i], quarter[j])
  }

  quarter
}

// Packs the top right quarter, and after it the same pixels turned once, twice and three times.
fn all_four_quarters(quarter: [Direction], diameter: Diameter, hole: Int) -> List<RingPixel> {
  proved require 0 < hole < diameter, quarter.size <= diameter * diameter
  proved require every direction in quarter { is_in_quarter(direction, diameter, hole) }
  claim has_turns_of(result, quarter, quarter.size, diameter)

  var ranked = List.filled(4 * quarter.size, u32(0))
  for rank, first in quarter {
    // Each pass fills in one place of all four quarters.
    invariant has_turns_of(ranked, quarter, rank, diameter)

    alpha = coverage(first, diameter, hole)
    var direction = first
    for turns in 0..4 {
      ranked[turns * quarter.size + rank] = pack(alpha, direction, diameter)
      direction = Direction { right: direction.up, up: -direction.right }
    }
  }

  ranked
}

// Lists the pixels from twelve o'clock up to three, but not those at exactly three. A pixel is in
// the ring if its center is between the rims, or less than half a pixel beyond one.
fn top_right_quarter(diameter: Diameter, hole: Int) -> List<Direction> {
  proved require 0 < hole < diameter
  claim result.size <= diameter * diameter
  claim every direction in result { is_in_quarter(direction, diameter, hole) }
  claim has_whole_quarter(result, diameter, hole)
  claim result.all_distinct(direction => direction)

  var quarter = List<Direction>()
  for y in reverse 0..diameter / 2 {
    invariant quarter.size <= (diameter / 2 - y) * diameter
    invariant quarter.all_distinct(direction => direction)

    invariant every wanted: Direction {
      if is_in_quarter(wanted, diameter, hole) and wanted.up <= diameter - 1 - 2 * y {
        quarter.has(wanted)
      }
    }

    up = diameter - 1 - 2 * y
    (start, end) = columns_in_row(up, diameter, hole)
    for x in start..end {
      invariant every listed in quarter {
        is_in_quarter(listed, diameter, hole)
          and (listed.up < up or (listed.up == up and listed.right < 2 * x + 1 - diameter))
      }

      invariant every wanted: Direction {
        if is_in_quarter(wanted, diameter, hole)
            and (wanted.up < up or (wanted.up == up and wanted.right < 2 * x + 1 - diameter)) {
          quarter.has(wanted)
        }
      }

      quarter.push(Direction { right: i16(2 * x + 1 - diameter), up: i16(up) })
    }
  }

  quarter
}

// Works out where the ring starts and ends in the right half of a row, so that the hole and the
// corners cost nothing.
fn columns_in_row(up: Int, diameter: Diameter, hole: Int) -> (Int, Int) {
  proved require 0 < hole < diameter, 0 < up < diameter
  claim 0 <= result.0 <= diameter and result.1 <= diameter
  claim every x: Int {
    spot = Spot { right: 2 * x + 1 - diameter, up }
    (result.0 <= x < result.1) == (spot.right >= 0 and is_on_ring(spot, diameter, hole))
  }

  nearest = if up < hole { (squared(hole - 1) - squared(up)).isqrt() + 1 } else { 0 }
  farthest = (squared(diameter + 1) - squared(up) - 1).isqrt()
  prove every x: Int {
    spot = Spot { right: 2 * x + 1 - diameter, up }
    (nearest <= spot.right <= farthest) == (spot.right >= 0 and is_on_ring(spot, diameter, hole))
  } by {
    squares_keep_order(2 * x + 1 - diameter, nearest)
    squares_keep_order(2 * x + 1 - diameter, nearest - 1)
    squares_keep_order(2 * x + 1 - diameter, farthest)
    squares_keep_order(2 * x + 1 - diameter, farthest + 1)
    squares_keep_order(up, hole)
  }

  ((diameter + nearest) / 2, (diameter + farthest + 1) / 2)
}

// Orders two pixels of the top right quarter by angle, and outward if they have the same one.
fn comes_before(a: Direction, b: Direction) -> Bool {
  cross = Int(a.up) * b.right - Int(a.right) * b.up

  // Unlike `or` and `and`, these don't branch, and a sort's comparisons are hard to predict. With
  // those, ranking a ring 1024 across takes about a fifth longer.
  (cross > 0) | ((cross == 0) & (a.up < b.up))
}

// How much of one of the ring's pixels is covered, from 1 to 255. Each rim fades over one pixel.
// Over so short a way the squared distance is nearly linear, which saves a square root.
fn coverage(direction: Direction, diameter: Diameter, hole: Int) -> u8 {
  proved require 0 < hole < diameter, is_on_ring(direction.spot(), diameter, hole)
  claim result > 0

  distance_squared = squared(direction.right) + squared(direction.up)
  if distance_squared > squared(diameter - 1) {
    u8((255 * (squared(diameter + 1) - distance_squared)).ceil_div(4 * diameter))
  } else if distance_squared < squared(hole + 1) {
    u8((255 * (distance_squared - squared(hole - 1))).ceil_div(4 * hole))
  } else {
    255
  }
}

fn direction_to(offset: Int, diameter: Diameter) -> Direction {
  proved require 0 <= offset < diameter * diameter
  claim result.spot() == spot_at(offset, diameter) and result.spot().is_pixel(diameter)

  Direction {
    right: i16(2 * (offset % diameter) + 1 - diameter),
    up: i16(diameter - 1 - 2 * (offset / diameter)),
  }
}

fn pack(alpha: u8, direction: Direction, diameter: Diameter) -> RingPixel {
  proved require alpha > 0, direction.spot().is_pixel(diameter)
  claim stands_for(result, direction.spot(), diameter)

  (u32(alpha) << 24) | u32(direction.offset(diameter))
}

fn Direction.offset(self, diameter: Diameter) -> Int {
  proved require @spot().is_pixel(diameter)
  claim 0 <= result < diameter * diameter and spot_at(result, diameter) == @spot()

  (diameter - 1 - @up) / 2 * diameter + (diameter - 1 + @right) / 2
}

inline fn squared(n: Int) -> Int { n * n }
