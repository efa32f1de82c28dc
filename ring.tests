import math { tau }

// The plain version: it looks at every pixel of the square, and sorts by a floating-point angle.
fn plain_ranking(diameter: Int, thickness: Int) -> List<Int> {
  radius = F64(diameter) / 2.0
  var found = List<(F64, F64, Int)>()
  for y in 0..diameter {
    for x in 0..diameter {
      (right, up) = (F64(x) + 0.5 - radius, radius - F64(y) - 0.5)
      distance = (right * right + up * up).sqrt()
      if radius - F64(thickness) - 0.5 < distance < radius + 0.5 {
        angle = right.atan2(up) + (if right < 0.0 { tau } else { 0.0 })

        // Rounding makes the angles of pixels on one ray equal.
        found.push(((angle * 1.0e10).round(), distance, y * diameter + x))
      }
    }
  }

  found.sorted_by(pixel => (pixel.0, pixel.1)).map(pixel => pixel.2)
}

fn expect_plain_ranking(diameter: Int, thickness: Int) {
  ring = Ring.new(diameter, thickness)
  plain = plain_ranking(diameter, thickness)
  expect ring.ranked.map(pixel => Int(pixel & offset_mask)) == plain
  expect ring.ranked.all(pixel => (pixel >> 24) > 0)

  var ranks = List<Int?>.filled(diameter * diameter, none)
  for rank, offset in plain { ranks[offset] = rank }
  expect ring.rank_table() == ranks.map(rank => u32(rank else plain.size))
  for offset, rank in ranks {
    expect ring.rank_at(offset % diameter, offset / diameter) == rank
  }
}

test "the smallest ring runs clockwise from the top" {
  expect Ring.new(3, 1).ranked.map(pixel => pixel & offset_mask) == [1, 2, 5, 8, 7, 6, 3, 0]
}

test "every ring up to 32 pixels across is ranked as the plain version ranks it" {
  diameter = each(3..33)
  for thickness in 1..=(diameter - 1) / 2 { expect_plain_ranking(diameter, thickness) }
}

test "rings of a phone's sizes are ranked as the plain version ranks them" {
  (diameter, thickness) = each((96, 16), (255, 1), (255, 127), (360, 60))
  expect_plain_ranking(diameter, thickness)
}

test "the widest ring's offsets don't spill into its coverage" {
  ring = Ring.new(max_diameter, 1)
  for rank, pixel in ring.ranked {
    offset = Int(pixel & offset_mask)
    expect ring.rank_at(offset % max_diameter, offset / max_diameter) == rank
  }
}

test "a spot outside the picture has no rank" {
  ring = Ring.new(9, 4)
  outside = each(Int.min_value(), -1, 9, 13, Int.max_value())
  expect ring.rank_at(outside, 4) is none and ring.rank_at(4, outside) is none
}

test "a pixel's coverage is within a tenth of the area that a true ring covers" {
  (diameter, thickness) = each((24, 5), (33, 1), (48, 12), (360, 6), (1025, 2), (max_diameter, 1))
  radius = F64(diameter) / 2.0
  for pixel in Ring.new(diameter, thickness).ranked {
    offset = Int(pixel & offset_mask)
    var covered = 0
    for sample in 0..256 {
      right = F64(offset % diameter) + (F64(sample % 16) + 0.5) / 16.0 - radius
      down = F64(offset / diameter) + (F64(sample / 16) + 0.5) / 16.0 - radius
      covered += Int(radius - F64(thickness) <= (right * right + down * down).sqrt() <= radius)
    }

    expect (Int(pixel >> 24) - covered).abs() <= 25
  }
}

test "a shape that isn't a ring is refused" {
  (diameter, thickness) = each((2, 1), (-8, 1), (4097, 1), (8, 0), (8, 4), (8, Int.max_value()))
  expect Ring.new(diameter, thickness) fails BadShape { .. }
}

// How many pixels the center of a rank's pixel is from the middle of a slice, in floating point.
fn Ring.miss(self, rank: Int, start: Int, end: Int) -> F64 {
  (ray_x, ray_y) = @center_of((start + end - 1) / 2)
  scale = F64(@diameter - @thickness) / 2.0 / ray_x.hypot(ray_y)
  (x, y) = @center_of(rank)
  (x - ray_x * scale).hypot(y - ray_y * scale)
}

fn Ring.center_of(self, rank: Int) -> (F64, F64) {
  (offset, radius) = (@offset(rank), F64(@diameter) / 2.0)
  (F64(offset % @diameter) + 0.5 - radius, F64(offset / @diameter) + 0.5 - radius)
}

fn expect_anchor_near_middle(ring: Ring, start: Int, end: Int) {
  rank = ring.anchor_rank(start, end)
  expect start <= rank < end
  expect ring.miss(rank, start, end) <= 2.0
}

test "on every ring up to 32 across, each slice of twice the thickness is anchored near its middle" {
  diameter = each(3..33)
  for thickness in 1..=(diameter - 1) / 2 {
    ring = Ring.new(diameter, thickness)
    for start in 0..=ring.pixel_count() - 2 * thickness {
      expect_anchor_near_middle(ring, start, start + 2 * thickness)
    }
  }
}

test "a wider slice is anchored near its middle" (first: u16, extra: u16) {
  (diameter, thickness) = each((5, 2), (64, 10), (65, 32), (360, 1))
  ring = Ring.new(diameter, thickness)
  room = ring.pixel_count() - 2 * thickness
  start = first % (room + 1)
  expect_anchor_near_middle(ring, start, start + 2 * thickness + extra % (room - start + 1))
}

test "a thinner slice is anchored as near to its middle as its pixels allow" {
  (ring, size) = (Ring.new(each(32, 33), 10), each(1, 2, 7, 19))
  for start in 0..=ring.pixel_count() - size {
    end = start + size
    chosen = ring.miss(ring.anchor_rank(start, end), start, end)

    // The middle is rounded to fine steps, which can decide a near tie.
    for rank in start..end { expect chosen < ring.miss(rank, start, end) + 0.02 }
  }
}

test "of two middle pixels, the earlier one sets the ray" {
  ring = Ring.new(3, 1)
  expect ring.anchor_rank(0, 4) == 1 and ring.anchor_rank(0, 5) == 2
}
