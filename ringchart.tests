import ./animation as animations { Curve, ease }
import ./tests/helpers { Step, numbered, painted, play }

// What a tap finds at each pixel of the picture.
fn Chart.taps(self) -> List<Slice?> {
  diameter = @canvas.ring.diameter
  List.filled_by(diameter * diameter, offset => @slice_at(offset % diameter, offset / diameter))
}

fn expect_taps_match_paint(chart: Chart) {
  diameter = chart.canvas.ring.diameter
  for offset, pixel in chart.picture() {
    color = pixel & 0xff_ffff
    label = chart.slice_at(offset % diameter, offset / diameter)?.label
    if pixel == 0 or color == Options {}.empty_color {
      expect label is none
    } else if color == Options {}.remainder.color {
      expect label == "Other"
    } else {
      expect label == "category {color - 1}"
    }
  }
}

test "four equal amounts get a quarter each, clockwise from the top" {
  var chart = Chart.new(Ring.new(20, 5), numbered(4))
  chart.show([25, 25, 25, 25])
  for i, (x, y) in [(10, 1), (18, 10), (9, 18), (1, 9)] {
    expect chart.slice_at(x, y)?.owner == :category(i)
    expect 4 * painted(chart, u32(i + 1)) == chart.pixel_count()
  }

  for (x, y) in [(10, 10), (0, 0), (-1, 10), (21, 9)] { expect chart.slice_at(x, y) is none }
}

test "the smallest ring shares its eight pixels among three equal amounts" {
  var chart = Chart.new(Ring.new(3, 1), numbered(3))
  chart.show([1, 1, 1])
  expect chart.slices().map(slice => slice.pixel_count) == [3, 3, 2]
  for (x, y) in [(1, 0), (2, 0), (2, 1)] { expect chart.slice_at(x, y)?.owner == :category(0) }
  for x in 0..3 { expect chart.slice_at(x, 2)?.owner == :category(1) }
  for y in 0..2 { expect chart.slice_at(0, y)?.owner == :category(2) }
  expect chart.slice_at(1, 1) is none
}

test "the remainder has the caller's label, and lists the categories in it" {
  options = Options {
    visible_minimum: 30,
    remainder: Category { label: "Autres", color: 0x123456 },
  }

  var chart = Chart.new(Ring.new(20, 5), numbered(4), options)
  chart.show([90, 900, 0, 10])
  [large, rest] = chart.slices() else panic("there should be two slices")
  expect large.owner == :category(1) and large.amount == 900
  expect rest.owner == :remainder([0, 3]) and rest.amount == 100 and rest.label == "Autres"
  expect painted(chart, 0x123456) == rest.pixel_count
  expect chart.slice_at(9, 1) == rest
}

test "the default minimum is twice the ring's thickness" {
  var chart = Chart.new(Ring.new(20, 5), numbered(3))
  chart.show([chart.pixel_count() - 19, 10, 9])
  expect chart.slices().map(slice => slice.owner) == [:category(0), :category(1), :remainder([2])]
}

test "a remainder of one pixel isn't lost in the faint part of the rim" {
  var chart = Chart.new(Ring.new(each(5..65), 2), numbered(2))
  chart.show([1_000_000_000, 1])
  pixels = chart.picture().filter(pixel => (pixel & 0xff_ffff) == chart.remainder.color)
  expect pixels.size == 1 and (pixels[0] >> 24) >= 192
}

test "a chart with no spending is a plain ring, with nothing to tap" {
  var chart = Chart.new(Ring.new(9, 2), numbered(each(0, 2)))
  if each(false, true) {
    chart.show(List.filled(chart.category_count(), 5))
    chart.show(List.filled(chart.category_count(), 0))
  }

  expect chart.slices().is_empty()
  expect painted(chart, Options {}.empty_color) == chart.pixel_count()
  expect_taps_match_paint(chart)
}

test "refused amounts change nothing" {
  var chart = Chart.new(Ring.new(9, 2), numbered(2))
  chart.show([1, 2])
  (picture, slices) = (copy chart.picture(), chart.slices())
  expect chart.show([3, -1]) fails :negative(1)
  expect chart.show([Int.max_value(), 1]) fails :total_too_large
  expect chart.picture() == picture and chart.slices() == slices
}

test "the legend, the picture and taps agree with the amounts" (amounts: List<u32>, size: u8) {
  var chart = Chart.new(Ring.new(7 + size % 16, 3), numbered(amounts.size))
  chart.show(amounts.map(amount => Int(amount)))
  total = amounts.sum(amount => Int(amount))

  var times_listed = List.filled(amounts.size, 0)
  for slice in chart.slices() {
    members: List<Int> = match slice.owner {
      :category(index) => [index]
      :remainder(indexes) => indexes
    }

    for index in members { times_listed[index] += 1 }
    expect slice.amount == members.sum(index => Int(amounts[index]))
    expect slice.pixel_count == painted(chart, slice.color)
    expect (slice.pixel_count * total - slice.amount * chart.pixel_count()).abs() < total
  }

  expect times_listed == amounts.map(amount => Int(amount > 0))
  expect total == 0 or chart.slices().sum(slice => slice.pixel_count) == chart.pixel_count()
  expect_taps_match_paint(chart)
}

test "an animation is halfway at half of its time, and ends on time" {
  var chart = Chart.new(Ring.new(20, 5), numbered(2))
  quarter = chart.pixel_count() / 4
  chart.show([1, 3])
  chart.animate_to([3, 1], 1s)
  expect painted(chart, 1) == quarter
  expect chart.advance(500ms) == quarter
  expect painted(chart, 1) == 2 * quarter and chart.is_animating()
  expect chart.advance(500ms) == quarter
  expect painted(chart, 1) == 3 * quarter and not chart.is_animating()
  expect chart.advance(1s) == 0
}

test "repeating the amounts on every frame doesn't stall the animation" {
  var chart = Chart.new(Ring.new(20, 5), numbered(2))
  for _ in 0..25 {
    chart.animate_to([3, 1])
    _ = chart.advance(16ms)
  }

  chart.animate_to([3, 1])
  expect not chart.is_animating()
}

test "amounts that change a little on every frame don't stall the animation" {
  var chart = Chart.new(Ring.new(64, 10), numbered(2))
  chart.show([30, 70])
  for frame in 0..250 {
    chart.animate_to([70 + frame % 2, 30])
    _ = chart.advance(8ms)
  }

  // Those two shares of the 1,864 pixels are 1,305 and 1,310.
  expect painted(chart, 1) >= 1305
  expect painted(chart, 1) <= 1310
}

test "amounts that change on every frame don't stall an animation of very many frames" {
  set_time_limit(120s)
  (duration, frame_time, frames) = each((66s, 1ms, 66_000), (400ms, 6us, 66_667))
  var chart = Chart.new(Ring.new(64, 10), numbered(2))
  chart.show([100, 900])
  expect painted(chart, 1) == 186
  for frame in 1..=10 * frames {
    chart.animate_to([910 - frame % 2 * 10, 100], duration)
    _ = chart.advance(frame_time)
    if frame == frames { expect painted(chart, 1) >= 933 }
  }

  expect painted(chart, 1) is 1678 | 1679
}

test "frames of no time move nothing, even after one that was too short to" {
  var chart = Chart.new(Ring.new(64, 10), numbered(2))
  chart.show([100, 900])
  chart.animate_to([910, 100], 66s)
  expect chart.advance(each(0s, 1ms)) == 0
  for frame in 0..100 {
    chart.animate_to([900 + frame % 2 * 10, 100], 66s)
    expect chart.advance(0s) == 0
  }

  expect painted(chart, 1) == 186
}

test "a long animation follows its curve exactly, from rest and when it's redirected once" {
  var chart = Chart.new(Ring.new(64, 10), numbered(2))
  chart.animate_to([1, 1], 66s)
  _ = chart.advance(1ms)
  chart.show([100, 900])
  for (amounts, curve) in [([900, 100], Curve.from_rest), ([10, 990], Curve.at_speed)] {
    chart.animate_to(amounts, 66s)
    (from, to) = (copy chart.canvas.edges, edges_of(chart.shares.sizes, chart.pixel_count()))
    for frame in 1..=10_000 {
      _ = chart.advance(500us)
      expect chart.canvas.edges == between(from, to, ease(frame * 500us, 66s, curve))
    }
  }
}

type FrameMs = Int where 1 <= it <= 100

test "the picture catches up with amounts that never stop changing" (
  start: [u8; 4],
  targets: [[u8; 4]; 3],
  frame_ms: FrameMs,
) {
  (diameter, thickness) = each((13, 4), (96, 16))
  var chart = Chart.new(Ring.new(diameter, thickness), numbered(4))
  var layouts = List<List<Int>>()
  for target in targets {
    _ = play(:show(target), edit chart)
    layouts.push(chart.canvas.edges)
  }

  // For two seconds, which is five times an animation's length, the targets take turns.
  _ = play(:show(start), edit chart)
  for frame in 0..2000 / frame_ms {
    _ = play(:animate_to(targets[frame % 3]), edit chart)
    _ = chart.advance(Duration.from_ms(frame_ms))
  }

  for i, edge in chart.canvas.edges {
    expect layouts.any(edges => edges[i] <= edge) and layouts.any(edges => edges[i] >= edge)
  }
}

// Times are drawn as powers of 2, from a microsecond up to the longest Duration.
type Magnitude = Int where 0 <= it <= 60

test "the picture catches up with new amounts, for any durations and any frames that take time" (
  start: [u8; 4],
  targets: [[u8; 3]; 2],
  paces: [(Magnitude, Magnitude); 2],
) {
  var chart = Chart.new(Ring.new(13, 4), numbered(4))

  // Only one of the targets has the first category, so each always redirects the other.
  amounts = [[0] + targets[0].map(n => Int(n)), [800] + targets[1].map(n => Int(n))]
  var layouts = List<List<Int>>()
  for target in amounts {
    chart.show(target)
    layouts.push(chart.canvas.edges)
  }

  // Amounts that lead to what's painted end an animation, so that the next one starts from rest.
  passes_start = each(false, true)
  _ = play(:show(start), edit chart)
  for frame in 0..=2 * chart.pixel_count() {
    (duration, frame_time) = paces[frame % 2]
    if passes_start { _ = play(:animate_to(start), edit chart) }
    chart.animate_to(amounts[frame % 2], (1 << duration) * 1us)
    expect chart.advance(0s) == 0
    _ = chart.advance((1 << frame_time) * 1us)
  }

  for i, edge in chart.canvas.edges {
    expect layouts.any(edges => edges[i] <= edge) and layouts.any(edges => edges[i] >= edge)
  }
}

test "a slice that's shrinking into the remainder still answers with its real amount" {
  var chart = Chart.new(Ring.new(20, 5), numbered(2))
  chart.show([7, 7])
  chart.animate_to([7, 7000])
  _ = chart.advance(200ms)
  expect chart.slice_at(10, 1)
    == Slice { owner: :category(0), label: "category 0", color: 1, amount: 7, pixel_count: 0 }
}

test "a remainder that's shrinking away answers with the new amounts, so it has no members" {
  var chart = Chart.new(Ring.new(20, 5), numbered(3), Options { visible_minimum: 60 })
  chart.show([70, 20, 10])
  expect chart.slice_at(9, 1)?.owner == :remainder([1, 2]) and chart.slice_at(9, 1)?.amount == 30

  // Its members grow out of it, or stop spending, or everything does.
  chart.animate_to(each([30, 35, 35], [70, 0, 0], [0, 0, 0]))
  expect chart.slices().all(slice => slice.owner is :category(_))

  leaving = Slice {
    owner: :remainder([]),
    label: "Other",
    color: 0x5f6670,
    amount: 0,
    pixel_count: 0,
  }

  while chart.is_animating() {
    expect painted(chart, leaving.color) > 0
    expect chart.taps().count(tap => tap == leaving) == painted(chart, leaving.color)
    _ = chart.advance(100ms)
  }

  expect painted(chart, leaving.color) == 0 and chart.taps().all(tap => tap?.label != "Other")
}

test "a remainder that's shrinking lists the members that it will end with" {
  var chart = Chart.new(Ring.new(20, 5), numbered(4), Options { visible_minimum: 60 })
  chart.show([60, 20, 20, 0])
  chart.animate_to([3, 95, 0, 2])
  _ = chart.advance(200ms)

  rest = chart.slice_at(9, 1) else panic("the remainder should still be painted there")
  expect rest.owner == :remainder([0, 3]) and rest.amount == 5 and rest == chart.slices().last()
  expect painted(chart, rest.color) > rest.pixel_count

  _ = chart.advance(200ms)
  expect painted(chart, rest.color) == rest.pixel_count
}

type Steps = List<Step> where it.size <= 20

test "interrupted animations keep taps right, and end on the right picture" (steps: Steps) {
  ring = Ring.new(13, 4)
  var chart = Chart.new(ring, numbered(4)), latest: List<Int> = [0, 0, 0, 0]
  var screen = List.filled(13 * 13, u32(0))
  for step in steps {
    before = copy chart.picture()
    match step {
      :show(amounts) => {
        latest = amounts.map(amount => Int(amount))
        chart.show(latest)
        expect not chart.is_animating()
      }
      :animate_to(amounts) => {
        latest = amounts.map(amount => Int(amount))
        chart.animate_to(latest)
        expect chart.advance(0s) == 0
        expect chart.picture() == before
      }
      :advance(ms) => {
        rewritten = chart.advance(Duration.from_ms(ms))
        expect rewritten == count_differences(before, chart.picture())
      }
      :flush => {
        chart.flush((x, y, pixel) => {
          expect screen[y * 13 + x] != pixel
          screen[y * 13 + x] = pixel
        })

        expect screen == chart.picture()
      }
    }

    expect_taps_match_paint(chart)
  }

  _ = chart.advance(400ms)
  var fresh = Chart.new(ring, numbered(4))
  fresh.show(latest)
  expect chart.picture() == fresh.picture() and chart.slices() == fresh.slices()
  expect not chart.is_animating()
}

test "slices that share a color and a label are still told apart" (steps: Steps) {
  same = Category { label: "Same", color: 0x777777 }
  options = Options { remainder: same, empty_color: same.color }
  var alike = Chart.new(Ring.new(13, 4), List.filled(4, same), options)

  // This chart's picture shows who owns each pixel of the other's.
  var distinct = Chart.new(Ring.new(13, 4), numbered(4))
  for step in steps {
    expect play(step, edit alike) == play(step, edit distinct)
    expect_taps_match_paint(distinct)

    expected = distinct.taps()
    for offset, tap in alike.taps() {
      expect tap
        == expected[offset].map(slice => Slice { ..slice, label: same.label, color: same.color })
    }
  }
}

fn count_differences(a: [u32], b: [u32]) -> Int {
  var count = 0
  for offset, pixel in a { count += Int(pixel != b[offset]) }
  count
}

test blend {
  0xff12_3456, 0xabcdef => 0x123456
  0x0012_3456, 0xabcdef => 0xabcdef
  0x80ff_00ff, 0x00ffff => 0x807fff
}

test "a blend is the nearest whole value to the exact mix, in each channel" (
  pixel: u32,
  background: Color,
) {
  opacity = F64(pixel >> 24) / 255.0
  for shift in [0, 8, 16] {
    (front, back) = (F64((pixel >> shift) & 0xff), F64((background >> shift) & 0xff))
    blended = F64((blend(pixel, background) >> shift) & 0xff)
    expect blended == (front * opacity + back * (1.0 - opacity)).round()
  }
}
