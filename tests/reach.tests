// Taps that land beside a slice, as an app sees them.
import ringchart { Chart, Options, Reach, Slice }
import ./helpers { flush, legend, spending_chart }

fn reaching_chart(reach: Reach = 4) -> Chart { spending_chart(Options { reach }) }

fn tap(chart: Chart, x: Int, y: Int) -> Text { chart.slice_at(x, y)?.label else "nothing" }

test "a tap within reach counts, even from the hole or from outside the picture" {
  chart = reaching_chart()
  for x in [58, 49, 67] { expect tap(chart, x, 32) == "Rent" }
  expect tap(chart, -4, 30) == "Food"
  for (x, y) in [(48, 32), (68, 32), (-5, 30), (32, 32)] { expect tap(chart, x, y) == "nothing" }
}

test "a tap at the largest or smallest coordinates names nothing" {
  chart = reaching_chart(each(0, 4, 100))
  far = each(Int.min_value(), Int.max_value())
  for other in [Int.min_value(), 32, Int.max_value()] {
    expect tap(chart, far, other) == "nothing" and tap(chart, other, far) == "nothing"
  }
}

test "reach is measured in a straight line" {
  chart = reaching_chart()
  expect tap(chart, 56, 57) == "Rent" and tap(chart, 57, 57) == "nothing"
}

test "the smallest slice within reach wins over a nearer one, even if it's faded" {
  var chart = reaching_chart()
  if each(false, true) { chart.select(:category(1)) }
  expect chart.slice_at(34, -2) is some(Slice { label: "Other", amount: 2869, pixel_count: 24, .. })
  expect chart.slice_at(34, -2)?.owner == :remainder([3, 4, 5])
  expect tap(chart, 35, -2) == "Rent" and tap(chart, 10, 5) == "Travel"
}

test "the earlier slice wins a tie" {
  var chart = reaching_chart()
  chart.show([500, 500, 0, 0, 0, 0])
  expect legend(chart) == "Rent 932, Food 932"
  for y in [-2, 65] {
    expect tap(chart, 30, y) == "Rent" and tap(chart, 28, y) == "Food"
  }
}

test "a slice of one pixel has its whole reach, and no more" {
  var chart = reaching_chart()
  chart.show([145_000, 52_340, 18_800, 0, 0, 20])
  expect chart.slices()[3].pixel_count == 1 and chart.anchor(:remainder) == (31, 0)
  expect tap(chart, 31, -4) == "Other" and tap(chart, 33, -2) == "Other"
  expect tap(chart, 32, -4) == "Rent" and tap(chart, 31, 12) == "Travel"
  expect tap(chart, 31, -5) == "nothing"
}

test "a slice that's leaving is within reach for as long as it's painted" {
  var chart = reaching_chart()
  chart.open_remainder(400ms)
  expect chart.slice_at(10, 5) is some(Slice { label: "Travel", amount: 18800, pixel_count: 0, .. })
  _ = chart.advance(400ms)
  expect tap(chart, 10, 5) == "Music"
}

test "the smallest slice is the one with the fewest pixels now, and not in the legend" {
  var chart = reaching_chart()
  chart.animate_to([500, 100, 400, 0, 0, 0])
  expect tap(chart, 10, 5) == "Travel"
}

test "an empty ring has nothing within reach" {
  var chart = reaching_chart()
  chart.show([0; 6])
  expect tap(chart, 58, 32) == "nothing" and tap(chart, 67, 32) == "nothing"
}

test "a tap on the ring's empty part counts as one in the hole does" {
  var chart = reaching_chart()
  chart.show([1, 0, 0, 0, 0, 0])
  chart.animate_to([0; 6], 400ms)
  _ = chart.advance(200ms)  // Rent still has the right half.
  expect chart.picture()[58 * 64 + 28] == (0xff00_0000 | Options {}.empty_color)
  expect tap(chart, 28, 58) == "Rent" and tap(chart, 27, 58) == "nothing"
}

test "there's no reach by default, and a reach changes nothing but taps" {
  var plain = spending_chart(), reaching = reaching_chart()
  expect tap(plain, 58, 32) == "Rent"
  expect tap(plain, 64, 32) == "nothing" and tap(plain, 34, -2) == "nothing"

  expect plain.picture() == reaching.picture() and plain.slices() == reaching.slices()
  expect flush(edit plain) == flush(edit reaching)
  for slice in plain.slices() {
    expect plain.anchor(slice.target()) == reaching.anchor(slice.target())
  }
}

test "a tap right on a slice names it, even beside a smaller one" {
  (plain, reaching) = (spending_chart(), reaching_chart(each(4, 100)))
  expect tap(reaching, 31, 5) == "Other" and tap(reaching, 32, 5) == "Rent"
  for offset, pixel in plain.picture() {
    (x, y) = (offset % 64, offset / 64)
    if pixel != 0 { expect reaching.slice_at(x, y) == plain.slice_at(x, y) }
  }
}

test "a reach is from 0 to 100" {
  expect Reach.of(-1) is none and Reach.of(101) is none
  chart = reaching_chart(100)
  expect tap(chart, 163, 32) == "Rent" and tap(chart, 164, 32) == "nothing"
  expect tap(chart, 32, 32) == "Other"
}
