// Animations that are redirected, or have nowhere to go, as an app sees them.
import ringchart { Chart, Ring, Slice }
import ./helpers { flush, flushed_chart, numbered, painted, spending }

const rent_color = 1

test "closing halfway through an opening turns back from there, at speed" {
  var chart = flushed_chart()
  chart.open_remainder(400ms)
  _ = chart.advance(200ms)
  expect painted(chart, rent_color) == 617

  halfway = copy chart.picture()
  chart.close_remainder(400ms)
  expect chart.depth() == 0 and chart.total() == 219_009 and chart.picture() == halfway

  _ = chart.advance(200ms)
  expect painted(chart, rent_color) == 1080
  _ = chart.advance(200ms)
  expect not chart.is_animating() and chart.picture() == flushed_chart().picture()
  expect flush(edit chart).is_empty()
}

test "new amounts that lead to the same boundaries keep the animation's timing" {
  var chart = flushed_chart()
  chart.animate_to([1, 1, 0, 0, 0, 0], 400ms)
  _ = chart.advance(200ms)
  expect painted(chart, rent_color) == 1083

  chart.animate_to([50, 50, 0, 0, 0, 0], 10s)
  expect chart.total() == 100
  _ = chart.advance(199ms)
  expect chart.is_animating()
  _ = chart.advance(1ms)
  expect not chart.is_animating() and painted(chart, rent_color) == 932
}

test "amounts in the same proportions change the legend, and start no animation" {
  var chart = flushed_chart()
  chart.animate_to(spending.map(amount => 2 * amount), 400ms)
  expect not chart.is_animating() and chart.total() == 438_018
  expect chart.slices()[3] is Slice { label: "Other", amount: 5738, pixel_count: 24, .. }
  expect flush(edit chart).is_empty()
}

test "after a stall, the next animation takes one step at once and then waits for its curve" {
  var chart = Chart.new(Ring.new(64, 10), numbered(2))
  chart.show([100, 900])
  expect painted(chart, 1) == 186
  chart.animate_to([910, 100], 66s)
  expect chart.advance(1ms) == 0

  chart.animate_to([900, 100], 66s)
  expect chart.advance(1ms) == 1
  expect chart.advance(1ms) == 0
  expect painted(chart, 1) == 187
}
