// Selecting, opening and anchors, as an app sees them.
import ringchart { Category, Chart, NothingOpen, Options, Ring, Slice }
import ./helpers { coffee, flush, flushed_chart, food, legend, rent, spending, stamps, travel }

fn pixel_at(chart: Chart, x: Int, y: Int) -> u32 { chart.picture()[y * 64 + x] }

test "selecting fades the other slices, and a flush sends only what differs" {
  var chart = flushed_chart()
  start = copy chart
  chart.select(food)
  expect chart.highlighted() == chart.slices()[1]
  expect pixel_at(start, 58, 32) == 0xff00_0001 and pixel_at(chart, 58, 32) == 0x5500_0001
  expect chart.slice_at(58, 32)?.label == "Rent"
  expect pixel_at(chart, 5, 30) == pixel_at(start, 5, 30)
  expect flush(edit chart).size == 1418

  chart.select(travel)
  expect flush(edit chart).size == 606

  chart.select(rent)
  chart.select(travel)
  expect flush(edit chart).size == 0

  chart.clear_selection()
  expect flush(edit chart).size == 1704
  expect chart.picture() == start.picture() and chart.highlighted() is none
}

test "a tapped slice can be selected" {
  var chart = flushed_chart()
  (x, y) = each((58, 32), (31, 0))
  tapped = chart.slice_at(x, y) else panic("a slice should be painted there")
  chart.select(tapped.target())
  expect chart.highlighted() == tapped
}

test "a selection follows its category into the remainder and out, and ends for good at 0" {
  var chart = flushed_chart()
  chart.select(travel)
  chart.show([145_000, 52_340, 900, 1_850, 999, 20])
  expect chart.highlighted() is some(Slice { label: "Other", amount: 3769, pixel_count: 35, .. })
  chart.show(spending)
  expect chart.highlighted()?.label == "Travel"

  chart.show([145_000, 52_340, 0, 1_850, 999, 20])
  expect chart.highlighted() is none
  chart.show(spending)
  expect chart.highlighted() is none and chart.picture() == flushed_chart().picture()
}

test "a refused selection says why, and leaves the old one" {
  var chart = flushed_chart()
  chart.show([145_000, 52_340, 18_800, 0, 0, 0])
  chart.select(food)
  before = copy chart
  expect chart.select(coffee) fails :not_in_legend(3)
  expect chart.select(:remainder) fails :no_remainder
  expect chart.select(:category(6)) fails :no_such_category(6)
  expect chart.select(:category(-1)) fails :no_such_category(-1)
  expect chart.highlighted()?.label == "Food" and chart.picture() == before.picture()
}

test "fading follows the legend before any frame" {
  var chart = flushed_chart()
  chart.select(travel)
  chart.animate_to([145_000, 52_340, 900, 1_850, 999, 20])
  expect chart.slice_at(22, 6)?.label == "Travel" and (pixel_at(chart, 22, 6) >> 24) == 85
  expect chart.slice_at(31, 5)?.label == "Other" and (pixel_at(chart, 31, 5) >> 24) == 255
}

test "a selection ends even if the new amounts move no boundary" {
  var chart = flushed_chart()
  chart.select(stamps)
  chart.animate_to([100_000, 52_340, 18_800, 1_500, 999, 20], each(0s, 400ms))
  before = legend(chart)
  chart.animate_to([100_000, 52_340, 18_800, 1_500, 1_019, 0])
  expect legend(chart) == before
  expect chart.highlighted() is none and (pixel_at(chart, 58, 32) >> 24) == 255
}

test "the empty part of a ring that's filling doesn't fade" {
  var chart = flushed_chart()
  chart.show([0; 6])
  chart.animate_to(spending)
  _ = chart.advance(200ms)
  chart.select(food)
  expect pixel_at(chart, 58, 32) == 0x5500_0001
  expect pixel_at(chart, 5, 30) == (0xff00_0000 | Options {}.empty_color)
}

test "the remainder opens twice, and closes back to the first picture" {
  var chart = flushed_chart()
  chart.open_remainder(0s)
  expect chart.depth() == 1 and chart.total() == 2869
  expect legend(chart) == "Coffee 1202, Music 649, Other 13"
  expect chart.slices()[2].owner == :remainder([5])

  chart.open_remainder(0s)
  expect chart.depth() == 2 and chart.total() == 20 and legend(chart) == "Stamps 1864"
  expect chart.open_remainder(0s) fails :no_remainder

  chart.close_remainder(0s)
  chart.close_remainder(0s)
  expect chart.picture() == flushed_chart().picture() and flush(edit chart).size == 0
  expect chart.close_remainder(0s) fails NothingOpen {}
}

test "an opening changes the legend at once, and the picture over its duration" {
  var chart = flushed_chart()
  chart.select(:remainder)
  chart.open_remainder(400ms)
  expect legend(chart) == "Coffee 1202, Music 649, Other 13"
  expect chart.highlighted() is none and chart.picture() == flushed_chart().picture()
  expect chart.slice_at(58, 32)
    is some(Slice { label: "Rent", amount: 145_000, pixel_count: 0, .. })
  expect chart.anchor(rent) is not none and chart.anchor(coffee) is none
  expect chart.select(rent) fails :not_in_legend(0)

  _ = chart.advance(400ms)
  expect not chart.is_animating() and chart.slice_at(58, 32)?.label == "Coffee"
  expect chart.anchor(rent) is none and chart.anchor(coffee) is not none
  expect chart.select(rent) fails :not_in_legend(0)
}

test "a selected category is followed between levels, until one leaves it out" {
  var chart = flushed_chart()
  duration = each(0s, 400ms)
  chart.select(coffee)
  expect chart.highlighted()?.label == "Other"
  chart.open_remainder(duration)
  expect chart.highlighted()?.label == "Coffee"
  chart.close_remainder(duration)
  expect chart.highlighted()?.label == "Other"

  for _ in 0..2 { chart.open_remainder(duration) }
  expect chart.highlighted() is none
  for _ in 0..2 { chart.close_remainder(duration) }
  expect chart.highlighted() is none
}

test "new amounts keep as much of the depth as they allow" {
  var chart = flushed_chart()
  for _ in 0..2 { chart.open_remainder(0s) }
  chart.show([145_000, 52_340, 18_800, 9_000, 999, 20])
  expect chart.depth() == 1 and chart.total() == 1019 and legend(chart) == "Music 1827, Stamps 37"

  chart.show([145_000, 52_340, 18_800, 0, 0, 0])
  expect chart.depth() == 0 and legend(chart) == "Rent 1251, Food 451, Travel 162"
  expect chart.open_remainder() fails :no_remainder
  expect chart.select(:remainder) fails :no_remainder

  chart.show(spending)
  expect chart.depth() == 0
}

test "new amounts end a selection of the remainder if they change the depth" {
  var chart = Chart.new(Ring.new(64, 10), alike(100))
  chart.show([1_000_000, 10_000] + List.filled(98, 1))
  chart.open_remainder(0s)
  chart.select(:remainder)
  chart.show([2_000_000, 10_000] + List.filled(98, 1))
  expect chart.depth() == 1 and chart.highlighted()?.amount == 98

  chart.show([1; 100])
  expect chart.depth() == 0 and legend(chart) == "Other 1864" and chart.highlighted() is none
}

test "amounts outside the open remainder are still checked" {
  var chart = flushed_chart()
  chart.open_remainder(0s)
  expect chart.show([-1, 52_340, 18_800, 1_850, 999, 20]) fails :negative(0)
  expect chart.show([Int.max_value(), 52_340, 18_800, 1_850, 999, 20]) fails :total_too_large
  expect chart.depth() == 1 and chart.total() == 2869
}

fn alike(count: Size) -> List<Category> { List.filled(count, Category { label: "Same", color: 1 }) }

test "a remainder that's the only slice can't be opened" {
  var chart = Chart.new(Ring.new(64, 10), alike(100))
  expect chart.open_remainder() fails :no_remainder

  chart.show([1; 100])
  expect legend(chart) == "Other 1864"
  expect chart.open_remainder() fails :only_slice
  expect chart.select(:category(100)) fails :no_such_category(100)
  expect chart.select(:category(-1)) fails :no_such_category(-1)
}

fn refusal<E: Shown>(call: fn() fails E) -> Text? {
  call() catch reason { return "{reason}" }
  none
}

test "each refusal says why in words" {
  var chart = flushed_chart()
  expect refusal(() => chart.select(:category(6))) == "there's no category at index 6"
  expect refusal(() => chart.close_remainder()) == "there's no open remainder to close"
  expect refusal(() => chart.show([145_000, -1, 18_800, 1_850, 999, 20]))
    == "the amount at index 1 is negative"

  chart.open_remainder()
  expect refusal(() => chart.select(rent)) == "no slice holds the category at index 0"

  chart.open_remainder()
  expect refusal(() => chart.open_remainder()) == "there's no remainder to open"
  expect refusal(() => chart.select(:remainder)) == "there's no remainder to select"
}

test "the remainder has an anchor however thin it is, and its members have none" {
  var chart = flushed_chart()
  expect chart.anchor(:remainder) is some((30 | 31, 3..=6))
  expect chart.anchor(coffee) is none

  chart.show([145_000, 52_340, 18_800, 0, 0, 20])
  expect chart.slices()[3].pixel_count == 1 and chart.anchor(:remainder) == (31, 0)
}

test "a category that doesn't exist has no anchor" {
  var chart = flushed_chart()
  if each(false, true) { chart.show([0; 6]) }
  expect chart.anchor(:category(each(Int.min_value(), -1, 6, 7, Int.max_value()))) is none
}
