// Flushing to screens that fall behind or are drawn over, as an app sees it.
import ringchart { Category, Chart, Options, Ring, Target }
import tasks

const labels: List<Text> = ["Rent", "Food", "Travel", "Coffee", "Music", "Stamps"]
const food: Target = :category(1)

fn spending_chart() -> Chart {
  categories = List.filled_by(labels.size, i => Category { label: labels[i], color: u32(i + 1) })
  var chart = Chart.new(Ring.new(64, 10), categories, Options { reach: 4 })
  chart.show([145_000, 52_340, 18_800, 1_850, 999, 20])
  chart
}

type App { chart: Chart, screen: List<u32> = List.filled(64 * 64, u32(0)) }

fn flushed_app() -> App {
  var app = App { chart: spending_chart() }
  expect app.flush() == 1864
  app
}

data Busy {}

// The screen refuses any pixel past the limit. Returns how many it took.
fn App.flush(edit self, limit: Int? = none) -> Int {
  var taken = 0
  @chart.flush((x, y, pixel) => {
    if taken == limit { fail Busy {} }
    @screen[y * 64 + x] = pixel
    taken += 1
  })

  taken
}

fn App.is_up_to_date(self) -> Bool { @screen == @chart.picture() }

test "a flush carries on from where the last one failed" {
  var app = flushed_app()
  app.chart.select(food)
  expect app.flush(limit: 1000) fails Busy {}
  expect app.flush(limit: 1000) == 418
  expect app.is_up_to_date()
  expect app.flush(limit: 1000) == 0
}

test "a new chart reaches a slow screen a part at a time" {
  var app = App { chart: spending_chart() }
  for _ in 0..3 { expect app.flush(limit: 500) fails Busy {} }
  expect app.flush(limit: 500) == 364
  expect app.is_up_to_date()
}

test "undoing a change that was partly sent owes that part, and the pixel that failed" {
  var app = flushed_app()
  app.chart.select(food)
  expect app.flush(limit: 1000) fails Busy {}
  app.chart.clear_selection()
  expect app.flush() == 1001
  expect app.is_up_to_date()
}

test "a screen that fell behind an animation catches up at rest" {
  var app = flushed_app()
  app.chart.open_remainder(400ms)
  while app.chart.is_animating() {
    _ = app.chart.advance(16ms)
    _ = app.flush(limit: 50) catch _ {}
  }

  for _ in 0..38 {
    _ = app.flush(limit: 50) catch _ {}
  }

  expect app.is_up_to_date()
}

test "a flush that's cut off by a deadline owes the pixel that it was sending, and the rest" {
  var app = flushed_app()
  app.chart.select(food)
  expect tasks.within(1_000_500us, () => app.chart.flush((x, y, pixel) => {
    app.screen[y * 64 + x] = pixel
    _ = tasks.sleep(1ms)
    if tasks.is_canceled() { fail Busy {} }
  })) fails Busy {}

  is_undone = each(false, true)
  if is_undone { app.chart.clear_selection() }
  expect app.flush() == if is_undone { 1001 } else { 418 }
  expect app.is_up_to_date()
}

fn App.color_at(self, x: Int, y: Int) -> u32 { @screen[y * 64 + x] & 0xff_ffff }

test "going back to a saved chart leaves the screen right, once the chart is told" {
  var app = flushed_app()
  saved = copy app.chart
  app.chart.open_remainder(0s)
  _ = app.flush()
  app.chart = saved
  expect app.chart.slice_at(58, 32)?.label == "Rent"
  expect labels[app.color_at(58, 32) - 1] == "Coffee"

  for _ in 0..each(1, 2) { app.chart.forget_screen() }
  expect app.flush() == 1864
  expect labels[app.color_at(58, 32) - 1] == "Rent" and app.is_up_to_date()
  expect app.flush() == 0
}

test "forgetting the screen changes no frame, tap, anchor or selection" {
  var app = flushed_app()
  app.chart.select(food)
  app.chart.animate_to([45_000, 152_340, 900, 11_850, 999, 20])
  var untold = copy app.chart
  while untold.is_animating() {
    app.chart.forget_screen()
    expect app.chart.advance(16ms) == untold.advance(16ms)
    expect app.chart.picture() == untold.picture()
    expect app.chart.is_animating() == untold.is_animating()
    expect app.chart.highlighted()?.label == "Food"
    for x in -5..69 { expect app.chart.slice_at(x, 5) == untold.slice_at(x, 5) }
    for slice in untold.slices() {
      expect app.chart.anchor(slice.target()) == untold.anchor(slice.target())
    }

    expect app.flush() == 1864
  }
}
