// Flushing to screens that fall behind or are drawn over, as an app sees it.
import ringchart { Chart, Options, Ring }
import tasks
import ./fake_screen { Busy, FakeScreen }
import ./helpers { Step, food, labels, numbered, play, spending_chart }

type App { chart: Chart, screen: FakeScreen }

fn new_app() -> App {
  App { chart: spending_chart(Options { reach: 4 }), screen: FakeScreen.new(64) }
}

fn flushed_app() -> App {
  var app = new_app()
  expect app.flush() == 1864
  app
}

fn App.flush(edit self, limit: Int? = none) -> Int { @screen.flush(edit @chart, limit) }

fn App.is_up_to_date(self) -> Bool { @screen.pixels == @chart.picture() }

test "a flush carries on from where the last one failed" {
  var app = flushed_app()
  app.chart.select(food)
  expect app.flush(limit: 1000) fails Busy {}
  expect app.flush(limit: 1000) == 418
  expect app.is_up_to_date()
  expect app.flush(limit: 1000) == 0
}

test "a new chart reaches a slow screen a part at a time" {
  var app = new_app()
  for _ in 0..3 { expect app.flush(limit: 500) fails Busy {} }
  expect app.flush(limit: 500) == 364
  expect app.is_up_to_date()
}

test "undoing a change that was partly sent owes that part, and the pixel that failed" {
  var app = flushed_app()
  app.chart.select(food)
  expect app.flush(limit: 1000) fails Busy {}
  app.chart.clear_selection()
  expect app.flush() == 1001
  expect app.is_up_to_date()
}

test "a pixel that's refused again and again is owed once, even if the change is undone" {
  var app = flushed_app()
  app.chart.select(food)
  for _ in 0..3 {
    expect app.flush(limit: 0) fails Busy {}
    expect app.screen.offered.size == 1
  }

  app.chart.clear_selection()
  expect app.flush() == 1
  expect app.flush(limit: 0) == 0
  expect app.screen.offered.is_empty()
}

test "a flush that fails partway through a fade is made good, even if the fade is undone" {
  var app = flushed_app()
  app.chart.select(food)
  expect app.flush(limit: 546) fails Busy {}
  expect app.screen.offered.find_where(((_, y, _)) => y == 40) == 546

  if each(false, true) { app.chart.clear_selection() }
  _ = app.flush()
  expect app.is_up_to_date()
}

test "a screen that failed partway through a move that's undone gets those pixels again" {
  var app = App { chart: Chart.new(Ring.new(9, 2), numbered(2)), screen: FakeScreen.new(9) }
  app.chart.show([1, 3])
  expect app.flush() == app.chart.pixel_count()

  app.chart.show([3, 1])
  expect app.flush(limit: 11) fails Busy {}
  expect app.screen.offered.find_where(((_, y, _)) => y == 8) == 11
  tried = app.screen.offered.map(((x, y, _)) => (x, y))

  app.chart.show([1, 3])
  _ = app.flush()
  expect app.screen.offered.map(((x, y, _)) => (x, y)) == tried
}

test "a flush leaves the screen right, wherever earlier ones failed" (rounds: [(Step, u8?); 12]) {
  var app = App { chart: Chart.new(Ring.new(13, 4), numbered(4)), screen: FakeScreen.new(13) }
  for (step, limit) in rounds {
    if step is not :flush { _ = play(step, edit app.chart) }
    _ = app.flush(limit.map(pixels => Int(pixels))) catch _ { continue }
    expect app.is_up_to_date()
  }
}

test "a screen that fell behind an animation catches up at rest" {
  var app = flushed_app()
  app.chart.open_remainder(400ms)
  while app.chart.is_animating() {
    _ = app.chart.advance(16ms)
    _ = app.flush(limit: 50) catch _ {}
  }

  for _ in 0..38 {
    _ = app.flush(limit: 50) catch _ {}
  }

  expect app.is_up_to_date()
}

test "a flush that's cut off by a deadline owes the pixel that it was sending, and the rest" {
  var app = flushed_app()
  app.chart.select(food)
  expect tasks.within(1_000_500us, () => app.chart.flush((x, y, pixel) => {
    app.screen.pixels[y * 64 + x] = pixel
    _ = tasks.sleep(1ms)
    if tasks.is_canceled() { fail Busy {} }
  })) fails Busy {}

  is_undone = each(false, true)
  if is_undone { app.chart.clear_selection() }
  expect app.flush() == if is_undone { 1001 } else { 418 }
  expect app.is_up_to_date()
}

fn App.color_at(self, x: Int, y: Int) -> u32 { @screen.pixels[y * 64 + x] & 0xff_ffff }

test "going back to a saved chart leaves the screen right, once the chart is told" {
  var app = flushed_app()
  saved = copy app.chart
  app.chart.open_remainder(0s)
  _ = app.flush()
  app.chart = saved
  expect app.chart.slice_at(58, 32)?.label == "Rent"
  expect labels[app.color_at(58, 32) - 1] == "Coffee"

  for _ in 0..each(1, 2) { app.chart.forget_screen() }
  expect app.flush() == 1864
  expect labels[app.color_at(58, 32) - 1] == "Rent" and app.is_up_to_date()
  expect app.flush() == 0
}

test "forgetting the screen partway through catching up owes the whole ring again" {
  var app = flushed_app()
  app.chart.select(food)
  expect app.flush(limit: 1000) fails Busy {}
  app.chart.forget_screen()
  expect app.flush(limit: 1000) fails Busy {}
  expect app.flush(limit: 1000) == 864
  expect app.is_up_to_date()
}

test "forgetting the screen changes no frame, tap, anchor or selection" {
  var app = flushed_app()
  app.chart.select(food)
  app.chart.animate_to([45_000, 152_340, 900, 11_850, 999, 20])
  var untold = copy app.chart
  while untold.is_animating() {
    app.chart.forget_screen()
    expect app.chart.advance(16ms) == untold.advance(16ms)
    expect app.chart.picture() == untold.picture()
    expect app.chart.is_animating() == untold.is_animating()
    expect app.chart.highlighted()?.label == "Food"
    for x in -5..69 { expect app.chart.slice_at(x, 5) == untold.slice_at(x, 5) }
    for slice in untold.slices() {
      expect app.chart.anchor(slice.target()) == untold.anchor(slice.target())
    }

    expect app.flush() == 1864
  }
}
