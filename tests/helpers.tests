// The charts and steps that several files of tests share.
import ringchart { Category, Chart, Color, Options, Ring, Target }
import ./fake_screen { FakeScreen }

pub const labels: List<Text> = ["Rent", "Food", "Travel", "Coffee", "Music", "Stamps"]
pub const spending: List<Int> = [145_000, 52_340, 18_800, 1_850, 999, 20]

pub const rent: Target = :category(0)
pub const food: Target = :category(1)
pub const travel: Target = :category(2)
pub const coffee: Target = :category(3)
pub const stamps: Target = :category(5)

// Category i has the color i + 1.
pub fn spending_chart(options: Options = Options {}) -> Chart {
  categories = List.filled_by(labels.size, i => Category { label: labels[i], color: u32(i + 1) })
  var chart = Chart.new(Ring.new(64, 10), categories, options)
  chart.show(spending)
  expect legend(chart) == "Rent 1234, Food 446, Travel 160, Other 24"
  expect chart.depth() == 0 and chart.total() == 219_009
  chart
}

pub fn flushed_chart() -> Chart {
  var chart = spending_chart()
  expect flush(edit chart).size == 1864
  chart
}

// Flushes to a screen that takes everything, and returns each column, row and pixel that was sent.
pub fn flush(edit chart: Chart) -> List<(Int, Int, u32)> {
  var screen = FakeScreen.new(64)
  _ = screen.flush(edit chart)
  screen.offered
}

// Each slice's label and size.
pub fn legend(chart: Chart) -> Text {
  chart.slices().map(slice => "{slice.label} {slice.pixel_count}").join(", ")
}

// Category i has the color i + 1.
pub fn numbered(count: Size) -> List<Category> {
  List.filled_by(count, i => Category { label: "category {i}", color: u32(i + 1) })
}

// How many of the picture's pixels have this color.
pub fn painted(chart: Chart, color: Color) -> Int {
  chart.picture().count(pixel => pixel != 0 and (pixel & 0xff_ffff) == color)
}

// A call on a chart of four categories.
pub type Step = show([u8; 4]) | animate_to([u8; 4]) | advance(u8) | flush

// Takes a step, and returns how many pixels it said that it rewrote or sent.
pub fn play(step: Step, edit chart: Chart) -> Int {
  var count = 0
  match step {
    :show(amounts) => chart.show(amounts.map(amount => Int(amount)))
    :animate_to(amounts) => chart.animate_to(amounts.map(amount => Int(amount)))
    :advance(ms) => count = chart.advance(Duration.from_ms(ms))
    :flush => chart.flush((_, _, _) => { count += 1 })
  }

  count
}
