// Animates three months of spending and then explores the last one, in a terminal that has 24-bit
// color.
import ringchart { Category, Chart, Color, Options, Ring, blend }

const diameter = 40
const reach = 4
const background: Color = 0x14181f
const pointer: Color = 0xffffff
const fingertip: Color = 0xffe14d
const frame_time = 20ms

// It's in the hole, and nearest to Rent, but Other is within reach too and is harder to hit.
const near_miss: (Int, Int) = (21, 9)

const categories: List<Category> = [
  Category { label: "Rent", color: 0x4f8ff7 },
  Category { label: "Groceries", color: 0x3fc380 },
  Category { label: "Travel", color: 0xf5a623 },
  Category { label: "Gifts", color: 0xef5b7c },
  Category { label: "Coffee", color: 0xa678e8 },
]

// Each month has an amount for each category, in cents.
const months: List<(Text, List<Int>)> = [
  ("October", [120_000, 46_250, 18_000, 1_500, 900]),
  ("November", [120_000, 39_900, 96_000, 0, 11_400]),
  ("December", [120_000, 61_075, 1_200, 58_000, 650]),
]

fn main() {
  var chart = Chart.new(Ring.new(diameter, 8), categories, Options { reach })
  Console.print("\u{1b}[2J")  // Clears the screen.
  for (month, amounts) in months {
    chart.animate_to(amounts, 800ms)
    play(edit chart, "{month}, in {chart.pixel_count()} pixels")
  }

  explore(edit chart)
  for (x, y) in [(36, 20), (19, 2), near_miss, (20, 20)] {
    Console.print("A tap at ({x}, {y}) finds {chart.slice_at(x, y)?.label else "nothing"}")
  }
}

fn explore(edit chart: Chart) {
  for (action, (x, y)) in [("Tap", (36, 20)), ("A near miss finds", near_miss)] {
    if chart.slice_at(x, y) is some(tapped) {
      chart.select(tapped.target())
      play(edit chart, "{action} {tapped.label}", finger: (x, y))
    }
  }

  chart.open_remainder(800ms)
  play(edit chart, "Open Other")
  chart.select(:category(4))
  play(edit chart, "Select Coffee")
  chart.close_remainder(800ms)
  play(edit chart, "Close, with Coffee selected")
  chart.clear_selection()
  play(edit chart, "Clear the selection")
}

// Draws frames until the chart is at rest, and then pauses.
fn play(edit chart: Chart, title: Str, finger: (Int, Int)? = none) {
  draw(chart, title, finger)
  while chart.is_animating() {
    _ = Timer.sleep(frame_time)
    _ = chart.advance(frame_time)
    draw(chart, title, finger)
  }

  _ = Timer.sleep(1s)
}

// A character shows two pixels: its upper half block is one, and its background is the other.
fn draw(chart: Chart, title: Str, finger: (Int, Int)?) {
  captions = legend(chart, title)
  tip = tooltip(chart)
  var screen = "\u{1b}[H"  // Moves to the top left.
  for row in 0..diameter / 2 {
    for x in 0..diameter {
      upper = color_at(x, 2 * row, chart, tip, finger)
      lower = color_at(x, 2 * row + 1, chart, tip, finger)
      screen.add("\u{1b}[38;2;{channels(upper)};48;2;{channels(lower)}m▀")
    }

    screen.add("\u{1b}[0m  {captions.get(row) else ""}\u{1b}[K\n")
  }

  Console.print("{screen}{tip?.line else ""}\u{1b}[K")
}

// A dot on the highlighted slice, and a line of text below the ring that points up at it.
type Tooltip { dot: (Int, Int), line: Text }

fn tooltip(chart: Chart) -> Tooltip? {
  slice = try chart.highlighted()
  (x, y) = try chart.anchor(slice.target())
  Tooltip { dot: (x, y), line: "{" ".repeat(x)}↑ {slice.label}, {dollars(slice.amount)}" }
}

fn color_at(x: Int, y: Int, chart: Chart, tip: Tooltip?, finger: (Int, Int)?) -> Color {
  if finger == (x, y) { return fingertip }
  if tip?.dot == (x, y) { pointer } else { blend(chart.picture()[y * diameter + x], background) }
}

fn legend(chart: Chart, title: Str) -> List<Text> {
  var lines: List<Text> = [title, "{dollars(chart.total())} at depth {chart.depth()}", ""]
  for slice in chart.slices() {
    swatch = "\u{1b}[38;2;{channels(slice.color)}m██\u{1b}[0m"
    amount = dollars(slice.amount).pad_start(9)
    lines.push("{swatch} {slice.label.pad_end(10)}{amount}  {slice.pixel_count} px")
  }

  lines
}

fn dollars(cents: Int) -> Text { "${cents / 100}.{(cents % 100).zero_pad(2)}" }

fn channels(color: Color) -> Text { "{color >> 16};{(color >> 8) & 0xff};{color & 0xff}" }
