// Animates three months of spending, in a terminal that has 24-bit color.
import ringchart { Category, Chart, Color, Ring, blend }

const diameter = 40
const background: Color = 0x14181f
const frame_time = 20ms

const categories: List<Category> = [
  Category { label: "Rent", color: 0x4f8ff7 },
  Category { label: "Groceries", color: 0x3fc380 },
  Category { label: "Travel", color: 0xf5a623 },
  Category { label: "Gifts", color: 0xef5b7c },
  Category { label: "Coffee", color: 0xa678e8 },
]

// Each month has an amount for each category, in cents.
const months: List<(Text, List<Int>)> = [
  ("October", [120_000, 46_250, 18_000, 1_500, 900]),
  ("November", [120_000, 39_900, 96_000, 0, 11_400]),
  ("December", [120_000, 61_075, 1_200, 58_000, 650]),
]

fn main() {
  var chart = Chart.new(Ring.new(diameter, 8), categories)
  Console.print("\u{1b}[2J")  // Clears the screen.
  for (month, amounts) in months {
    chart.animate_to(amounts, 800ms)
    while chart.is_animating() {
      _ = chart.advance(frame_time)
      draw(chart, month)
      _ = Timer.sleep(frame_time)
    }

    _ = Timer.sleep(1s)
  }

  for (x, y) in [(36, 20), (19, 2), (20, 20)] {
    Console.print("A tap at ({x}, {y}) finds {chart.slice_at(x, y)?.label else "nothing"}")
  }
}

// A character shows two pixels: its upper half block is one, and its background is the other.
fn draw(chart: Chart, month: Str) {
  picture = chart.picture()
  captions = legend(chart, month)
  var screen = "\u{1b}[H"  // Moves to the top left.
  for row in 0..diameter / 2 {
    for x in 0..diameter {
      upper = blend(picture[2 * row * diameter + x], background)
      lower = blend(picture[(2 * row + 1) * diameter + x], background)
      screen.add("\u{1b}[38;2;{channels(upper)};48;2;{channels(lower)}m▀")
    }

    screen.add("\u{1b}[0m  {captions.get(row) else ""}\u{1b}[K\n")
  }

  Console.print(screen)
}

fn legend(chart: Chart, month: Str) -> List<Text> {
  var lines: List<Text> = ["{month}, in {chart.pixel_count()} pixels", ""]
  for slice in chart.slices() {
    swatch = "\u{1b}[38;2;{channels(slice.color)}m██\u{1b}[0m"
    dollars = "${slice.amount / 100}.{(slice.amount % 100).zero_pad(2)}"
    lines.push("{swatch} {slice.label.pad_end(10)}{dollars.pad_start(9)}  {slice.pixel_count} px")
  }

  lines
}

fn channels(color: Color) -> Text { "{color >> 16};{(color >> 8) & 0xff};{color & 0xff}" }
