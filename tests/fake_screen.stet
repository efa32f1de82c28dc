// An app's screen that can fail partway through a flush. It isn't in a .tests file, since the
// scripts in test/ use it too.
import ringchart { Chart }

pub data FakeScreen {
  diameter: Int,
  pixels: List<u32>,

  // The column, row and pixel that the last flush passed on each call, even one that was refused.
  offered: List<(Int, Int, u32)> = [],
}

pub data Busy {}

pub fn FakeScreen.new(diameter: Int) -> FakeScreen {
  FakeScreen { diameter, pixels: List.filled(diameter * diameter, u32(0)) }
}

// Flushes the chart, refusing any pixel past the limit. Returns how many pixels it took.
pub fn FakeScreen.flush(edit self, edit chart: Chart, limit: Int? = none) -> Int fails Busy {
  @offered.clear()

  // The package's `must not panic` covers this closure, so the pixels are drawn afterward.
  chart.flush((x, y, pixel) => {
    is_full = @offered.size == limit
    @offered.push((x, y, pixel))
    if is_full { fail Busy {} }
  }) catch busy {
    @draw_first(@offered.size - 1)
    fail busy
  }

  @draw_first(@offered.size)
  @offered.size
}

fn FakeScreen.draw_first(edit self, count: Int) {
  for (x, y, pixel) in @offered[..count] { @pixels[y * @diameter + x] = pixel }
}
