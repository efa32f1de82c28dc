import system { FakeLog, FakeStdout }

test "the demo ends on December, with its small categories combined" {
  var stdout = FakeStdout.new()
  code = with Console = edit stdout, Log = FakeLog.new() { main() }
  expect code == 0
  printed = stdout.out.utf8_lossy()
  expect printed.contains("Other        $18.50")
  expect printed.ends_with("""
    A tap at (36, 20) finds Rent
    A tap at (19, 2) finds Other
    A tap at (21, 9) finds Other
    A tap at (20, 20) finds nothing

    """)
}

test "the demo opens the remainder, and points at each slice that it highlights" {
  var stdout = FakeStdout.new()
  _ = with Console = edit stdout, Log = FakeLog.new() { main() }
  printed = stdout.out.utf8_lossy()
  frames = printed.split_text("\u{1b}[H").list()
  for (title, total, tip) in [
    ("Tap Rent", "$2409.25 at depth 0", "↑ Rent, $1200.00"),
    ("A near miss finds Other", "$2409.25 at depth 0", "↑ Other, $18.50"),
    ("Open Other", "$18.50 at depth 1", ""),
    ("Select Coffee", "$18.50 at depth 1", "↑ Coffee, $6.50"),
    ("Close, with", "$2409.25 at depth 0", "↑ Other, $18.50"),
    ("Clear", "$2409.25 at depth 0", ""),
  ] {
    frame = frames.last_where(frame => frame.contains(title)) else panic("{title} is missing")
    expect frame.contains(total) and frame.contains(tip)
    expect frame.count("↑") == Int(tip != "") and frame.count(channels(pointer)) == Int(tip != "")
  }
}

test "the demo marks a near miss, which is off the ring" {
  var stdout = FakeStdout.new()
  _ = with Console = edit stdout, Log = FakeLog.new() { main() }
  printed = stdout.out.utf8_lossy()
  frame = printed.split_text("\u{1b}[H").first_where(frame => frame.contains("A near miss"))
    else panic("the near miss is missing")
  (x, y) = near_miss
  cells = frame.lines()[y / 2].split_text("▀").list()
  expect cells[x].contains(channels(fingertip)) and frame.count(channels(fingertip)) == 1
  expect Chart.new(Ring.new(diameter, 8), categories).picture()[y * diameter + x] == 0
}
