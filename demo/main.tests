import system { FakeLog, FakeStdout }

test "the demo ends on December, with its small categories combined" {
  var stdout = FakeStdout.new()
  code = with Console = edit stdout, Log = FakeLog.new() { main() }
  expect code == 0
  printed = stdout.out.utf8_lossy()
  expect printed.contains("Other        $18.50")
  expect printed.ends_with("""
    A tap at (36, 20) finds Rent
    A tap at (19, 2) finds Other
    A tap at (20, 20) finds nothing

    """)
}
