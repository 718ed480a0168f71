import system { FakeStdout }

// The count and the offsets were worked out with Python's exact fractions.
test "the demo finds the pulse at phase 0.4, and numbers its arrivals" {
  set_time_limit(120s)
  var stdout = FakeStdout.new()
  code = with Console = edit stdout { main() }
  expect code == 0

  output = stdout.out.utf8_lossy()
  lines = output.lines()

  expect lines[0] == "By MJD 61000 the star has turned 610088565082.79729111040000000000 times."
  expect lines[3..3 + bins].max_by(line => line.size) is some(peak) and peak.starts_with("0.38 ")
  expect lines.last_items(3) == [
    "MJD 61000.25 ± 2e-6 s: turn 610102430732, offset -686.741 µs",
    "MJD 61001.5 ± 2e-6 s: turn 610171758975, offset 573.604 µs",
    "MJD 61001.5 ± 700e-6 s: turn 610171758975, offset 573.604 µs (ambiguous)",
  ]
}
