import system { FakeLog, FakeStdout }

test "the demo traces the town's water" {
  var stdout = FakeStdout.new()
  code = with Console = edit stdout, Log = FakeLog.new() { main() }
  expect code == 0
  line = each(
    "factory -> steam      10  river 0.35, wells 0.65",
    "No source feeds the loop through pond, fountain.",
    "river    10.50  21.00  28.00   7.00   3.50  70.00",
    "cost    66.00  246.00  228.00  44.00  61.00  645.00",
    "waterworks receives 80 and sends 79.5, a discrepancy of 0.5",
  )

  expect stdout.out.utf8_lossy().contains(line)
}
