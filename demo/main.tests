import system { FakeLog, FakeStdout }

test "the radio sees each finished order, and the refused picture arrives in the end" {
  var stdout = FakeStdout.new()
  code = with Console = edit stdout, Log = FakeLog.new() { main() }
  expect code == 0

  printed = stdout.out.utf8_lossy()
  expect printed.count("The change to slot 5 is refused") == 1
  var orders = printed.lines().filter_map(line => line.cut_text("the radio sees ").1)
  orders.dedup()
  expect orders == [
    "nothing",
    "storm@15 moon@25 crater@40 dunes@90",
    "geyser@5 storm@15 moon@25 crater@40",
    "geyser@5 storm@15 moon@25 ridge@30 crater@40",
  ]
}
