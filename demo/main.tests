import system { FakeLog, FakeStdout }

test "both washes and the lone spin are announced, and no spin inside a wash is" {
  var stdout = FakeStdout.new()
  code = with Console = edit stdout, Log = FakeLog.new() { main() }
  expect code == 0
  expect stdout.out.utf8_lossy().lines() == [
    "wash at 29..77, distance 0.045",
    "spin at 102..114, distance 0.014",
    "wash at 135..149, distance 0.148",
  ]
}
