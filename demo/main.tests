import system { FakeLog, FakeStdout }

test "an input leaves the mix and the display when its fader is pulled down" {
  var stdout = FakeStdout.new()
  code = with Console = edit stdout, Log = FakeLog.new() { main() }
  expect code == 0
  expect stdout.out.utf8_lossy().lines() == [
    "output 100 mixes to [0.21875, 0.4375, 0.65625, 0.875]",
    "output 100 mixes to [0.875, 0.875, 0.875, 0.875]",
    "  input 12 at 0.0 dB",
    "  input 13 at -6.0 dB",
    "  input 4000 at -12.0 dB",
    "output 100 mixes to [0.8125, 0.75, 0.6875, 0.625]",
    "output 100 mixes to [0.625, 0.625, 0.625, 0.625]",
    "  input 12 at 0.0 dB",
    "  input 4000 at -12.0 dB",
  ]
}
