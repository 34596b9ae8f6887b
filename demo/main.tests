import system { FakeLog, FakeStdout }

// The exact chances are 0.708 for rain, and 0.167 and 0.5 for clouds. Comparing the digits also
// shows when an edit changes the cases that a user gets from the same random numbers.
test "the demo prints the same estimates on every run" {
  var stdout = FakeStdout.new()
  code = with Console = edit stdout, Log = FakeLog.new() { main() }
  expect code == 0
  expect stdout.out.utf8_lossy().trim_end() == """
    Five days when the grass was wet:
      sky=cloudy, sprinkler=off, rain=yes, grass=wet
      sky=cloudy, sprinkler=off, rain=yes, grass=wet
      sky=clear, sprinkler=on, rain=no, grass=wet
      sky=clear, sprinkler=on, rain=no, grass=wet
      sky=cloudy, sprinkler=off, rain=yes, grass=wet
    The chance that it rained on such a day:
      forward   0.712, worth 12995 samples
      weighted  0.705, worth 14085 samples
      gibbs     0.704, worth 2946 samples
      warning: single-variable redraws may get trapped by the zeros in these tables: grass
    The chance of clouds when the sprinkler is on:
      observed  0.165, worth 13873 samples
      forced    0.500, worth 20000 samples
    """
}
