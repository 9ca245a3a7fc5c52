import system { FakeLog, FakeStdout }

test "the demo's path is on its detour before Seattle hears of the cut" {
  var stdout = FakeStdout.new()
  expect (with Console = edit stdout, Log = FakeLog.new() { main() }) == 0
  expect stdout.out.utf8_lossy().lines() == [
    "Reserved 40 Gb/s from Seattle to New York",
    "  protected: Seattle -[2]-> Denver -[3]-> Chicago -[1]-> New York",
    "At 50ms, the cable from Denver to Chicago is cut",
    "  on_detour: Seattle -[2]-> Denver -[3, 3]-> Dallas -[3]-> Chicago -[1]-> New York",
    "At 61ms, Seattle hears of it",
    "At 123ms, a new route is ready, and traffic moves",
    "  protected: Seattle -[4]-> Denver -[5]-> Dallas -[4]-> Atlanta -[2]-> New York",
    "192 packets arrived, and the 8 that were on the cable were lost",
  ]
}
