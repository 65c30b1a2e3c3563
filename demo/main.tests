import system { FakeLog, FakeStdout }

test "the demo prints the odds that counting every case gives" {
  var stdout = FakeStdout.new()
  code = with Console = edit stdout, Log = FakeLog.new() { main() }
  expect code == 0
  expect stdout.out.utf8_lossy().lines() == [
    "An attack wounds with chance 85/324.",
    "It makes 485/648 wounds on average.",
    "An unaffected daughter of two carriers is \{(healthy, healthy): 1/3, (healthy, faulty): 2/3}.",
    "Her child with a carrier is affected with chance 1/6.",
  ]
}
