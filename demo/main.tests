import system { FakeLog, FakeStdout }

test "the demo prints a normalized state and both kinds of zero" {
  var stdout = FakeStdout.new()
  code = with Console = edit stdout, Log = FakeLog.new() { main() }
  expect code == 0
  printed = stdout.out.utf8_lossy()
  expect printed.contains("The probabilities total 1.")
  expect printed.contains("-1/5*sqrt(10) |3/2, 3/2>")
  expect printed.contains("two p electrons is 1/5, or 0.2.")
  expect printed.contains("(1 1 3; 0 0 0) is 0, because three coupled spins don't form a triangle")
  expect printed.contains("(3 3 2; 2 -2 0) is 0, because its terms cancel.")
  expect printed.contains("every spin 600 is -1.0398177834414402e-7.")
}
