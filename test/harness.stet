// What the scripts here and in slow/ share. A script runs the optimized package, on inputs that are
// too large for a test or that have a time limit. This file has no `main`, so it isn't one itself.

// Ends the script if the check fails.
pub fn check(what: Str, holds: Bool) {
  if not holds { panic("wrong: {what}") }
  Console.print("right: {what}")
}

// A busy machine gets three tries at a tight time limit.
pub fn within_three_tries(holds: fn() -> Bool) -> Bool { [1, 2, 3].any(_ => holds()) }

// Returns how long the work takes, which is a mean if it's too quick to time once. The work says
// whether its answer is right, which also keeps it from being dropped.
pub fn seconds_for(work: fn() -> Bool) -> F64 {
  start = Clock.monotonic()
  var rounds = 0
  while rounds == 0 or Clock.monotonic() - start < 10ms {
    if not work() { panic("the work that was timed went wrong") }
    rounds += 1
  }

  (Clock.monotonic() - start).float_seconds() / F64(rounds)
}
