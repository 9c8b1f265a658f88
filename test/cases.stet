// What the scripts in this folder share. It has no main, so it isn't run itself.

import tasks

data Mismatch { shape: Text }

// Runs a case within the limits, and prints how long it took. It fails unless the case returns
// true.
pub fn run_case<E: Copy>(
  shape: Str,
  limits: tasks.Limits,
  is_right: concurrent fn() -> Bool fails E,
) fails E | Mismatch | tasks.StopReport {
  Console.print(shape)
  start = Clock.monotonic()
  if not tasks.isolated(limits, is_right) { fail Mismatch { shape } }
  Console.print("  {Clock.monotonic() - start}")
}
