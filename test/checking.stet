// Runs and times the checks in large.stet.

import influence { Problem }

pub data Wrong { network: Text }
pub data TooSlow { job: Text, took: Duration, allowed: Duration }

pub fn check(name: Str, is_right: fn() -> Bool fails Problem) {
  start = Clock.monotonic()
  if not is_right() { fail Wrong { network: name } }
  Console.print("{name}: {(Clock.monotonic() - start).ms()} ms")
}

// The fastest of three runs, since a busy machine can delay any one. A long run needs no other.
pub fn time_of(job: fn() fails Problem) -> Duration {
  var fastest = 24h
  for _ in 0..3 {
    start = Clock.monotonic()
    job()
    fastest = min(fastest, Clock.monotonic() - start)
    if fastest > 1s { break }
  }

  fastest
}

// Allows ten times what's expected, so only a job that grows faster than it should is too slow.
pub fn check_time(job: Str, took: Duration, expected: Duration) {
  allowed = expected * 10
  if took > allowed { fail TooSlow { job, took, allowed } }
  Console.print("{job}: {took.ms()} ms, of {allowed.ms()} allowed")
}
