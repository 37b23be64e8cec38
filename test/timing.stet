// Other scripts run beside one that times something, so it takes the best of many short times.

// Times this many calls of `work` together, and keeps that time if it's the best so far.
pub fn keep_best<E>(edit best: Duration, calls: Int, work: fn() fails E) fails E {
  start = Clock.monotonic()
  for _ in 0..calls { work() }
  best = min(best, Clock.monotonic() - start)
}
