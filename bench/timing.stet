// Times work, for the benchmarks and for test/speed.stet.

pub fn time(work: fn()) -> Duration {
  start = Clock.monotonic()
  work()
  Clock.monotonic() - start
}
