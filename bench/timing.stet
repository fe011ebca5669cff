// Times the benches' work. Times go to the log, so that what a bench prints is the same every run.

pub fn timed<T: Owned, E>(name: LogLine, work: fn() -> T fails E) -> T fails E {
  start = Clock.monotonic()
  answer = work()
  Log.line("{name}: {(Clock.monotonic() - start).ms()} ms")
  answer
}
