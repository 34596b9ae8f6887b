// Returns what `work` returned, and how long it took.
pub fn timed<T, E>(work: fn() -> T fails E) -> (T, Duration) {
  began = Clock.monotonic()
  answer = work()
  (answer, Clock.monotonic() - began)
}
