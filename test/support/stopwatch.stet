// How the scripts measure time.

pub fn time_taken<E>(work: fn() fails E) -> Duration fails E {
  started = Clock.monotonic()
  work()
  Clock.monotonic() - started
}

// A busy machine can spoil one measurement, so a script only fails if three in a row are slow.
pub fn in_three_tries<E>(is_quick: fn() -> Bool fails E) -> Bool fails E {
  for _ in 0..3 {
    if is_quick() { return true }
  }

  false
}
