// Takes a step this many times, and prints and returns its mean time in microseconds. That isn't a
// Duration, since some steps take less than one.
pub fn timed<E>(label: Str, count: Int, step: fn(Int) fails E) -> F64 {
  start = Clock.monotonic()
  for turn in 0..count { step(turn) }
  mean = F64((Clock.monotonic() - start).micros()) / F64(count)
  Console.print("{label.pad_end(60)}{mean.to_fixed(2).pad_start(10)} µs")
  mean
}
