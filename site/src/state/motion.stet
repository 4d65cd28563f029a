// Calls `show` on each frame, with a share that eases from 0 up to exactly 1.
pub fn animate(duration: Duration, show: fn(F64)) {
  if not Window.matches_media("(prefers-reduced-motion: reduce)") {
    start = await Window.next_frame()
    loop {
      share = (await Window.next_frame() - start) / F64(duration.ms())
      if share >= 1.0 { break }
      show(share * share * (3.0 - 2.0 * share))
    }
  }

  show(1.0)
}
