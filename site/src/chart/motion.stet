// Calls `show` on each frame, with a progress that eases from 0 to exactly 1. For someone who has
// asked for less motion, it goes straight to the end.
pub fn animate(time: Duration, show: fn(F64)) {
  if not Window.matches_media("(prefers-reduced-motion: reduce)") {
    start = await Window.next_frame()
    loop {
      now = await Window.next_frame()
      progress = (now - start) / F64(time.ms())
      if progress >= 1.0 { break }
      show(progress * progress * (3.0 - 2.0 * progress))
    }
  }

  show(1.0)
}
