// Animation that respects a wish for less of it.

pub fn prefers_stillness() -> Bool { Window.matches_media("(prefers-reduced-motion: reduce)") }

// Calls `show` once a frame, with a share that eases from 0 to exactly 1.
pub fn ease(time: Duration, show: fn(F64)) {
  if not prefers_stillness() {
    start = await Window.next_frame()
    loop {
      share = (await Window.next_frame() - start) / F64(time.ms())
      if share >= 1.0 { break }
      show(share * share * (3.0 - 2.0 * share))
    }
  }

  show(1.0)
}

// Calls `advance` once a frame for ever, with the seconds that have passed.
pub fn keep_moving(advance: fn(F64)) {
  var last_frame = await Window.next_frame()
  loop {
    now = await Window.next_frame()

    // A hidden tab gets no frames, and shouldn't leap ahead when it's shown again.
    advance(min(now - last_frame, 100.0) / 1000.0)
    last_frame = now
  }
}
