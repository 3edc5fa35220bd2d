// Times an animation by its frames.
pub data Stopwatch { seconds: F64 = 0.0, last_frame: F64? = none }

// A hidden tab gets no frames, so a long gap counts as a short one.
const longest_gap_ms = 250.0

pub fn Stopwatch.tick(edit self, frame_ms: F64) {
  @seconds += min(frame_ms - (@last_frame else frame_ms), longest_gap_ms) / 1000.0
  @last_frame = frame_ms
}
