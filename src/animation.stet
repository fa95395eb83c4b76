// The timing of what moves by itself. `now` is the time since the program started.
import ./app { App }
import ./grid
import ./picture
import ./sight

pub const frame_time = 60ms
const glide_time = 300ms

// Whether the screen has to be drawn again, even if no key is pressed.
pub fn is_animating(state: App, now: Duration) -> Bool {
  if state.day.is_over() {
    return uncovered_metres(state, now) < grid.columns + grid.rows
  }

  now - state.news_time < glide_time or picture.is_moving(sight.look(state.day))
}

// When the day is over, the trenches spread out from the last hole.
pub fn uncovered_metres(state: App, now: Duration) -> Int {
  (now - state.news_time).ms() / frame_time.ms()
}

// After a move, the picture glides to the camera's new place.
pub fn lens_lag(state: App, now: Duration) -> F64 {
  remaining = max(1.0 - (now - state.news_time).float_seconds() / glide_time.float_seconds(), 0.0)
  metres = match state.news {
    :did(:pushed(_)) => 1.0
    :did(:pulled(_)) => -0.6
    :did(:twisted | :stuck(_)) => -0.15
    else => 0.0
  }

  metres * remaining * remaining
}
