// Draws the camera's monitor: its gauges, and what it sees.
import extra/tui { Frame, Style }
import ./camera { Camera }
import ./paint { muted, strong, warning }
import ./sight { Sight }
import ./words

pub const width = 30
const picture_rows = 12
const gauge_width = 11

pub fn draw(probe: Camera, seen: Sight) -> Frame {
  var frame = Frame.new((width, picture_rows + 6))
  put_gauges(edit frame, picture_rows, probe)
  put_captions(edit frame, picture_rows + 2, probe, seen)
  frame
}

fn put_gauges(edit frame: Frame, row: Int, probe: Camera) {
  frame.put(0, row, "Cable ", muted)
  frame.append(paint.gauge(probe.counter, camera.reel_metres, gauge_width), Style { color: :cyan })
  frame.append(" {probe.counter} m", strong)
  frame.append(" of {camera.reel_metres}", muted)

  is_tight = probe.drag() + 1 + camera.drag_per_bend > camera.max_drag
  frame.put(0, row + 1, "Drag  ", muted)
  frame.append(
    paint.gauge(probe.drag(), camera.max_drag, gauge_width),
    if is_tight { warning } else { Style { color: :yellow } },
  )
  if probe.snag > 0 { frame.append(" SNAGGED", warning) }
}

fn put_captions(edit frame: Frame, row: Int, probe: Camera, seen: Sight) {
  // Below ground, keeping track of the heading is the player's job.
  here = if probe.is_at_entry() {
    "{words.square(seen.squares[0])}, facing {probe.facing().name}"
  } else {
    words.joint(seen.squares[0])
  }

  frame.put(0, row, "Here: {here}", strong)
  frame.put(0, row + 1, words.ahead(seen), Style {})
  if seen.tap is some(room) {
    style = if seen.flow is :dry { muted } else { Style { color: paint.dye_color(room) } }
    frame.put(0, row + 2, words.flow(seen), style)
  }
}
