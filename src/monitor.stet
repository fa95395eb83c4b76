// Draws the camera's monitor: its picture, its gauges and its captions.
import colors { ColorSupport }
import extra/tui { Frame, Style }
import ./camera { Camera }
import ./paint { muted, strong, warning }
import ./picture
import ./sight { Sight }
import ./words

pub const width = picture.width
const gauge_width = 11

pub fn draw(probe: Camera, seen: Sight, motion: picture.Motion, palette: ColorSupport) -> Frame {
  var frame = Frame.new((width, picture.rows + 6))
  frame.put_frame(0, 0, picture.draw(seen, motion, palette))
  put_gauges(edit frame, picture.rows, probe)
  put_captions(edit frame, picture.rows + 2, probe, seen)
  frame
}

fn put_gauges(edit frame: Frame, row: Int, probe: Camera) {
  frame.put(0, row, "Cable ", muted)
  frame.append(paint.gauge(probe.counter, camera.reel_metres, gauge_width), Style { color: :cyan })
  frame.append(" {probe.counter} m", strong)
  frame.append(" of {camera.reel_metres}", muted)

  is_tight = probe.drag() + 1 + camera.drag_per_bend > camera.max_drag
  frame.put(0, row + 1, "Drag  ", muted)
  frame.append(
    paint.gauge(probe.drag(), camera.max_drag, gauge_width),
    if is_tight { warning } else { Style { color: :yellow } },
  )
  if probe.snag > 0 { frame.append(" SNAGGED", warning) }
}

fn put_captions(edit frame: Frame, row: Int, probe: Camera, seen: Sight) {
  // Below ground, keeping track of the heading is the player's job.
  here = if probe.is_at_entry() {
    "{words.square(seen.squares[0])}, facing {probe.facing().name}"
  } else {
    words.joint(seen.squares[0])
  }

  frame.put(0, row, "Here: {here}", strong)
  frame.put(0, row + 1, words.ahead(seen), Style {})
  if seen.tap is some(room) {
    style = if seen.flow is :dry { muted } else { Style { color: paint.dye_color(room) } }
    frame.put(0, row + 2, words.flow(seen), style)
  }
}
