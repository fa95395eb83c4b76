// Draws the camera's monitor: its picture, its gauges and its captions.
import colors { ColorSupport }
import extra/tui { Frame, Style }
import ./camera { Camera, Reel }
import ./grid { Direction }
import ./paint { muted, strong, warning }
import ./picture
import ./sight { Sight }
import ./words

pub const width = picture.width
const gauge_width = 11

// All that the monitor knows of the camera, which itself holds the whole network.
pub data Readings {
  metres: Size,
  reel: Reel,
  drag: Int,
  drag_per_bend: Int,
  is_snagged: Bool,
  heading: Direction?,
}

pub fn readings(probe: Camera) -> Readings {
  claim result.metres == camera.length_of(probe.route)

  // The counter never passes the length of reel that the gauge shows.
  claim result.metres <= result.reel and result.reel == probe.reel
  claim result.drag
    == camera.length_of(probe.route)
      + camera.bends_in(probe.route) * if probe.kit.has(:slick_cable) { 1 } else { 2 }

  Readings {
    metres: probe.counter,
    reel: probe.reel,
    drag: probe.drag(),
    drag_per_bend: camera.drag_per_bend(probe.kit),
    is_snagged: probe.snag > 0,

    // Below ground, keeping track of the heading is the player's job.
    heading: if probe.is_at_entry() { probe.facing() } else { none },
  }
}

pub fn draw(cable: Readings, seen: Sight, motion: picture.Motion, palette: ColorSupport) -> Frame {
  var frame = Frame.new((width, picture.rows + 6))
  frame.put_frame(0, 0, picture.draw(seen, motion, palette))
  put_gauges(edit frame, picture.rows, cable)
  put_captions(edit frame, picture.rows + 2, cable.heading, seen)
  frame
}

fn put_gauges(edit frame: Frame, row: Int, cable: Readings) {
  cable_cells = filled_cells(cable.metres, cable.reel)
  frame.put(0, row, "Cable ", muted)
  frame.append(paint.bar(cable_cells, gauge_width), Style { color: :cyan })
  frame.append(" {cable.metres} m", strong)
  frame.append(" of {cable.reel}", muted)

  drag_cells = filled_cells(cable.drag, camera.max_drag)
  is_tight = cable.drag + 1 + cable.drag_per_bend > camera.max_drag
  frame.put(0, row + 1, "Drag  ", muted)
  frame.append(
    paint.bar(drag_cells, gauge_width),
    if is_tight { warning } else { Style { color: :yellow } },
  )
  if cable.is_snagged { return frame.append(" SNAGGED", warning) }
  frame.append(" {cable.drag}", strong)
  frame.append(" of {camera.max_drag}", muted)
}

// Rounds up, but keeps the last cell for the limit, since a full bar tells her to stop pushing.
fn filled_cells(reading: Int, limit: Int) -> Int {
  require 0 <= reading <= limit, limit > 0
  claim 0 <= result <= gauge_width
  claim (result == gauge_width) == (reading == limit) and (result == 0) == (reading == 0)

  if reading == limit { return gauge_width }
  min((reading * gauge_width).ceil_div(limit), gauge_width - 1)
}

fn put_captions(edit frame: Frame, row: Int, heading: Direction?, seen: Sight) {
  here = if heading is some(way) {
    "{words.square(seen.squares[0])}, facing {way.name}"
  } else {
    words.joint(seen.squares[0])
  }

  frame.put(0, row, "Here: {here}", strong)
  frame.put(0, row + 1, words.ahead(seen), Style {})
  if seen.tap is some(room) {
    style = if seen.flow is :dry { muted } else { Style { color: paint.dye_color(room) } }
    frame.put(0, row + 2, words.flow(seen), style)
  }
}
