// Lays out the screen for each scene. spoilers.stet proves that it gives nothing away.
part spoilers

import colors { ColorSupport }
import extra/tui { Frame, Style }
import ./afternoon
import ./animation { is_animating, lens_lag, uncovered_metres }
import ./app { App }
import ./debrief
import ./gear { Kit }
import ./grid
import ./job { Room }
import ./monitor
import ./paint { muted, strong, warning }
import ./picture
import ./sheet
import ./shop
import ./sight
import ./unseen
import ./words
import ./working_week { Week }
import ./yard_map

pub const columns = 80
pub const rows = 24
const monitor_column = columns - monitor.width
const daylight_width = 13

// The rows, from the top. The monitor, or at the ending the debrief, is beside the map.
const title_row = 0
const map_row = 1
const debrief_row = 2
const message_row = 20
const message_height = 2
const keys_row = rows - 1

// The three rows under the map have these while she works.
const pencil_row = map_row + grid.rows
const taps_row = pencil_row + 1
const recorder_row = pencil_row + 2

// At the ending, they have these instead.
const legend_row = map_row + grid.rows
const pay_reasons_row = legend_row + 1
const pay_sum_row = legend_row + 2

const camera_help = [
  ("←↑→", "push"),
  ("↓", "pull"),
  ("Space", "twist"),
  ("1 2 3", "covers"),
  ("k b l", "taps"),
  ("?", "help"),
  ("q", "quit"),
]

const pencil_help = [
  ("wasd", "pencil"),
  ("Shift+wasd", "draw"),
  ("e", "erase"),
  ("f", "flag"),
  ("x", "mark"),
  ("Enter", "dig at mark"),
]

const shop_help = [
  ("1 2 3 4", "buy"),
  ("Enter", "start the next day"),
  ("?", "help"),
  ("q", "quit"),
]

const sheet_help = [("n", "new week"), ("q", "quit")]

pub fn draw(state: App, now: Duration, palette: ColorSupport) -> Frame {
  var frame = titled_frame(state.job_number, state.week)
  match state.scene {
    :work => put_work(edit frame, state, now, palette)
    :ending => put_ending(edit frame, state, now)
    :shop(last_sale) => {
      shop.put(edit frame, state.week else panic("only a week has a shop"), last_sale)
      put_keys(edit frame, keys_row, shop_help)
    }
    :sheet => {
      sheet.put(edit frame, state.week else panic("only a week has a sheet"))
      put_keys(edit frame, keys_row, sheet_help)
    }
  }

  frame
}

fn put_work(edit frame: Frame, state: App, now: Duration, palette: ColorSupport) {
  put_yard(edit frame, state, now)
  frame.put(0, pencil_row, words.pencil_position(state.day, state.page), muted)
  put_taps(edit frame, state.day.tap, state.day.is_flooding())
  if state.day.probe.kit.has(:recorder) {
    recording = words.recording(state.day.probe.route, columns)
    frame.put(0, recorder_row, recording, Style { color: :cyan })
  }

  motion = picture.Motion { lag: lens_lag(state, now), seconds: now.float_seconds() }
  seen = sight.look(state.day)
  cable = monitor.readings(state.day.probe)
  frame.put_frame(monitor_column, map_row, monitor.draw(cable, seen, motion, palette))
  put_keys(edit frame, keys_row - 1, camera_help)
  put_keys(edit frame, keys_row, pencil_help)
}

fn put_ending(edit frame: Frame, state: App, now: Duration) {
  put_yard(edit frame, state, now)
  frame.put_frame(monitor_column, debrief_row, debrief.draw(state.day, state.page))
  frame.put(0, legend_row, words.legend, muted)
  if state.week is some(week) {
    slip = week.payslips[week.today]
    frame.put(0, pay_reasons_row, words.pay_reasons(slip.work), Style {})
    frame.put(0, pay_sum_row, words.pay_sum(slip), strong)
  }

  next = match state.week {
    some(week) => if week.is_over() { "the week's sheet" } else { "shop" }
    none => "next job"
  }

  put_keys(edit frame, keys_row, [("n", next), ("q", "quit")])
}

// The map, the clock and the message show both while she works and at the ending.
fn put_yard(edit frame: Frame, state: App, now: Duration) {
  frame.put_frame(0, map_row, yard_map.draw(state.day, state.page, uncovered_metres(state, now)))
  put_clock(edit frame, state.day.elapsed, state.day.is_dark(), state.day.probe.kit)
  frame.put_frame(0, message_row, message(state))
}

fn titled_frame(job_number: u32, week: Week?) -> Frame {
  var frame = Frame.new((columns, rows))
  frame.put(0, title_row, "DOWN THE DRAIN", strong)
  frame.put(16, title_row, "job {job_number}", muted)
  if week is some(books) {
    frame.append("  {words.weekday_name(books.today)}  {words.pounds(books.purse)}", strong)
  }

  frame
}

fn put_clock(edit frame: Frame, elapsed: Duration, is_dark: Bool, kit: Kit) {
  frame.put(monitor_column, title_row, "{words.time_of_day(elapsed)} ", strong)
  if is_dark { return frame.append("the light has gone", warning) }
  left = afternoon.daylight - elapsed
  frame.append(
    paint.bar(daylight_cells(left), daylight_width),
    if left <= afternoon.dig_time(kit) { warning } else { Style { color: :yellow } },
  )
  frame.append(" daylight", muted)
}

// Rounds up. Unlike the monitor's bars, this one doesn't keep its last cell for the limit.
fn daylight_cells(left: Duration) -> Int {
  (left.seconds() * daylight_width).ceil_div(afternoon.daylight.seconds())
}

fn put_taps(edit frame: Frame, tap: Room?, is_flooding: Bool) {
  frame.put(0, taps_row, "Taps", muted)
  for room in Room.all {
    frame.append(" ", Style {})
    frame.append(" {room.name} ", Style { color: paint.dye_color(room), reverse: tap == room })

    // It's nearer to this name than to the next, so that it reads without colour.
    if is_flooding and tap == room { frame.append("floods! ", warning) }
  }
}

fn message(state: App) -> Frame {
  var frame = Frame.new((columns, message_height))
  style = if state.news.is_setback() { warning } else { Style {} }
  paint.paragraph(edit frame, 0, words.message(state.day, state.news), style)
  frame
}

fn put_keys(edit frame: Frame, row: Int, help: [(Str, Str)]) {
  frame.put(0, row, "", Style {})
  for (key, action) in help {
    frame.append(key, paint.key)
    frame.append(" {action}  ", muted)
  }
}
