// What the screen shows, and what each key does.
import extra/term_ui as ui
import extra/tui { Frame, Key, Style }
import ./app { App }
import ./grid { Direction }
import ./paint { muted, strong }
import ./yard_map

const screen_columns = 80
const screen_rows = 24

// This runs again after every key or timer, so the state only changes inside a handler.
pub fn show(edit state: App) {
  ui.canvas((edit frame) => {
    if frame.columns < screen_columns or frame.rows < screen_rows {
      paint.paragraph(edit frame, 0, "Please enlarge the terminal to 80 by 24, or press q to quit.")
    } else {
      left = (frame.columns - screen_columns) / 2
      frame.put_frame(left, (frame.rows - screen_rows) / 2, screen(state))
    }
  })

  sketch_keys(edit state)
  if ui.is_pressed(:char('q')) { ui.quit() }
}

table pencil_keys(direction: Direction) -> (Key, Key) {
  :north => (:char('w'), :char('W'))
  :east  => (:char('d'), :char('D'))
  :south => (:char('s'), :char('S'))
  :west  => (:char('a'), :char('A'))
}

fn sketch_keys(edit state: App) {
  for direction in Direction.all {
    (move, draw) = pencil_keys(direction)
    if ui.is_pressed(move) { state.page.move(direction) }
    if ui.is_pressed(draw) { state.page.draw(direction) }
  }

  if is_letter_pressed('e') { state.page.erase() }
  if is_letter_pressed('f') { state.page.next_flag() }
  if is_letter_pressed('x') { state.page.toggle_mark() }
}

// Takes either case, since Shift is often still down from drawing.
fn is_letter_pressed(letter: Char) -> Bool {
  ui.is_pressed(:char(letter)) or ui.is_pressed(:char(letter.upper_ascii()))
}

fn screen(state: App) -> Frame {
  var frame = Frame.new((screen_columns, screen_rows))
  frame.put(0, 0, "DOWN THE DRAIN", strong)
  frame.put(16, 0, "job {state.job_number}", muted)
  frame.put_frame(0, 1, yard_map.draw(state.day, state.page))
  frame.put(0, 17, pencil_position(state), muted)
  put_keys(edit frame, 23, [
    ("wasd", "pencil"),
    ("WASD", "draw"),
    ("e", "erase"),
    ("f", "flag"),
    ("x", "mark"),
    ("q", "quit"),
  ])
  frame
}

fn pencil_position(state: App) -> Text {
  cover = state.day.probe.entry()
  east = state.page.pencil.x - cover.x
  south = state.page.pencil.y - cover.y
  var parts = List<Text>()
  if south != 0 {
    parts.push("{south.abs()} m {if south > 0 { "south" } else { "north" }}")
  }

  if east != 0 {
    parts.push("{east.abs()} m {if east > 0 { "east" } else { "west" }}")
  }

  place = if parts.is_empty() { "on" } else { "{parts.join(", ")} of" }
  "Pencil {place} cover {state.day.cover + 1}"
}

fn put_keys(edit frame: Frame, row: Int, keys: [(Str, Str)]) {
  frame.put(0, row, "", Style {})
  for (key, action) in keys {
    frame.append(key, Style { color: :cyan, bold: true })
    frame.append(" {action}  ", muted)
  }
}
