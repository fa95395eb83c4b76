// What each key does while no dialog is open.
import extra/term_ui as ui
import extra/tui { Key }
import ./app { App }
import ./gear { Item }
import ./grid { Direction }
import ./job { Room }

pub fn handle_scene(edit state: App, now: Duration) {
  if ui.is_pressed(:char('?')) { state.dialog = :help(:job) }
  match state.scene {
    :work => {
      work_keys(edit state, now)
      sketch_keys(edit state)
    }
    :ending | :sheet => if is_letter_pressed('n') { state.move_on() }
    :shop(_) => shop_keys(edit state)
  }
}

// The key for quitting is next to the pencil's, so a job or a week in progress asks first.
pub fn handle_quit(edit state: App) {
  if not is_letter_pressed('q') { return }
  is_over = if state.week is some(week) { week.is_over() } else { state.day.is_over() }
  if is_over { ui.quit() } else { state.dialog = :leaving }
}

table tap_key(room: Room) -> Char {
  :kitchen  => 'k'
  :bathroom => 'b'
  :laundry  => 'l'
}

fn work_keys(edit state: App, now: Duration) {
  if is_arrow_pressed(:up) { state.act(:steer(:ahead), now) }
  if is_arrow_pressed(:left) { state.act(:steer(:left), now) }
  if is_arrow_pressed(:right) { state.act(:steer(:right), now) }
  if is_arrow_pressed(:down) { state.act(:pull, now) }
  if ui.is_pressed(:char(' ')) { state.act(:twist, now) }
  if ui.is_pressed(:enter) { state.dig_at_mark(now) }
  for cover, digit in ['1', '2', '3'] {
    if ui.is_pressed(:char(digit)) { state.act(:move_to(cover), now) }
  }

  for room in Room.all {
    if is_letter_pressed(tap_key(room)) { state.act(:turn_tap(room), now) }
  }
}

table pencil_keys(direction: Direction) -> (Key, Key) {
  :north => (:char('w'), :char('W'))
  :east  => (:char('d'), :char('D'))
  :south => (:char('s'), :char('S'))
  :west  => (:char('a'), :char('A'))
}

fn sketch_keys(edit state: App) {
  for direction in Direction.all {
    (move, draw) = pencil_keys(direction)
    if ui.is_pressed(move) { state.page.move(direction) }
    if ui.is_pressed(draw) { state.page.draw(direction) }
  }

  if is_letter_pressed('e') { state.page.erase() }
  if is_letter_pressed('f') { state.page.next_flag() }
  if is_letter_pressed('x') { state.page.toggle_mark() }
}

fn shop_keys(edit state: App) {
  for i, digit in ['1', '2', '3', '4'] {
    if ui.is_pressed(:char(digit)) { state.buy(Item.all[i]) }
  }

  if ui.is_pressed(:enter) { state.leave_shop() }
}

// Takes either case, since Shift is often still down from drawing.
pub fn is_letter_pressed(letter: Char) -> Bool {
  ui.is_pressed(:char(letter)) or ui.is_pressed(:char(letter.upper_ascii()))
}

// Allows for Shift too, which a terminal sends with an arrow as a modifier.
pub fn is_arrow_pressed(arrow: Key) -> Bool {
  ui.is_pressed(arrow) or ui.is_pressed(arrow, mods: :shift)
}
