// The view, which joins the screen, the keys and the dialogs to the terminal.
import colors { ColorSupport }
import extra/term_ui as ui
import ./animation
import ./app { App }
import ./dialogs
import ./keys
import ./screen
import ./words

// This runs again after every key or timer, so the state only changes inside a handler.
pub fn show(edit state: App, palette: ColorSupport) {
  now = ui.elapsed()

  // The timer's only job is to make the view run again.
  if animation.is_animating(state, now) { _ = ui.every("frame", animation.frame_time) }

  ui.with_size((columns, rows) => {
    if columns < screen.columns or rows < screen.rows {
      ui.text(words.too_small(screen.columns, screen.rows))
    } else {
      (left, top) = ((columns - screen.columns) / 2, (rows - screen.rows) / 2)
      ui.canvas((edit frame) => frame.put_frame(left, top, screen.draw(state, now, palette)))
      keys.handle_scene(edit state, now)
    }
  })

  // She can quit even while the terminal is too small.
  keys.handle_quit(edit state)
  dialogs.show(edit state)
}
