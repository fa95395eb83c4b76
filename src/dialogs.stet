// The help, and the question before quitting. While one is open, only its own keys count.
import extra/term_ui as ui
import ./app { App, Topic }
import ./keys { is_arrow_pressed, is_letter_pressed }
import ./words

pub fn show(edit state: App) {
  if state.dialog is :help(topic) { help_dialog(edit state, topic) }
  if state.dialog is :leaving { leaving_dialog(edit state) }
}

fn help_dialog(edit state: App, topic: Topic) {
  ui.dialog("help", "How to play, page {Int(topic) + 1} of 2", width: :fixed(78), () => {
    (text, other) = match topic {
      :job => (words.instructions(state.kit()), Topic.week)
      :week => (words.week_instructions(), Topic.job)
    }

    ui.text(text)
    if ui.is_pressed(:char(' '), help: "about the {other.name}")
        or is_arrow_pressed(:left)
        or is_arrow_pressed(:right) {
      state.dialog = :help(other)
    }

    if ui.is_pressed(:escape, help: "back")
        or ui.is_pressed(:char('?'))
        or ui.is_pressed(:enter)
        or is_letter_pressed('q') {
      state.dialog = none
    }

    ui.key_help()
  })
}

fn leaving_dialog(edit state: App) {
  ui.dialog("leaving", "Pack up and leave?", () => {
    ui.text(words.leaving_warning(is_in_week: state.week is not none))
    if is_letter_pressed('y') { ui.quit() }
    if is_letter_pressed('n') or ui.is_pressed(:escape) { state.dialog = none }
  })
}
