// Plays the game by its keys, with no terminal. The other tests in this folder all start from here.
import colors { ColorSupport }
import extra/term_ui as ui
import extra/tui { Frame }
import ../afternoon { Afternoon }
import ../app { App }
import ../gear { Item }
import ../helpers { sample_job }
import ../screen
import ../view
import ../words
import ../working_week { Week }
import ./reading { message_line }
import ./typing { keys_between }

pub data Player { state: App, session: ui.Session }

// With no state given, she starts the sample job.
pub fn Player.new(
  take state: App = App.new(1, sample_job()),
  size: (Int, Int) = (80, 24),
) -> Player {
  Player { state, session: ui.Session.new(size) }
}

// Returns the text on the screen after these keys are typed.
pub fn Player.press(edit self, keys: Str) -> Text { @frame_after(keys, :no_color).text() }

pub fn Player.frame_after(edit self, keys: Str, palette: ColorSupport) -> Frame {
  @session.send_keys(keys)
  @session.render((edit provider) => with ui.View = edit provider {
    view.show(edit @state, palette)
  })
}

// Returns the screen once the trenches have stopped spreading.
pub fn Player.uncover_all(edit self, palette: ColorSupport = :no_color) -> Text {
  @session.advance(5s)
  @frame_after("", palette).text()
}

// Digs straight down to the fault.
pub fn Player.fix(edit self) -> Text {
  @press(keys_between(@state.page.pencil, @state.day.job.yard.fault) + "x\r")
}

pub fn screen_after(keys: Str) -> Text {
  var player = Player.new()
  player.press(keys)
}

// Returns the books on a Thursday morning, after three days that would pay for any kit.
pub fn thursday_with(kit: [Item]) -> Week {
  var week = Week.new(), day = Afternoon.new(sample_job())
  _ = day.act(:dig(day.job.yard.fault))
  for _ in 0..3 {
    week.settle(1, day)
    week.start_next_day()
  }

  for item in kit { _ = week.buy(item) }
  week
}

pub fn expect_whole_message(state: App) {
  shown = message_line(screen.draw(state, 0s, :no_color).text())
  expect shown == words.message(state.day, state.news)
}
