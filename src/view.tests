// A Session runs the view with no terminal.
import ./helpers { sample_job }

type Player { state: App, session: ui.Session }

fn Player.new(size: (Int, Int) = (80, 24)) -> Player {
  Player { state: App.new(1, sample_job()), session: ui.Session.new(size) }
}

// Returns the text on the screen after these keys are typed.
fn Player.press(edit self, keys: Str) -> Text {
  @session.send_keys(keys)
  @session.render((edit provider) => with ui.View = edit provider { show(edit @state) }).text()
}

fn screen_after(keys: Str) -> Text {
  var player = Player.new()
  player.press(keys)
}

// Returns the top left of the lawn.
fn lawn(text: Str) -> Text {
  text.lines()[3..10].map(line => line.char_list()[..17].map(char => "{char}").join("")).join("\n")
}

test "the yard shows the covers, the sketch and the mark, but no pipes" {
  text = screen_after("WWfAAxwwE")
  expect lawn(text) == """
    3 · · · · · · · ·
    · · · · · · · · ·
    · · X───K · · · 2
    · · · · │ · · · ·
    · · · · 1 · · · ·
    · · · · · · · · ·
    · · · · · · · · ·
    """
  expect text.contains("Pencil 4 m north, 2 m west of cover 1")
}

test "a small terminal is asked to grow" {
  var player = Player.new(each((79, 24), (80, 23), (20, 5)))
  expect player.press("").contains("enlarge")
}
