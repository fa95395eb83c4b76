// The help, and the question before quitting.
import ../app { App }
import ../words
import ../working_week { Week }
import ./player { Player, screen_after }
import ./reading { heading, help_text, shows }
import ./typing { left, monday, right, up }

test "the help fits the screen, and keys don't reach the game behind it" {
  var player = Player.new()
  expect shows(player.press("?" + up), ["How to play", "(45 min)", "along the pipe.", "back"])
  expect not player.press("?").contains("How to play") and player.state.day.elapsed == 0s
}

test "the help says how to read a hole and the dye, and has room for all of its words" {
  shown = help_text(screen_after("?"))
  expect shown
    == words.instructions([]).words().list().join(" ") + " space about the week escape back"
  expect shows(shown, ["within 2 m", "sodden", "tinted", "firm", "pencil on a hole"])
  expect shows(shown, ["below the fault or on another branch", "doesn't flood clears every pipe"])
}

test "the help's second page explains the week, and has room for all of its words" {
  turn = each(" ", left, right)
  shown = help_text(screen_after("?" + turn))
  expect shown
    == words.week_instructions().words().list().join(" ") + " space about the job escape back"
  expect shows(shown, ["--week", "30 min later", "£40 a star", "£25", "Recorder £150", "from 14"])
  expect screen_after("?" + turn + turn) == screen_after("?")
}

test "the help numbers its pages, and Space turns them" {
  var player = Player.new(App.for_job(3))
  expect player.press("x?").contains("How to play, page 1 of 2")
  expect player.press(" ").contains("How to play, page 2 of 2")
}

test "Enter or q closes the help, and neither digs nor asks about leaving" {
  var player = Player.new(App.for_job(3))
  marked = player.press("x")
  expect player.press("?").contains("How to play, page 1 of 2")
  expect player.press(each("\r", "q")) == marked and heading(marked) == "job 3 1:00"
  expect player.state.dialog is none and not player.session.has_quit()
}

test "quitting asks first, unless the job is over" {
  var player = Player.new()
  expect player.press("q").contains("leave?") and not player.press("qn").contains("leave?")
  _ = player.press("q")
  player.session.send_event(:key(:escape, :plain))
  expect not player.press("").contains("leave?")
  expect not player.session.has_quit()
  _ = player.press("wwaax\rq")
  expect player.session.has_quit()
}

test "quitting warns that the week will be lost, even when a job is over" {
  var player = Player.new(App.for_job(3, Week.new()))
  before = player.press(each<Text>("", monday, monday + "n"))
  expect player.press("q").contains("the week will be lost") and not player.session.has_quit()
  expect player.press("n") == before
  _ = player.press("qy")
  expect player.session.has_quit()
}

test "q asks first until Friday's job is over" {
  var player = Player.new(App.for_job(3, Week.new()))
  for _ in 0..4 {
    _ = player.fix()
    _ = player.press("n\r")
  }

  expect player.press("q").contains("the week will be lost")
  _ = player.press("n")
  expect player.fix().contains("n the week's sheet") and not player.session.has_quit()
  _ = player.press(each("q", "nq"))
  expect player.session.has_quit()
}
