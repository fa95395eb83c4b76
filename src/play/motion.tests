// When the screen moves by itself, and when it rests.
import ../animation { is_animating }
import ../app { App }
import ../grid { Turn }
import ../helpers { sample_job }
import ../job { Room }
import ../screen
import ./player { Player }
import ./reading { shows }
import ./typing { left, right, up }

test "the picture moves while the camera glides or water runs, and otherwise rests" {
  var player = Player.new()
  gliding = player.press(right + up)
  player.session.advance(1s)
  expect player.press("") != gliding and player.session.next_timeout() is none
  _ = player.press("l")
  player.session.advance(1s)
  _ = player.press("")
  expect player.session.next_timeout() is not none
}

test "water that's seen from a dry pipe keeps rippling" {
  var player = Player.new()
  _ = player.press("b2" + left + up + up + right + up)
  player.session.advance(1s)
  expect shows(player.press(""), ["No water here", "In 2 m: cover 1"])
  expect player.session.next_timeout() is not none
}

// Tries this place, and every place that the camera can go on to.
fn expect_still_if_resting(state: App) {
  if not is_animating(state, 10s) {
    expect screen.draw(state, 10s, :true_color).runs()
      == screen.draw(state, 10300ms, :true_color).runs()
  }

  for turn in Turn.all {
    var next = copy state
    next.act(:steer(turn), 0s)
    if next.news is not :did(:pushed(_)) { continue }
    while next.day.probe.snag > 0 { next.act(:twist, 0s) }
    expect_still_if_resting(next)
  }
}

test "wherever the camera is, the redraws only stop if the screen has stopped changing" {
  set_time_limit(120s)
  var state = App.new(1, sample_job())
  state.act(:turn_tap(each(Room.all)), 0s)
  state.act(:move_to(each(0..3)), 0s)
  for _ in 0..each(0..3) { state.act(:steer(:right), 0s) }
  expect_still_if_resting(state)
}
