// What happens as the light goes.
import ../afternoon { Action }
import ../app { App }
import ../helpers { sample_job }
import ../view
import ./player { screen_after }
import ./reading { message_line, shows }
import ./typing { down, left, right, up }

test "at five o'clock, only digging is left" {
  expect shows(screen_after("k".repeat(48)), ["5:00 pm", "the light has gone", "one last hole"])
}

test "a camera that snags as the light goes isn't to be twisted" {
  text = screen_after("k".repeat(47) + right + (up + down).repeat(2) + left + up + " ")
  expect text.contains("the light has gone") and not text.contains("Twist with Space")
}

test "whatever work uses up the daylight, the only advice from then on is to dig" {
  var state = App.new(1, sample_job())
  for _ in 0..each(43..=47) { state.act(:turn_tap(:kitchen), 0s) }

  // Each trip along the clear pipe takes 75 s.
  trip: List<Action> = [:steer(:right), :steer(:ahead), :pull, :steer(:left)]
  for _ in 0..each(0..4) {
    for action in trip { state.act(action, 0s) }
  }

  work: List<Action> = [
    :steer(:ahead),
    :twist,
    :twist,
    :steer(:ahead),
    :steer(:left),
    :pull,
    :pull,
    :move_to(1),
  ]
  for action in work {
    state.act(action, 0s)
    text = message_line(view.screen(state, 0s, :no_color).text())
    if state.day.is_dark() {
      expect text.contains("one last hole") and not text.contains("Space")
    }
  }
}
