// What happens as the light goes.
import extra/tui { Frame, Style }
import ../afternoon { Action }
import ../app { App }
import ../helpers { sample_job }
import ../paint
import ../screen
import ../working_week { Week }
import ./player { Player, screen_after }
import ./reading { debrief_text, heading, message_line, shows }
import ./typing { down, left, right, up }

test "at five o'clock, only digging is left" {
  text = screen_after("k".repeat(48))
  expect shows(text, ["5:00 pm", "the light has gone"])
  expect message_line(text)
    == "You turn off the tap, and the pipes drain. "
      + "It's five o'clock, and there's only time to dig one last hole."
}

fn daylight_bar_style(frame: Frame) -> Style {
  bar = frame.runs()[0].first_where(run => run.text.contains("█")) else panic("there's no bar")
  bar.style
}

test "the daylight bar warns once a hole would use up the light" {
  var player = Player.new(App.for_job(3))
  in_time = player.frame_after("k".repeat(38), :true_color)
  expect heading(in_time.text()) == "job 3 4:10"
  expect daylight_bar_style(in_time) == Style { color: :yellow }
  expect daylight_bar_style(player.frame_after("k", :true_color)) == paint.warning
}

test "with the digger, the daylight bar warns later" {
  var player = Player.new(App.for_job(3, Week.new()))
  in_time = player.frame_after("b2wwdddddx\rn4\r" + "k".repeat(37), :true_color)
  expect heading(in_time.text()) == "job 4 Tuesday £0 4:35"
  expect daylight_bar_style(in_time) == Style { color: :yellow }
  expect daylight_bar_style(player.frame_after("k", :true_color)) == paint.warning
}

test "after dark the camera can't be pushed, but the last hole can still fix the job" {
  var player = Player.new(App.for_job(7))
  expect message_line(player.press("k".repeat(48) + up))
    == "It's too dark for that. Mark one last hole with x, and dig it with Enter."
  text = player.press("d".repeat(5) + "s".repeat(7) + "x\r")
  expect heading(text) == "job 7 5:45" and text.contains("FIXED") and text.count("★") == 2
  expect shows(debrief_text(text), [
    "1 hole, finished by torchlight.",
    "The fault was in the bathroom and laundry drain.",
  ])
  expect text.lines()[17].starts_with("═ pipe  ─ sketch  ! fault  # disused  % roots")
}

test "a camera that snags as the light goes isn't to be twisted" {
  text = screen_after("k".repeat(47) + right + (up + down).repeat(2) + left + up + " ")
  expect text.contains("the light has gone") and not text.contains("Twist with Space")
}

test "whatever work uses up the daylight, the only advice from then on is to dig" {
  var state = App.new(1, sample_job())
  for _ in 0..each(43..=47) { state.act(:turn_tap(:kitchen), 0s) }

  // Each trip along the clear pipe takes 75 s.
  trip: List<Action> = [:steer(:right), :steer(:ahead), :pull, :steer(:left)]
  for _ in 0..each(0..4) {
    for action in trip { state.act(action, 0s) }
  }

  work: List<Action> = [
    :steer(:ahead),
    :twist,
    :twist,
    :steer(:ahead),
    :steer(:left),
    :pull,
    :pull,
    :move_to(1),
  ]
  for action in work {
    state.act(action, 0s)
    text = message_line(screen.draw(state, 0s, :no_color).text())
    if state.day.is_dark() {
      expect text.contains("one last hole") and not text.contains("Space")
    }
  }
}
