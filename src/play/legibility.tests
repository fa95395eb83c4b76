// That the screen fits the terminal, and that all of it can be read.
import colors { ColorSupport }
import ../afternoon { Action }
import ../app { App }
import ../helpers { as_shown, at, job_of, sample_job, sample_yard }
import ../job { Yard }
import ./player { Player, expect_whole_message }
import ./reading { message_line }
import ./typing { down, left, up }

test "a small terminal is asked to grow, and the game waits" {
  var player = Player.new(size: each((79, 24), (80, 23), (20, 5)))
  expect player.press(up).contains("enlarge")
  expect player.state.day.elapsed == 0s
  _ = player.press("qy")
  expect player.session.has_quit()
}

test "on a large terminal, the game is centred" {
  var player = Player.new(App.for_job(3), size: (100, 30))
  text = player.press("")
  expect text.lines()[..3].all(line => line.is_blank())
  expect text.lines()[3].starts_with(" ".repeat(10) + "DOWN THE DRAIN")
}

test "the longest messages aren't cut short, even as the light goes" {
  (keys, part) = each<(Text, Text)>(
    ("", "The garden floods"),
    ("dddssx\r", "nobody uses. Under the puddle"),
    ("k".repeat(39) + "dddssx\r", "nobody uses. Under the puddle"),
    ("l".repeat(47) + "b", "stays as it was. It's five"),
    ("k".repeat(46) + up + "  " + up + left + (up + down).repeat(2) + down, "before. It's five"),
  )
  yard = Yard { ..sample_yard(), puddle: at(7, 8) }
  var player = Player.new(App.new(1, job_of(yard)))
  expect message_line(player.press(keys)).contains(part)
  expect_whole_message(player.state)
}

test "whatever she does, at any time of day, the message isn't cut short" (
  tap_turns: u8,
  actions: List<Action>,
) {
  set_time_limit(120s)
  var state = App.new(1, sample_job())
  for _ in 0..tap_turns % 48 { state.act(:turn_tap(:kitchen), 0s) }
  for action in actions.first_items(20) {
    state.act(action, 0s)
    expect_whole_message(state)
  }
}

test "on any colour terminal, nothing is written in the colour of its background" {
  palette = each<ColorSupport>(:ansi16, :ansi256, :true_color)
  var player = Player.new(App.for_job(3))

  // These run a tap, draw each flag, dig up earth, and then mark and dig the fault.
  for keys in ["bDfDffDfffDffffDfffff", "sx\r", "2WDDDDDWx", "\r"] {
    _ = player.press(keys)
    player.session.advance(5s)
    for row in player.frame_after("", palette).runs() {
      // The picture's half blocks are two pixels, which may well match.
      for run in row.filter(run => not run.text.replace("▀", "").is_blank()) {
        if run.style.background is :usual { continue }
        expect as_shown(run.style.color, palette) != as_shown(run.style.background, palette)
      }
    }
  }
}
