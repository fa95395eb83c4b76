// Keys with Shift and the other modifiers, and keys at random.
import extra/tui { Key }
import ../app { App }
import ../camera { Reel }
import ../gear { Kit }
import ../working_week { Week }
import ./player { Player, thursday_with }
import ./reading { heading, message_line, pencil_line, shows }
import ./typing { Choices, down, keys_toward_fault, left, monday, right, up }

// Returns what a terminal sends for these keys, with Shift held for each arrow.
fn shifted(keys: Str) -> Text { keys.replace("\x1b[", "\x1b[1;2") }

test "with Shift still down from drawing, the arrows push and pull, and leave the pencil alone" {
  var player = Player.new(App.for_job(3))
  text = player.press("b2W" + shifted(up + right + up.repeat(4) + left))
  expect shows(text, ["1:22 pm", "Here: a blockage", " 7 m of 18", " 11 of 22"])
  expect pencil_line(text) == "Pencil 1 m north of cover 2" and player.state.page.lines().size == 1
  expect shows(player.press(shifted(down)), [" 6 m of 18", " 8 of 22"])
}

test "with Shift, an arrow aims and is refused as usual, and doesn't reach behind the help" {
  var player = Player.new(App.for_job(3))
  expect player.press(shifted(right)).contains("The camera points south.")
  expect shows(player.press(shifted(down)), ["The cable is all wound in.", "1:00 pm"])
  _ = player.press("?" + shifted(up))
  player.session.send_event(:key(:escape, :plain))
  expect shows(player.press(""), [" 0 m of 18", "1:00 pm"]) and player.state.dialog is none
}

test "capitals work too" {
  var player = Player.new(App.for_job(3))
  expect message_line(player.press("BB")) == "You turn off the tap, and the pipes drain."
  expect player.press("DFdX").contains("1─K X")
  expect shows(player.press("2WWDDDDDX\r"), ["FIXED", "2:05 pm"])
  expect heading(player.press("N")) == "job 4 1:00"
  expect player.press("Q").contains("The job and your sketch will be lost.")
  expect not player.session.has_quit()
  _ = player.press("Y")
  expect player.session.has_quit()
}

test "on any job, with any kit or reel, the game goes the same with Shift on every arrow" (
  number: u32,
  kit: Kit?,
  reel: Reel,
  metres: u8,
  choices: Choices,
) {
  set_time_limit(120s)
  week = kit.map(items => thursday_with(items))
  var player = Player.new(App.for_job(number, week, reel))
  var other = Player.new(App.for_job(number, week, reel))
  yard = player.state.day.job.yard
  moves = [up, up, left, right, down, " ", "2", "b", "W", "D", "dx\r", "?", "q", "n"]
  keys = keys_toward_fault(yard, metres % yard.planned_route.size)
    + choices.map(choice => copy moves[choice % moves.size])
  for key in keys {
    expect other.frame_after(shifted(key), :true_color).runs()
      == player.frame_after(key, :true_color).runs()
    expect other.state == player.state
  }
}

test "on every screen, Shift changes nothing that an arrow does, and with Ctrl or Alt it's dead" {
  set_time_limit(120s)
  metre_in = "2{up}"
  (keys, is_working) = each<(Text, Bool)>(
    ("", true),
    (metre_in, true),
    (metre_in + "k".repeat(48), true),
    (metre_in + "?", false),
    (metre_in + "q", false),
    (monday, false),
    (monday + "n", false),
    (monday + "n?", false),
  )
  var player = Player.new(App.for_job(3, Week.new()))
  _ = player.press(keys)
  before = player.state
  for arrow in [Key.up, :down, :left, :right] {
    states = tui.Mods.all.map(mods => {
      player.state = before
      player.session.send_event(:key(arrow, mods))
      _ = player.press("")
      copy player.state
    })

    (plain, with_shift, with_others) = (states[0], states[1], states[2..])
    expect with_shift == plain and with_others.all(state => state == before)
    if not is_working {
      expect with_shift.day == before.day and with_shift.news == before.news
    }
  }
}

test "any keys can be played on any job" (number: u32, choices: List<u8>) {
  set_time_limit(120s)
  var player = Player.new(App.for_job(number))
  _ = player.press("")
  for choice in choices.first_items(40) {
    events = player.session.active_events()
    player.session.send_event(events[choice % events.size])
    text = player.press("")
    if player.session.has_quit() { return }
    if player.state.dialog is none and not player.state.day.is_over() {
      expect text.contains(" {player.state.day.probe.route.size - 1} m of 18")
    }
  }
}

test "any keys can be played at the end of any day of a week" (days: u8, choices: Choices) {
  set_time_limit(120s)
  var player = Player.new(App.for_job(3, Week.new()))
  for _ in 0..days % 5 {
    _ = player.fix()
    _ = player.press("n\r")
  }

  _ = player.fix()
  for choice in choices {
    events = player.session.active_events()
    player.session.send_event(events[choice % events.size])
    text = player.press("")
    if player.session.has_quit() { return }
    week = player.state.week else panic("the week has gone")
    if player.state.dialog is none { expect text.lines()[0].contains("day  £{week.purse}") }
  }
}
