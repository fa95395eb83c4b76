import ./camera { Reel }
import ./play/player { Player, expect_whole_message, screen_after, thursday_with }
import ./play/reading { heading, help_text, message_line, pay_line, pencil_line, shows }
import ./play/typing {
  Choices, down, eight_metres_in, keys_toward_fault, left, monday, right, to_fault, up,
}

test "the help fits the screen, and keys don't reach the game behind it" {
  var player = Player.new()
  expect shows(player.press("?" + up), ["How to play", "(45 min)", "along the pipe.", "back"])
  expect not player.press("?").contains("How to play") and player.state.day.elapsed == 0s
}

test "the help says how to read a hole and the dye, and has room for all of its words" {
  shown = help_text(screen_after("?"))
  expect shown
    == words.instructions([]).words().list().join(" ") + " space about the week escape back"
  expect shows(shown, ["within 2 m", "sodden", "tinted", "firm", "pencil on a hole"])
  expect shows(shown, ["below the fault or on another branch", "doesn't flood clears every pipe"])
}

test "the help's second page explains the week, and has room for all of its words" {
  turn = each(" ", left, right)
  shown = help_text(screen_after("?" + turn))
  expect shown
    == words.week_instructions().words().list().join(" ") + " space about the job escape back"
  expect shows(shown, ["--week", "30 min later", "£40 a star", "£25", "Recorder £150", "from 14"])
  expect screen_after("?" + turn + turn) == screen_after("?")
}

test "quitting asks first, unless the job is over" {
  var player = Player.new()
  expect player.press("q").contains("leave?") and not player.press("qn").contains("leave?")
  _ = player.press("q")
  player.session.send_event(:key(:escape, :plain))
  expect not player.press("").contains("leave?")
  expect not player.session.has_quit()
  _ = player.press("wwaax\rq")
  expect player.session.has_quit()
}

test "any keys can be played on any job" (number: u32, choices: List<u8>) {
  set_time_limit(120s)
  var player = Player.new(App.for_job(number))
  _ = player.press("")
  for choice in choices.first_items(40) {
    events = player.session.active_events()
    player.session.send_event(events[choice % events.size])
    text = player.press("")
    if player.session.has_quit() { return }
    if player.state.dialog is none and not player.state.day.is_over() {
      expect text.contains(" {player.state.day.probe.route.size - 1} m of 18")
    }
  }
}

test "quitting warns that the week will be lost, even when a job is over" {
  var player = Player.new(App.for_job(3, Week.new()))
  before = player.press(each<Text>("", monday, monday + "n"))
  expect player.press("q").contains("the week will be lost") and not player.session.has_quit()
  expect player.press("n") == before
  _ = player.press("qy")
  expect player.session.has_quit()
}

test "q asks first until Friday's job is over" {
  var player = Player.new(App.for_job(3, Week.new()))
  for _ in 0..4 {
    _ = player.fix()
    _ = player.press("n\r")
  }

  expect player.press("q").contains("the week will be lost")
  _ = player.press("n")
  expect player.fix().contains("n the week's sheet") and not player.session.has_quit()
  _ = player.press(each("q", "nq"))
  expect player.session.has_quit()
}

test "any keys can be played at the end of any day of a week" (days: u8, choices: Choices) {
  set_time_limit(120s)
  var player = Player.new(App.for_job(3, Week.new()))
  for _ in 0..days % 5 {
    _ = player.fix()
    _ = player.press("n\r")
  }

  _ = player.fix()
  for choice in choices {
    events = player.session.active_events()
    player.session.send_event(events[choice % events.size])
    text = player.press("")
    if player.session.has_quit() { return }
    week = player.state.week else panic("the week has gone")
    if player.state.dialog is none { expect text.lines()[0].contains("day  £{week.purse}") }
  }
}

test "a shorter reel that reaches the fault changes no time or star" {
  var player = Player.new(App.for_job(3, reel: 10))
  expect shows(player.press(""), [" 0 m of 10", "The garden floods"])
  expect shows(player.press(to_fault), ["1:22 pm", "Here: a blockage", " 7 m of 10", " 11 of 22"])
  text = player.press("WDDDDDWx\r")
  expect shows(text, ["2:07 pm", "FIXED"]) and text.count("★") == 3
}

test "a push past the reel's end is refused, and changes nothing" {
  var player = Player.new(App.for_job(3, reel: 8))
  at_end = ["1:19 pm", "Cable ███████████ 8 m of 8", " 14 of 22"]
  expect shows(player.press(eight_metres_in), at_end)
  before = player.state.day
  text = player.press(up)
  expect shows(text, at_end) and text.contains("The reel is empty") and player.state.day == before
  expect player.press(down).contains(" 7 m of 8")
}

test "the full reel goes on where the short one stops" {
  var player = Player.new(each(App.for_job(3, reel: 18), App.for_job(3)))
  expect player.press(eight_metres_in).contains(" 8 m of 18")
  expect shows(player.press(up), [" 9 m of 18", "1:20 pm"])
}

test "the reel lasts to the next job" {
  var player = Player.new(App.for_job(6, reel: 10))
  expect shows(player.press("wwwx\r"), ["FIXED", "1:45 pm"])
  text = player.press("n")
  expect heading(text) == "job 7 1:00" and text.contains(" 0 m of 10")
}

test "the reel lasts through the shop, and the slick cable goes no further than its end" {
  var player = Player.new(App.for_job(22, Week.new(), 10))
  expect pay_line(player.press("ddddddddssx\r")).ends_with("= £315")
  expect heading(player.press("n3\r")) == "job 23 Tuesday £65 1:30"
  text = player.press("2" + [right, up, left, up, up, right, up, left, up, up, left].join(""))
  expect shows(text, ["1:47 pm", " 10 m of 10", " 14 of 22"])
  expect shows(player.press(up), ["The reel is empty", "1:47 pm", " 10 m of 10"])
}

test "a job that the reel can't reach has the full one and says so, and the next goes back" {
  // Job 2's fault is 12 m from the nearest cover.
  var player = Player.new(App.for_job(2, reel: 11))
  text = player.press("")
  expect text.contains(" 0 m of 18") and message_line(text).starts_with("Your 11 m reel won't")
  expect_whole_message(player.state)
  keys = keys_toward_fault(player.state.day.job.yard, 12).join("")
  expect shows(player.press(keys), [" 12 m of 18", "Here: a blockage"])
  expect player.press("x\r").contains("FIXED")
  expect shows(player.press("n"), ["job 3 ", " 0 m of 11", "The garden floods"])
}

test "the choice of reel outlasts the days that need the full one, and the week" {
  var player = Player.new(App.for_job(1, Week.new(), 10))
  for metres in [10, 18, 10, 18, 18] {
    expect player.press("").contains(" 0 m of {metres}")
    _ = player.fix()
    _ = player.press("n\r")
  }

  text = player.press("n")
  expect heading(text) == "job 6 Monday £0 1:00" and text.contains(" 0 m of 10")
}

test "kit that's bought in the shop counts toward whether the reel reaches tomorrow's fault" {
  (purchase, metres) = each(("3", 14), ("", 18))
  var player = Player.new(App.for_job(715, Week.new(), 14))
  _ = player.fix()
  expect player.press("n{purchase}\r").contains(" 0 m of {metres}")
}

test "whatever the reel, the yard is the same, and the counter stays within the gauge" (
  number: u32,
  reel: Reel,
  choices: Choices,
) {
  set_time_limit(120s)
  var player = Player.new(App.for_job(number, reel: reel))
  yard = player.state.day.job.yard
  expect yard == App.for_job(number).day.job.yard
  moves = [up, up, up, left, right, down, "   "]
  keys = keys_toward_fault(yard, yard.way_in.size - 2)
    + choices.map(choice => copy moves[choice % moves.size])
  for key in keys {
    gauge = player.press(key).cut_text("Cable ").1 else panic("there's no gauge")
    [_, counter, "m", "of", length, ..] = gauge.words().list() else panic("not a gauge")
    expect counter.to_int() is some(out) and length.to_int() is some(whole) and out <= whole
  }
}

// Returns what a terminal sends for these keys, with Shift held for each arrow.
fn shifted(keys: Str) -> Text { keys.replace("\x1b[", "\x1b[1;2") }

test "with Shift still down from drawing, the arrows push and pull, and leave the pencil alone" {
  var player = Player.new(App.for_job(3))
  text = player.press("b2W" + shifted(up + right + up.repeat(4) + left))
  expect shows(text, ["1:22 pm", "Here: a blockage", " 7 m of 18", " 11 of 22"])
  expect pencil_line(text) == "Pencil 1 m north of cover 2" and player.state.page.lines().size == 1
  expect shows(player.press(shifted(down)), [" 6 m of 18", " 8 of 22"])
}

test "with Shift, an arrow aims and is refused as usual, and doesn't reach behind the help" {
  var player = Player.new(App.for_job(3))
  expect player.press(shifted(right)).contains("The camera points south.")
  expect shows(player.press(shifted(down)), ["The cable is all wound in.", "1:00 pm"])
  _ = player.press("?" + shifted(up))
  player.session.send_event(:key(:escape, :plain))
  expect shows(player.press(""), [" 0 m of 18", "1:00 pm"]) and player.state.dialog is none
}

test "on any job, with any kit or reel, the game goes the same with Shift on every arrow" (
  number: u32,
  kit: Kit?,
  reel: Reel,
  metres: u8,
  choices: Choices,
) {
  set_time_limit(120s)
  week = kit.map(items => thursday_with(items))
  var player = Player.new(App.for_job(number, week, reel))
  var other = Player.new(App.for_job(number, week, reel))
  yard = player.state.day.job.yard
  moves = [up, up, left, right, down, " ", "2", "b", "W", "D", "dx\r", "?", "q", "n"]
  keys = keys_toward_fault(yard, metres % yard.way_in.size)
    + choices.map(choice => copy moves[choice % moves.size])
  for key in keys {
    expect other.frame_after(shifted(key), :true_color).runs()
      == player.frame_after(key, :true_color).runs()
    expect other.state == player.state
  }
}

test "on every screen, Shift changes nothing that an arrow does, and with Ctrl or Alt it's dead" {
  set_time_limit(120s)
  metre_in = "2{up}"
  (keys, is_working) = each<(Text, Bool)>(
    ("", true),
    (metre_in, true),
    (metre_in + "k".repeat(48), true),
    (metre_in + "?", false),
    (metre_in + "q", false),
    (monday, false),
    (monday + "n", false),
    (monday + "n?", false),
  )
  var player = Player.new(App.for_job(3, Week.new()))
  _ = player.press(keys)
  before = player.state
  for arrow in [Key.up, :down, :left, :right] {
    states = tui.Mods.all.map(mods => {
      player.state = before
      player.session.send_event(:key(arrow, mods))
      _ = player.press("")
      copy player.state
    })

    (plain, with_shift, with_others) = (states[0], states[1], states[2..])
    expect with_shift == plain and with_others.all(state => state == before)
    if not is_working {
      expect with_shift.day == before.day and with_shift.news == before.news
    }
  }
}
