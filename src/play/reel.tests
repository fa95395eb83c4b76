// Playing with a shorter reel.
import ../app { App }
import ../camera { Reel }
import ../working_week { Week }
import ./player { Player, expect_whole_message }
import ./reading { heading, message_line, pay_line, shows }
import ./typing { Choices, down, eight_metres_in, keys_toward_fault, left, right, to_fault, up }

test "a shorter reel that reaches the fault changes no time or star" {
  var player = Player.new(App.for_job(3, reel: 10))
  expect shows(player.press(""), [" 0 m of 10", "The garden floods"])
  expect shows(player.press(to_fault), ["1:22 pm", "Here: a blockage", " 7 m of 10", " 11 of 22"])
  text = player.press("WDDDDDWx\r")
  expect shows(text, ["2:07 pm", "FIXED"]) and text.count("★") == 3
}

test "a push past the reel's end is refused, and changes nothing" {
  var player = Player.new(App.for_job(3, reel: 8))
  at_end = ["1:19 pm", "Cable ███████████ 8 m of 8", " 14 of 22"]
  expect shows(player.press(eight_metres_in), at_end)
  before = player.state.day
  text = player.press(up)
  expect shows(text, at_end) and text.contains("The reel is empty") and player.state.day == before
  expect player.press(down).contains(" 7 m of 8")
}

test "the full reel goes on where the short one stops" {
  var player = Player.new(each(App.for_job(3, reel: 18), App.for_job(3)))
  expect player.press(eight_metres_in).contains(" 8 m of 18")
  expect shows(player.press(up), [" 9 m of 18", "1:20 pm"])
}

test "whatever the reel, the yard is the same, and the counter stays within the gauge" (
  number: u32,
  reel: Reel,
  choices: Choices,
) {
  set_time_limit(120s)
  var player = Player.new(App.for_job(number, reel: reel))
  yard = player.state.day.job.yard
  expect yard == App.for_job(number).day.job.yard
  moves = [up, up, up, left, right, down, "   "]
  keys = keys_toward_fault(yard, yard.planned_route.size - 2)
    + choices.map(choice => copy moves[choice % moves.size])
  for key in keys {
    gauge = player.press(key).cut_text("Cable ").1 else panic("there's no gauge")
    [_, counter, "m", "of", length, ..] = gauge.words().list() else panic("not a gauge")
    expect counter.to_int() is some(out) and length.to_int() is some(whole) and out <= whole
  }
}

test "the reel lasts to the next job" {
  var player = Player.new(App.for_job(6, reel: 10))
  expect shows(player.press("wwwx\r"), ["FIXED", "1:45 pm"])
  text = player.press("n")
  expect heading(text) == "job 7 1:00" and text.contains(" 0 m of 10")
}

test "the reel lasts through the shop, and the slick cable goes no further than its end" {
  var player = Player.new(App.for_job(22, Week.new(), 10))
  expect pay_line(player.press("ddddddddssx\r")).ends_with("= £315")
  expect heading(player.press("n3\r")) == "job 23 Tuesday £65 1:30"
  text = player.press("2" + [right, up, left, up, up, right, up, left, up, up, left].join(""))
  expect shows(text, ["1:47 pm", " 10 m of 10", " 14 of 22"])
  expect shows(player.press(up), ["The reel is empty", "1:47 pm", " 10 m of 10"])
}

test "a job that the reel can't reach has the full one and says so, and the next goes back" {
  // Job 2's fault is 12 m from the nearest cover.
  var player = Player.new(App.for_job(2, reel: 11))
  text = player.press("")
  expect text.contains(" 0 m of 18") and message_line(text).starts_with("Your 11 m reel won't")
  expect_whole_message(player.state)
  keys = keys_toward_fault(player.state.day.job.yard, 12).join("")
  expect shows(player.press(keys), [" 12 m of 18", "Here: a blockage"])
  expect player.press("x\r").contains("FIXED")
  expect shows(player.press("n"), ["job 3 ", " 0 m of 11", "The garden floods"])
}

test "the choice of reel outlasts the days that need the full one, and the week" {
  var player = Player.new(App.for_job(1, Week.new(), 10))
  for metres in [10, 18, 10, 18, 18] {
    expect player.press("").contains(" 0 m of {metres}")
    _ = player.fix()
    _ = player.press("n\r")
  }

  text = player.press("n")
  expect heading(text) == "job 6 Monday £0 1:00" and text.contains(" 0 m of 10")
}

test "kit that's bought in the shop counts toward whether the reel reaches tomorrow's fault" {
  (purchase, metres) = each(("3", 14), ("", 18))
  var player = Player.new(App.for_job(715, Week.new(), 14))
  _ = player.fix()
  expect player.press("n{purchase}\r").contains(" 0 m of {metres}")
}
