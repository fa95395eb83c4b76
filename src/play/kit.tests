// What each item of kit does on a job.
import ../app { App }
import ../gear { Item }
import ../working_week { Week }
import ./player { Player, thursday_with }
import ./reading { heading, message_line, pay_line, recorder_line, shows }
import ./typing { down, keys_toward_fault, left, monday, right, up }

test "the cutter and the recorder work together" {
  var player = Player.new(App.for_job(3, Week.new()))
  expect recorder_line(player.press(monday + "n112\r")) == ""
  expect player.press(right + up).contains("SNAGGED") and not player.press(" ").contains("SNAGGED")
  text = player.press(down + up)
  expect shows(text, ["1:34 pm", "Here: cut roots"]) and not text.contains("SNAGGED")
  further = player.press(up + left + up)
  expect recorder_line(further) == "Route south 2, left 2" and further.contains(" 4 m of 18")
  expect recorder_line(player.press(down + down)) == "Route south 2"
  expect recorder_line(player.press("21")) == ""
  again = player.press(right + up)
  expect again.contains("Here: cut roots") and not again.contains("SNAGGED")
}

test "the cutter frees the camera with one twist, and says so" {
  var player = Player.new(App.for_job(3, Week.new()))
  text = player.press("{monday}n1\r{right}{up} ")
  expect message_line(text) == "You cut through the roots, and the camera is free."
  expect heading(text) == "job 4 Tuesday £233 1:32"
}

test "with all of the kit, the camera gets to the fault, and the recorder agrees with the debrief" {
  set_time_limit(120s)
  var player = Player.new(App.for_job(u32(each(0..10)), thursday_with(Item.all)))
  yard = player.state.day.job.yard
  metres = yard.planned_route.size - 1
  text = player.press(keys_toward_fault(yard, metres).join(""))
  expect shows(text, [" {metres} m of 18", "Here: a blockage"])
  legs = recorder_line(text).trim_prefix("Route ").split_text(", ").map(leg => copy leg)
  expect legs.filter_map(leg => leg.cut(' ').1?.to_int()).sum() == metres
  ending = player.press("x\r").replace("\u{a0}", " ")
  expect ending.contains("FIXED") and legs.all(leg => ending.contains("{leg} m"))
}

const to_tuesdays_fault = "3{up}{right}{up.repeat(5)}{left}{up.repeat(3)}{right}{up}{left}"

test "the slick cable saves time and drag, and so earns more" {
  var player = Player.new(App.for_job(3, Week.new()))
  var miser = Player.new(App.for_job(3, Week.new()))
  text = player.press("{monday}n3\r{to_tuesdays_fault}")
  expect shows(text, ["Here: a blockage", "1:50 pm", " 14 m of 18", " 18 of 22"])
  expect recorder_line(text) == ""
  expect shows(miser.press("{monday}n\r{to_tuesdays_fault}"), ["1:56 pm", " 22 of 22"])
  ending = player.press("wwwwwwddddddddx\r")
  expect heading(ending) == "job 4 Tuesday £308 2:35" and player.state.day.elapsed == 95m + 30s
  expect pay_line(ending) == "Pay £120 + £145 = £265"
}

test "the digger makes a hole in 20 minutes, as the help says, and a miss is paid for at the end" {
  var player = Player.new(App.for_job(3, Week.new()))
  expect heading(player.press("b2wwdddddx\r")) == "job 3 Monday £300 2:00"
  expect player.press("n4?").contains("digs it (20 min)")
  expect heading(player.press("?\r")) == "job 4 Tuesday £0 1:30"
  expect player.press("?").contains("digs it (20 min)") and not player.press("").contains("45")
  expect heading(player.press("?x\r")) == "job 4 Tuesday £0 1:50"
  ending = player.press("3wwwwwwddddddddx\r")
  expect heading(ending) == "job 4 Tuesday £215 2:20"
  expect pay_line(ending) == "Pay £80 + £160 − £25 = £215"
}
