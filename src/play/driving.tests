// Driving the camera, and what the monitor says of it.
import ../app { App }
import ./player { Player, screen_after }
import ./reading { heading, message_line, shows }
import ./typing { down, eight_metres_in, keys_toward_fault, left, right, up }

test "the arrows drive the camera, and the counter and captions follow" {
  var player = Player.new()
  expect shows(player.press(""), [
    "1:00 pm",
    " 0 m of 18",
    "cover 1, facing north",
    "In 1 m: roots",
  ])
  expect shows(player.press(up + up), [" 1 m of 18", "SNAGGED", "Twist it free"])
  expect shows(player.press("  " + up), ["1:05 pm", " 2 m of 18", "Here: a junction ← ↑"])
  expect shows(player.press(right), [" 2 m of 18", "no opening"])
  expect shows(player.press(left), [" 3 m of 18", "turns left at 2 m", "In 1 m: a blockage"])
  expect shows(player.press(down), [" 2 m of 18", "backs out of a left turn"])
}

test "only at a cover does the monitor say which way the camera faces" {
  expect screen_after(right).contains("facing east")
  expect not screen_after(right + up).contains("east")
}

test "the monitor says how far off the next landmark is" {
  expect screen_after("2").contains("In 3 m: a downpipe")
  expect screen_after(right + right).contains("In 3 m: the street sewer")
  expect screen_after("k3" + left).contains("No joint within 1 m")
}

test "the keys that lead along the planned route end at the fault" {
  set_time_limit(120s)
  var player = Player.new(App.for_job(u32(each(0..30))))
  yard = player.state.day.job.yard
  text = player.press(keys_toward_fault(yard, yard.planned_route.size - 1).join(""))
  expect shows(text, [" {yard.planned_route.size - 1} m of 18", "Here: a blockage"])
  expect player.press("x\r").contains("FIXED")
}

test "going to the same cover, or twisting a free camera, is refused and takes no time" {
  var player = Player.new(App.for_job(3))
  expect message_line(player.press("1")) == "The camera is already down that cover."
  text = player.press(" ")
  expect message_line(text) == "The camera isn't caught on anything."
  expect heading(text) == "job 3 1:00"
}

test "roots hold the camera until the last twist tears them" {
  var player = Player.new(App.for_job(4))
  expect message_line(player.press(right + up + "  ")) == "Roots have the camera. Twist with Space."
  text = player.press(" ")
  expect message_line(text) == "The roots tear, and the camera is free."
  expect heading(text) == "job 4 1:06"
}

test "the gauges and the clock follow the work" {
  text = screen_after(up + "  " + up + left + up)
  expect shows(text, ["Cable ███░░░░░░░░ 4 m of 18", "Drag  ███░░░░░░░░", "1:07 pm █████████████ "])
  expect screen_after("k".repeat(24)).contains("3:00 pm ███████░░░░░░ daylight")
}

test "drag has a number, except while the camera is snagged" {
  snagged = screen_after(up + " ")
  expect snagged.contains("SNAGGED") and not snagged.contains("of 22")
  expect screen_after(up + "  ").contains(" 1 of 22")
}

test "the cable's bar isn't full with a metre left" {
  var player = Player.new(App.for_job(3, reel: 12))
  expect player.press(eight_metres_in + up + up + left).contains("Cable ██████████░ 11 m of 12")
  expect player.press(up).contains("Cable ███████████ 12 m of 12")
}

test "drag's bar isn't full while there's room for another push" {
  var player = Player.new(App.for_job(0))
  text = player.press("3" + [up, left, up, up, left, up.repeat(5), right, up, right].join(""))
  expect shows(text, ["Drag  ██████████░ 21 of 22", "Cable ████████░░░ 13 m of 18"])
  expect shows(player.press(up), ["Drag  ███████████ 22 of 22", "1:27 pm"])
}
