// A working week: its pay, its shop and its sheet.
import ../app { App }
import ../gear { Item, Kit }
import ../helpers { at }
import ../job { Job }
import ../words
import ../working_week { Week }
import ./player { Player }
import ./reading { body, heading, pay_line, recorder_line, shows }
import ./typing { monday, to_fault }

test "outside a week, there's no day, purse, route or shop" {
  var player = Player.new(App.for_job(3))
  text = player.press(to_fault)
  expect heading(text) == "job 3 1:22" and shows(text, ["11 of 22", "bathroom floods!   laundry"])
  expect recorder_line(text) == "" and not player.press("WDDDDDWx\r").contains("£")
  expect heading(player.press("n")) == "job 4 1:00"
}

test "a week starts on Monday with nothing, and the ending shows the pay, which is settled once" {
  var player = Player.new(App.for_job(3, Week.new()))
  expect heading(player.press("")) == "job 3 Monday £0 1:00"
  for keys in [monday, "\rx\r1k"] {
    text = player.press(keys)
    expect heading(text) == "job 3 Monday £293 2:07" and text.contains("3 stars, 173 min left")
    expect pay_line(text) == "Pay £120 + £173 = £293"
    player.session.advance(5s)
  }
}

test "a fix at five o'clock pays for two stars, and no minutes" {
  var player = Player.new(App.for_job(3, Week.new()))
  text = player.press("k".repeat(37) + "2wwdddddx\r")
  expect heading(text) == "job 3 Monday £80 5:00" and text.count("★") == 2
  expect pay_line(text) == "Pay £80 + £0 = £80"
}

test "misses take nothing from an empty purse, and the ending says so" {
  var player = Player.new(App.for_job(3, Week.new()))
  text = player.press("dx\r".repeat(5) + "2wwdddddx\r")
  expect heading(text) == "job 3 Monday £0 5:40" and text.contains("1 star, 0 min left, 5 misses")
  expect pay_line(text) == "Pay £40 + £0 − £125 = −£85, limited by the purse to £0"
}

test "however a week goes, the purse is what the stars and clocks on the screen say it should be" (
  number: u32,
  days: [(u8, u8, u8, Item); 5],
) {
  set_time_limit(120s)
  var player = Player.new(App.for_job(number, Week.new())), purse = 0, owned = Set<Item>()
  for i, (tap_turns, pushes, misses, item) in days {
    for _ in 0..tap_turns % 24 { player.state.act(:turn_tap(:kitchen), 0s) }
    for _ in 0..pushes % 4 { player.state.act(:steer(:ahead), 0s) }

    // No pipe runs along the yard's edge.
    for y in 0..misses % 8 { player.state.act(:dig(at(0, 2 + y)), 0s) }
    var pay = -25 * player.state.day.holes.size
    player.state.act(:dig(player.state.day.job.yard.fault), 0s)
    text = player.press("")
    [_, _, _, shown, clock] = heading(text).words().list() else panic("not a week's top line")
    [hour, minute] = clock.split(':').filter_map(part => part.to_int()) else panic("not a time")
    if text.contains("FIXED") {
      pay += 40 * text.count("★") + max(60 * (5 - hour) - minute, 0)
    }

    purse = max(purse + pay, 0)
    expect shown == "£{purse}"
    if i == 4 { break }
    price = [60, 150, 250, 300][Int(item)]
    if price <= purse and not owned.has(item) {
      owned.add(item)
      purse -= price
    }

    expect heading(player.press("n{Int(item) + 1}\r")).contains(" £{purse} ")
  }
}

test "the shop sells an item once, if the purse can pay, and Enter starts a fresh day" {
  var player = Player.new(App.for_job(3, Week.new()))
  text = player.press(monday + "qnn")
  expect shows(text, ["Purse     £293", "Tuesday, starting at 1:30 pm", "You own   no kit"])
  expect shows(text, ["1  Root cutter  £60", "2  Recorder     £150"])
  expect shows(text, ["3  Slick cable  £250", "4  Mini digger  £300"])
  expect Item.all.all(item => text.contains(words.effect(item)))
  expect shows(player.press("4n"), ["can't afford the mini digger", "Purse     £293", "no kit"])
  expect shows(player.press("1"), ["You buy the root cutter", "Purse     £233", "£60   (owned)"])
  expect shows(player.press("1"), ["already own the root cutter", "Purse     £233"])
  expect shows(player.press("2"), ["You own   Root cutter, Recorder", "Purse     £83"])
  expect heading(player.press("\r")) == "job 4 Tuesday £83 1:30"
  expect player.state.page == App.for_job(4).page and player.state.day.tap is none
  expect player.state.day.job == App.for_job(4).day.job
}

test "lost days empty the purse but don't end the week, and the sheet sums it up" {
  var player = Player.new(App.for_job(3, Week.new()))
  _ = player.press(monday)
  expect heading(player.press("n\r" + "dx\r".repeat(5))) == "job 4 Tuesday £168 5:15"
  expect heading(player.press("n\r" + "dx\r".repeat(4))) == "job 5 Wednesday £68 5:00"
  thursday = player.press("n\r" + "dx\r".repeat(4))
  expect heading(thursday) == "job 6 Thursday £0 5:30"
  expect pay_line(thursday) == "Pay £0 − £100 = −£100, limited by the purse to −£68"
  expect heading(player.press("n\r")) == "job 7 Friday £0 3:00"
  expect heading(player.press("2wwwddddx\r")) == "job 7 Friday £185 3:55"
  expect body(player.press("n1\r")) == """
    THE WEEK'S SHEET
    Day Job Stars Pay
    Monday 3 3 ★★★ £293
    Tuesday 4 0 −£125
    Wednesday 5 0 −£100
    Thursday 6 0 −£68
    Friday 7 3 ★★★ £185
    Kit bought no kit
    Purse £185
    Total 6 stars
    Rank Apprentice
    n new week q quit
    """
  expect heading(player.press("n")) == "job 8 Monday £0 1:00"
}

test "a week's jobs wrap to 0, all of the kit lasts to its sheet, and none is left after it" {
  var player = Player.new(App.for_job(4294967293, Week.new()))
  for purchase in ["4", "31", "2", ""] {
    text = player.fix()
    if purchase == "2" { expect heading(text) == "job 4294967295 Wednesday £295 2:20" }
    _ = player.press("n{purchase}\r")
  }

  expect heading(player.fix()) == "job 1 Friday £615 3:20"
  expect shows(body(player.press("n")), [
    "Wednesday 4294967295 3 ★★★ £280\nThursday 0 3 ★★★ £250",
    "Kit bought Mini digger, Slick cable, Root cutter, Recorder\nPurse £615",
    "Total 15 stars\nRank Master",
  ])
  expect heading(player.press("n")) == "job 2 Monday £0 1:00"
  expect player.state.kit().is_empty() and player.state.day.probe.kit.is_empty()
}
