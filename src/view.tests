import ./camera { Reel }
import ./helpers { at }
import ./play/player { Player, expect_whole_message, screen_after, thursday_with }
import ./play/reading {
  body, heading, help_text, message_line, pay_line, pencil_line, recorder_line, shows,
}
import ./play/typing {
  Choices, down, eight_metres_in, keys_toward_fault, left, monday, right, to_fault, up,
}

test "the help fits the screen, and keys don't reach the game behind it" {
  var player = Player.new()
  expect shows(player.press("?" + up), ["How to play", "(45 min)", "along the pipe.", "back"])
  expect not player.press("?").contains("How to play") and player.state.day.elapsed == 0s
}

test "the help says how to read a hole and the dye, and has room for all of its words" {
  shown = help_text(screen_after("?"))
  expect shown
    == words.instructions([]).words().list().join(" ") + " space about the week escape back"
  expect shows(shown, ["within 2 m", "sodden", "tinted", "firm", "pencil on a hole"])
  expect shows(shown, ["below the fault or on another branch", "doesn't flood clears every pipe"])
}

test "the help's second page explains the week, and has room for all of its words" {
  turn = each(" ", left, right)
  shown = help_text(screen_after("?" + turn))
  expect shown
    == words.week_instructions().words().list().join(" ") + " space about the job escape back"
  expect shows(shown, ["--week", "30 min later", "£40 a star", "£25", "Recorder £150", "from 14"])
  expect screen_after("?" + turn + turn) == screen_after("?")
}

test "quitting asks first, unless the job is over" {
  var player = Player.new()
  expect player.press("q").contains("leave?") and not player.press("qn").contains("leave?")
  _ = player.press("q")
  player.session.send_event(:key(:escape, :plain))
  expect not player.press("").contains("leave?")
  expect not player.session.has_quit()
  _ = player.press("wwaax\rq")
  expect player.session.has_quit()
}

test "any keys can be played on any job" (number: u32, choices: List<u8>) {
  set_time_limit(120s)
  var player = Player.new(App.for_job(number))
  _ = player.press("")
  for choice in choices.first_items(40) {
    events = player.session.active_events()
    player.session.send_event(events[choice % events.size])
    text = player.press("")
    if player.session.has_quit() { return }
    if player.state.dialog is none and not player.state.day.is_over() {
      expect text.contains(" {player.state.day.probe.route.size - 1} m of 18")
    }
  }
}

test "a week starts on Monday with nothing, and the ending shows the pay, which is settled once" {
  var player = Player.new(App.for_job(3, Week.new()))
  expect heading(player.press("")) == "job 3 Monday £0 1:00"
  for keys in [monday, "\rx\r1k"] {
    text = player.press(keys)
    expect heading(text) == "job 3 Monday £293 2:07" and text.contains("3 stars, 173 min left")
    expect pay_line(text) == "Pay £120 + £173 = £293"
    player.session.advance(5s)
  }
}

test "a fix at five o'clock pays for two stars, and no minutes" {
  var player = Player.new(App.for_job(3, Week.new()))
  text = player.press("k".repeat(37) + "2wwdddddx\r")
  expect heading(text) == "job 3 Monday £80 5:00" and text.count("★") == 2
  expect pay_line(text) == "Pay £80 + £0 = £80"
}

test "misses take nothing from an empty purse, and the ending says so" {
  var player = Player.new(App.for_job(3, Week.new()))
  text = player.press("dx\r".repeat(5) + "2wwdddddx\r")
  expect heading(text) == "job 3 Monday £0 5:40" and text.contains("1 star, 0 min left, 5 misses")
  expect pay_line(text) == "Pay £40 + £0 − £125 = −£85, limited by the purse to £0"
}

test "quitting warns that the week will be lost, even when a job is over" {
  var player = Player.new(App.for_job(3, Week.new()))
  before = player.press(each<Text>("", monday, monday + "n"))
  expect player.press("q").contains("the week will be lost") and not player.session.has_quit()
  expect player.press("n") == before
  _ = player.press("qy")
  expect player.session.has_quit()
}

test "outside a week, there's no day, purse, route or shop" {
  var player = Player.new(App.for_job(3))
  text = player.press(to_fault)
  expect heading(text) == "job 3 1:22" and shows(text, ["11 of 22", "bathroom floods!   laundry"])
  expect recorder_line(text) == "" and not player.press("WDDDDDWx\r").contains("£")
  expect heading(player.press("n")) == "job 4 1:00"
}

test "the shop sells an item once, if the purse can pay, and Enter starts a fresh day" {
  var player = Player.new(App.for_job(3, Week.new()))
  text = player.press(monday + "qnn")
  expect shows(text, ["Purse     £293", "Tuesday, starting at 1:30 pm", "You own   no kit"])
  expect shows(text, ["1  Root cutter  £60", "2  Recorder     £150"])
  expect shows(text, ["3  Slick cable  £250", "4  Mini digger  £300"])
  expect Item.all.all(item => text.contains(words.effect(item)))
  expect shows(player.press("4n"), ["can't afford the mini digger", "Purse     £293", "no kit"])
  expect shows(player.press("1"), ["You buy the root cutter", "Purse     £233", "£60   (owned)"])
  expect shows(player.press("1"), ["already own the root cutter", "Purse     £233"])
  expect shows(player.press("2"), ["You own   Root cutter, Recorder", "Purse     £83"])
  expect heading(player.press("\r")) == "job 4 Tuesday £83 1:30"
  expect player.state.page == App.for_job(4).page and player.state.day.tap is none
  expect player.state.day.job == App.for_job(4).day.job
}

test "the cutter and the recorder work together" {
  var player = Player.new(App.for_job(3, Week.new()))
  expect recorder_line(player.press(monday + "n112\r")) == ""
  expect player.press(right + up).contains("SNAGGED") and not player.press(" ").contains("SNAGGED")
  text = player.press(down + up)
  expect shows(text, ["1:34 pm", "Here: cut roots"]) and not text.contains("SNAGGED")
  further = player.press(up + left + up)
  expect recorder_line(further) == "Route south 2, left 2" and further.contains(" 4 m of 18")
  expect recorder_line(player.press(down + down)) == "Route south 2"
  expect recorder_line(player.press("21")) == ""
  again = player.press(right + up)
  expect again.contains("Here: cut roots") and not again.contains("SNAGGED")
}

const to_tuesdays_fault = "3{up}{right}{up.repeat(5)}{left}{up.repeat(3)}{right}{up}{left}"

test "the slick cable saves time and drag, and so earns more" {
  var player = Player.new(App.for_job(3, Week.new()))
  var miser = Player.new(App.for_job(3, Week.new()))
  text = player.press("{monday}n3\r{to_tuesdays_fault}")
  expect shows(text, ["Here: a blockage", "1:50 pm", " 14 m of 18", " 18 of 22"])
  expect recorder_line(text) == ""
  expect shows(miser.press("{monday}n\r{to_tuesdays_fault}"), ["1:56 pm", " 22 of 22"])
  ending = player.press("wwwwwwddddddddx\r")
  expect heading(ending) == "job 4 Tuesday £308 2:35" and player.state.day.elapsed == 95m + 30s
  expect pay_line(ending) == "Pay £120 + £145 = £265"
}

test "the digger makes a hole in 20 minutes, as the help says, and a miss is paid for at the end" {
  var player = Player.new(App.for_job(3, Week.new()))
  expect heading(player.press("b2wwdddddx\r")) == "job 3 Monday £300 2:00"
  expect player.press("n4?").contains("digs it (20 min)")
  expect heading(player.press("?\r")) == "job 4 Tuesday £0 1:30"
  expect player.press("?").contains("digs it (20 min)") and not player.press("").contains("45")
  expect heading(player.press("?x\r")) == "job 4 Tuesday £0 1:50"
  ending = player.press("3wwwwwwddddddddx\r")
  expect heading(ending) == "job 4 Tuesday £215 2:20"
  expect pay_line(ending) == "Pay £80 + £160 − £25 = £215"
}

test "lost days empty the purse but don't end the week, and the sheet sums it up" {
  var player = Player.new(App.for_job(3, Week.new()))
  _ = player.press(monday)
  expect heading(player.press("n\r" + "dx\r".repeat(5))) == "job 4 Tuesday £168 5:15"
  expect heading(player.press("n\r" + "dx\r".repeat(4))) == "job 5 Wednesday £68 5:00"
  thursday = player.press("n\r" + "dx\r".repeat(4))
  expect heading(thursday) == "job 6 Thursday £0 5:30"
  expect pay_line(thursday) == "Pay £0 − £100 = −£100, limited by the purse to −£68"
  expect heading(player.press("n\r")) == "job 7 Friday £0 3:00"
  expect heading(player.press("2wwwddddx\r")) == "job 7 Friday £185 3:55"
  expect body(player.press("n1\r")) == """
    THE WEEK'S SHEET
    Day Job Stars Pay
    Monday 3 3 ★★★ £293
    Tuesday 4 0 −£125
    Wednesday 5 0 −£100
    Thursday 6 0 −£68
    Friday 7 3 ★★★ £185
    Kit bought no kit
    Purse £185
    Total 6 stars
    Rank Apprentice
    n new week q quit
    """
  expect heading(player.press("n")) == "job 8 Monday £0 1:00"
}

test "a week's jobs wrap to 0, all of the kit lasts to its sheet, and none is left after it" {
  var player = Player.new(App.for_job(4294967293, Week.new()))
  for purchase in ["4", "31", "2", ""] {
    text = player.fix()
    if purchase == "2" { expect heading(text) == "job 4294967295 Wednesday £295 2:20" }
    _ = player.press("n{purchase}\r")
  }

  expect heading(player.fix()) == "job 1 Friday £615 3:20"
  expect shows(body(player.press("n")), [
    "Wednesday 4294967295 3 ★★★ £280\nThursday 0 3 ★★★ £250",
    "Kit bought Mini digger, Slick cable, Root cutter, Recorder\nPurse £615",
    "Total 15 stars\nRank Master",
  ])
  expect heading(player.press("n")) == "job 2 Monday £0 1:00"
  expect player.state.kit().is_empty() and player.state.day.probe.kit.is_empty()
}

test "q asks first until Friday's job is over" {
  var player = Player.new(App.for_job(3, Week.new()))
  for _ in 0..4 {
    _ = player.fix()
    _ = player.press("n\r")
  }

  expect player.press("q").contains("the week will be lost")
  _ = player.press("n")
  expect player.fix().contains("n the week's sheet") and not player.session.has_quit()
  _ = player.press(each("q", "nq"))
  expect player.session.has_quit()
}

test "however a week goes, the purse is what the stars and clocks on the screen say it should be" (
  number: u32,
  days: [(u8, u8, u8, Item); 5],
) {
  set_time_limit(120s)
  var player = Player.new(App.for_job(number, Week.new())), purse = 0, owned = Set<Item>()
  for i, (tap_turns, pushes, misses, item) in days {
    for _ in 0..tap_turns % 24 { player.state.act(:turn_tap(:kitchen), 0s) }
    for _ in 0..pushes % 4 { player.state.act(:steer(:ahead), 0s) }

    // No pipe runs along the yard's edge.
    for y in 0..misses % 8 { player.state.act(:dig(at(0, 2 + y)), 0s) }
    var pay = -25 * player.state.day.holes.size
    player.state.act(:dig(player.state.day.job.yard.fault), 0s)
    text = player.press("")
    [_, _, _, shown, clock] = heading(text).words().list() else panic("not a week's top line")
    [hour, minute] = clock.split(':').filter_map(part => part.to_int()) else panic("not a time")
    if text.contains("FIXED") {
      pay += 40 * text.count("★") + max(60 * (5 - hour) - minute, 0)
    }

    purse = max(purse + pay, 0)
    expect shown == "£{purse}"
    if i == 4 { break }
    price = [60, 150, 250, 300][Int(item)]
    if price <= purse and not owned.has(item) {
      owned.add(item)
      purse -= price
    }

    expect heading(player.press("n{Int(item) + 1}\r")).contains(" £{purse} ")
  }
}

test "with all of the kit, the way in ends at the fault, and the recorder tells it as the debrief does" {
  set_time_limit(120s)
  var player = Player.new(App.for_job(u32(each(0..10)), thursday_with(Item.all)))
  yard = player.state.day.job.yard
  metres = yard.way_in.size - 1
  text = player.press(keys_toward_fault(yard, metres).join(""))
  expect shows(text, [" {metres} m of 18", "Here: a blockage"])
  legs = recorder_line(text).trim_prefix("Route ").split_text(", ").map(leg => copy leg)
  expect legs.filter_map(leg => leg.cut(' ').1?.to_int()).sum() == metres
  ending = player.press("x\r").replace("\u{a0}", " ")
  expect ending.contains("FIXED") and legs.all(leg => ending.contains("{leg} m"))
}

test "any keys can be played at the end of any day of a week" (days: u8, choices: Choices) {
  set_time_limit(120s)
  var player = Player.new(App.for_job(3, Week.new()))
  for _ in 0..days % 5 {
    _ = player.fix()
    _ = player.press("n\r")
  }

  _ = player.fix()
  for choice in choices {
    events = player.session.active_events()
    player.session.send_event(events[choice % events.size])
    text = player.press("")
    if player.session.has_quit() { return }
    week = player.state.week else panic("the week has gone")
    if player.state.dialog is none { expect text.lines()[0].contains("day  £{week.purse}") }
  }
}

test "a shorter reel that reaches the fault changes no time or star" {
  var player = Player.new(App.for_job(3, reel: 10))
  expect shows(player.press(""), [" 0 m of 10", "The garden floods"])
  expect shows(player.press(to_fault), ["1:22 pm", "Here: a blockage", " 7 m of 10", " 11 of 22"])
  text = player.press("WDDDDDWx\r")
  expect shows(text, ["2:07 pm", "FIXED"]) and text.count("★") == 3
}

test "a push past the reel's end is refused, and changes nothing" {
  var player = Player.new(App.for_job(3, reel: 8))
  at_end = ["1:19 pm", "Cable ███████████ 8 m of 8", " 14 of 22"]
  expect shows(player.press(eight_metres_in), at_end)
  before = player.state.day
  text = player.press(up)
  expect shows(text, at_end) and text.contains("The reel is empty") and player.state.day == before
  expect player.press(down).contains(" 7 m of 8")
}

test "the full reel goes on where the short one stops" {
  var player = Player.new(each(App.for_job(3, reel: 18), App.for_job(3)))
  expect player.press(eight_metres_in).contains(" 8 m of 18")
  expect shows(player.press(up), [" 9 m of 18", "1:20 pm"])
}

test "the reel lasts to the next job" {
  var player = Player.new(App.for_job(6, reel: 10))
  expect shows(player.press("wwwx\r"), ["FIXED", "1:45 pm"])
  text = player.press("n")
  expect heading(text) == "job 7 1:00" and text.contains(" 0 m of 10")
}

test "the reel lasts through the shop, and the slick cable goes no further than its end" {
  var player = Player.new(App.for_job(22, Week.new(), 10))
  expect pay_line(player.press("ddddddddssx\r")).ends_with("= £315")
  expect heading(player.press("n3\r")) == "job 23 Tuesday £65 1:30"
  text = player.press("2" + [right, up, left, up, up, right, up, left, up, up, left].join(""))
  expect shows(text, ["1:47 pm", " 10 m of 10", " 14 of 22"])
  expect shows(player.press(up), ["The reel is empty", "1:47 pm", " 10 m of 10"])
}

test "a job that the reel can't reach has the full one and says so, and the next goes back" {
  // Job 2's fault is 12 m from the nearest cover.
  var player = Player.new(App.for_job(2, reel: 11))
  text = player.press("")
  expect text.contains(" 0 m of 18") and message_line(text).starts_with("Your 11 m reel won't")
  expect_whole_message(player.state)
  keys = keys_toward_fault(player.state.day.job.yard, 12).join("")
  expect shows(player.press(keys), [" 12 m of 18", "Here: a blockage"])
  expect player.press("x\r").contains("FIXED")
  expect shows(player.press("n"), ["job 3 ", " 0 m of 11", "The garden floods"])
}

test "the choice of reel outlasts the days that need the full one, and the week" {
  var player = Player.new(App.for_job(1, Week.new(), 10))
  for metres in [10, 18, 10, 18, 18] {
    expect player.press("").contains(" 0 m of {metres}")
    _ = player.fix()
    _ = player.press("n\r")
  }

  text = player.press("n")
  expect heading(text) == "job 6 Monday £0 1:00" and text.contains(" 0 m of 10")
}

test "kit that's bought in the shop counts toward whether the reel reaches tomorrow's fault" {
  (purchase, metres) = each(("3", 14), ("", 18))
  var player = Player.new(App.for_job(715, Week.new(), 14))
  _ = player.fix()
  expect player.press("n{purchase}\r").contains(" 0 m of {metres}")
}

test "whatever the reel, the yard is the same, and the counter stays within the gauge" (
  number: u32,
  reel: Reel,
  choices: Choices,
) {
  set_time_limit(120s)
  var player = Player.new(App.for_job(number, reel: reel))
  yard = player.state.day.job.yard
  expect yard == App.for_job(number).day.job.yard
  moves = [up, up, up, left, right, down, "   "]
  keys = keys_toward_fault(yard, yard.way_in.size - 2)
    + choices.map(choice => copy moves[choice % moves.size])
  for key in keys {
    gauge = player.press(key).cut_text("Cable ").1 else panic("there's no gauge")
    [_, counter, "m", "of", length, ..] = gauge.words().list() else panic("not a gauge")
    expect counter.to_int() is some(out) and length.to_int() is some(whole) and out <= whole
  }
}

// Returns what a terminal sends for these keys, with Shift held for each arrow.
fn shifted(keys: Str) -> Text { keys.replace("\x1b[", "\x1b[1;2") }

test "with Shift still down from drawing, the arrows push and pull, and leave the pencil alone" {
  var player = Player.new(App.for_job(3))
  text = player.press("b2W" + shifted(up + right + up.repeat(4) + left))
  expect shows(text, ["1:22 pm", "Here: a blockage", " 7 m of 18", " 11 of 22"])
  expect pencil_line(text) == "Pencil 1 m north of cover 2" and player.state.page.lines().size == 1
  expect shows(player.press(shifted(down)), [" 6 m of 18", " 8 of 22"])
}

test "with Shift, an arrow aims and is refused as usual, and doesn't reach behind the help" {
  var player = Player.new(App.for_job(3))
  expect player.press(shifted(right)).contains("The camera points south.")
  expect shows(player.press(shifted(down)), ["The cable is all wound in.", "1:00 pm"])
  _ = player.press("?" + shifted(up))
  player.session.send_event(:key(:escape, :plain))
  expect shows(player.press(""), [" 0 m of 18", "1:00 pm"]) and player.state.dialog is none
}

test "on any job, with any kit or reel, the game goes the same with Shift on every arrow" (
  number: u32,
  kit: Kit?,
  reel: Reel,
  metres: u8,
  choices: Choices,
) {
  set_time_limit(120s)
  week = kit.map(items => thursday_with(items))
  var player = Player.new(App.for_job(number, week, reel))
  var other = Player.new(App.for_job(number, week, reel))
  yard = player.state.day.job.yard
  moves = [up, up, left, right, down, " ", "2", "b", "W", "D", "dx\r", "?", "q", "n"]
  keys = keys_toward_fault(yard, metres % yard.way_in.size)
    + choices.map(choice => copy moves[choice % moves.size])
  for key in keys {
    expect other.frame_after(shifted(key), :true_color).runs()
      == player.frame_after(key, :true_color).runs()
    expect other.state == player.state
  }
}

test "on every screen, Shift changes nothing that an arrow does, and with Ctrl or Alt it's dead" {
  set_time_limit(120s)
  metre_in = "2{up}"
  (keys, is_working) = each<(Text, Bool)>(
    ("", true),
    (metre_in, true),
    (metre_in + "k".repeat(48), true),
    (metre_in + "?", false),
    (metre_in + "q", false),
    (monday, false),
    (monday + "n", false),
    (monday + "n?", false),
  )
  var player = Player.new(App.for_job(3, Week.new()))
  _ = player.press(keys)
  before = player.state
  for arrow in [Key.up, :down, :left, :right] {
    states = tui.Mods.all.map(mods => {
      player.state = before
      player.session.send_event(:key(arrow, mods))
      _ = player.press("")
      copy player.state
    })

    (plain, with_shift, with_others) = (states[0], states[1], states[2..])
    expect with_shift == plain and with_others.all(state => state == before)
    if not is_working {
      expect with_shift.day == before.day and with_shift.news == before.news
    }
  }
}
