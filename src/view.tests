import ./camera { Reel }
import ./helpers { as_shown, at, job_of, sample_job }
import ./twin { in_view, twin_of }
import ./play/player { Player, screen_after, thursday_with }
import ./play/reading {
  body, heading, help_text, message_line, pay_line, pencil_line, recorder_line, shows,
}
import ./play/typing {
  Choices, down, eight_metres_in, keys_toward_fault, left, monday, right, to_fault, up,
}

test "a small terminal is asked to grow, and the game waits" {
  var player = Player.new(size: each((79, 24), (80, 23), (20, 5)))
  expect player.press(up).contains("enlarge")
  expect player.state.day.elapsed == 0s
  _ = player.press("qy")
  expect player.session.has_quit()
}

fn expect_whole_message(state: App) {
  whole = words.message(state.day, state.news)
  shown = message_line(screen(state, 0s, :no_color).text())
  expect shown == whole
    or shown == "{whole} It's five o'clock, and there's only time to dig one last hole."
}

test "the longest messages aren't cut short, even as the light goes" {
  (keys, part) = each<(Text, Text)>(
    ("", "The garden floods"),
    ("dddssx\r", "nobody uses. Under the puddle"),
    ("k".repeat(39) + "dddssx\r", "nobody uses. Under the puddle"),
    ("l".repeat(47) + "b", "stays as it was. It's five"),
    ("k".repeat(46) + up + "  " + up + left + (up + down).repeat(2) + down, "before. It's five"),
  )
  yard = job.Yard { ..helpers.sample_yard(), puddle: at(7, 8) }
  var player = Player.new(App.new(1, job_of(yard)))
  expect message_line(player.press(keys)).contains(part)
  expect_whole_message(player.state)
}

test "whatever she does, at any time of day, the message isn't cut short" (
  tap_turns: u8,
  actions: List<afternoon.Action>,
) {
  set_time_limit(120s)
  var state = App.new(1, sample_job())
  for _ in 0..tap_turns % 48 { state.act(:turn_tap(:kitchen), 0s) }
  for action in actions.first_items(20) {
    state.act(action, 0s)
    expect_whole_message(state)
  }
}

test "at five o'clock, only digging is left" {
  expect shows(screen_after("k".repeat(48)), ["5:00 pm", "the light has gone", "one last hole"])
}

test "a camera that snags as the light goes isn't to be twisted" {
  text = screen_after("k".repeat(47) + right + (up + down).repeat(2) + left + up + " ")
  expect text.contains("the light has gone") and not text.contains("Twist with Space")
}

test "whatever work uses up the daylight, the only advice from then on is to dig" {
  var state = App.new(1, sample_job())
  for _ in 0..each(43..=47) { state.act(:turn_tap(:kitchen), 0s) }

  // Each trip along the clear pipe takes 75 s.
  trip: List<afternoon.Action> = [:steer(:right), :steer(:ahead), :pull, :steer(:left)]
  for _ in 0..each(0..4) {
    for action in trip { state.act(action, 0s) }
  }

  work: List<afternoon.Action> = [
    :steer(:ahead),
    :twist,
    :twist,
    :steer(:ahead),
    :steer(:left),
    :pull,
    :pull,
    :move_to(1),
  ]
  for action in work {
    state.act(action, 0s)
    text = message(state).text().replace("\n", " ")
    if state.day.is_dark() {
      expect text.contains("one last hole") and not text.contains("Space")
    }
  }
}

test "the picture moves while the camera glides or water runs, and otherwise rests" {
  var player = Player.new()
  gliding = player.press(right + up)
  player.session.advance(1s)
  expect player.press("") != gliding and player.session.next_timeout() is none
  _ = player.press("l")
  player.session.advance(1s)
  _ = player.press("")
  expect player.session.next_timeout() is not none
}

test "water that's seen from a dry pipe keeps rippling" {
  var player = Player.new()
  _ = player.press("b2" + left + up + up + right + up)
  player.session.advance(1s)
  expect shows(player.press(""), ["No water here", "In 2 m: cover 1"])
  expect player.session.next_timeout() is not none
}

// Tries this place, and every place that the camera can go on to.
fn expect_still_if_resting(state: App) {
  if not is_animating(state, 10s) {
    expect screen(state, 10s, :true_color).runs() == screen(state, 10300ms, :true_color).runs()
  }

  for turn in grid.Turn.all {
    var next = copy state
    next.act(:steer(turn), 0s)
    if next.news is not :did(:pushed(_)) { continue }
    while next.day.probe.snag > 0 { next.act(:twist, 0s) }
    expect_still_if_resting(next)
  }
}

test "wherever the camera is, the redraws only stop if the screen has stopped changing" {
  set_time_limit(120s)
  var state = App.new(1, sample_job())
  state.act(:turn_tap(each(Room.all)), 0s)
  state.act(:move_to(each(0..3)), 0s)
  for _ in 0..each(0..3) { state.act(:steer(:right), 0s) }
  expect_still_if_resting(state)
}

test "on any colour terminal, nothing is written in the colour of its background" {
  palette = each<ColorSupport>(:ansi16, :ansi256, :true_color)
  var player = Player.new(App.for_job(3))

  // These run a tap, draw each flag, dig up earth, and then mark and dig the fault.
  for keys in ["bDfDffDfffDffffDfffff", "sx\r", "2WDDDDDWx", "\r"] {
    _ = player.press(keys)
    player.session.advance(5s)
    for row in player.frame_after("", palette).runs() {
      // The picture's half blocks are two pixels, which may well match.
      for run in row.filter(run => not run.text.replace("▀", "").is_blank()) {
        if run.style.background is :usual { continue }
        expect as_shown(run.style.color, palette) != as_shown(run.style.background, palette)
      }
    }
  }
}

// The same yard as far as anyone can see from cover 1. It has a longer main, no spur, and another
// course for the kitchen's drain and its fault.
fn twin_job() -> job.Job {
  var pipes = helpers.draw_network("""
    .........
    v...v...v
    v...v...v
    >>>>v...v
    ....v...v
    ....v...v
    ....v<<<<
    ....v....
    ....v....
    ....>>>>S
    """)
  pipes.obstruct(at(3, 3), :blockage)
  pipes.obstruct(at(4, 5), :roots(1))
  way_in: List<grid.Spot> = [at(4, 6), at(4, 5), at(4, 4), at(4, 3), at(3, 3)]
  yard = job.Yard { ..helpers.sample_yard(), pipes, fault: at(3, 3), way_in }
  job_of(yard)
}

// The twins from `twin_of` don't cover this: they lack no pipe, and nobody sketches on them.
test "pipes that are out of the lamp's sight leave no trace on the screen" (choices: Choices) {
  set_time_limit(120s)
  var player = Player.new(), twin = Player.new(App.new(1, twin_job()))
  keys = "wasdWASDefxkbl".char_list()
  typed = choices.map(choice => "{keys[choice % keys.size]}").join("")
  expect player.press(typed) == twin.press(typed)
}

test "on any job, with any cover or kit, what she hasn't reached makes no difference to the screen" (
  number: u32,
  kit: Kit?,
  metres: u8,
  choices: Choices,
) {
  set_time_limit(120s)
  week = kit.map(items => thursday_with(items))
  var player = Player.new(App.for_job(number, week))
  yard = player.state.day.job.yard
  moves = [up, up, up, left, right, down, "   ", "1", "2", "3", "k", "b", "l", "wx\r", "dx\r", "?"]
  keys = keys_toward_fault(yard, metres % yard.way_in.size)
    + choices.map(choice => copy moves[choice % moves.size])

  var seen = Set.of(in_view(player.state.day)), frames = List<Frame>(), day = player.state.day
  for key in keys {
    frame = player.frame_after(key, :true_color)
    if player.state.day.is_over() { break }
    frames.push(frame)
    day = player.state.day
    seen.extend(in_view(day))
  }

  var other = Player.new(App.new(number, twin_of(day, seen), week))
  for i, frame in frames {
    expect other.frame_after(keys[i], :true_color).runs() == frame.runs()
  }
}

test "the help fits the screen, and keys don't reach the game behind it" {
  var player = Player.new()
  expect shows(player.press("?" + up), ["How to play", "(45 min)", "along the pipe.", "back"])
  expect not player.press("?").contains("How to play") and player.state.day.elapsed == 0s
}

test "the help says how to read a hole and the dye, and has room for all of its words" {
  shown = help_text(screen_after("?"))
  expect shown
    == words.instructions([]).words().list().join(" ") + " space about the week escape back"
  expect shows(shown, ["within 2 m", "sodden", "tinted", "firm", "pencil on a hole"])
  expect shows(shown, ["below the fault or on another branch", "doesn't flood clears every pipe"])
}

test "the help's second page explains the week, and has room for all of its words" {
  turn = each(" ", left, right)
  shown = help_text(screen_after("?" + turn))
  expect shown
    == words.week_instructions().words().list().join(" ") + " space about the job escape back"
  expect shows(shown, ["--week", "30 min later", "£40 a star", "£25", "Recorder £150", "from 14"])
  expect screen_after("?" + turn + turn) == screen_after("?")
}

test "quitting asks first, unless the job is over" {
  var player = Player.new()
  expect player.press("q").contains("leave?") and not player.press("qn").contains("leave?")
  _ = player.press("q")
  player.session.send_event(:key(:escape, :plain))
  expect not player.press("").contains("leave?")
  expect not player.session.has_quit()
  _ = player.press("wwaax\rq")
  expect player.session.has_quit()
}

test "any keys can be played on any job" (number: u32, choices: List<u8>) {
  set_time_limit(120s)
  var player = Player.new(App.for_job(number))
  _ = player.press("")
  for choice in choices.first_items(40) {
    events = player.session.active_events()
    player.session.send_event(events[choice % events.size])
    text = player.press("")
    if player.session.has_quit() { return }
    if player.state.dialog is none and not player.state.day.is_over() {
      expect text.contains(" {player.state.day.probe.route.size - 1} m of 18")
    }
  }
}

test "a week starts on Monday with nothing, and the ending shows the pay, which is settled once" {
  var player = Player.new(App.for_job(3, Week.new()))
  expect heading(player.press("")) == "job 3 Monday £0 1:00"
  for keys in [monday, "\rx\r1k"] {
    text = player.press(keys)
    expect heading(text) == "job 3 Monday £293 2:07" and text.contains("3 stars, 173 min left")
    expect pay_line(text) == "Pay £120 + £173 = £293"
    player.session.advance(5s)
  }
}

test "a fix at five o'clock pays for two stars, and no minutes" {
  var player = Player.new(App.for_job(3, Week.new()))
  text = player.press("k".repeat(37) + "2wwdddddx\r")
  expect heading(text) == "job 3 Monday £80 5:00" and text.count("★") == 2
  expect pay_line(text) == "Pay £80 + £0 = £80"
}

test "misses take nothing from an empty purse, and the ending says so" {
  var player = Player.new(App.for_job(3, Week.new()))
  text = player.press("dx\r".repeat(5) + "2wwdddddx\r")
  expect heading(text) == "job 3 Monday £0 5:40" and text.contains("1 star, 0 min left, 5 misses")
  expect pay_line(text) == "Pay £40 + £0 − £125 = −£85, limited by the purse to £0"
}

test "quitting warns that the week will be lost, even when a job is over" {
  var player = Player.new(App.for_job(3, Week.new()))
  before = player.press(each<Text>("", monday, monday + "n"))
  expect player.press("q").contains("the week will be lost") and not player.session.has_quit()
  expect player.press("n") == before
  _ = player.press("qy")
  expect player.session.has_quit()
}

test "outside a week, there's no day, purse, route or shop" {
  var player = Player.new(App.for_job(3))
  text = player.press(to_fault)
  expect heading(text) == "job 3 1:22" and shows(text, ["11 of 22", "bathroom floods!   laundry"])
  expect recorder_line(text) == "" and not player.press("WDDDDDWx\r").contains("£")
  expect heading(player.press("n")) == "job 4 1:00"
}

test "the shop sells an item once, if the purse can pay, and Enter starts a fresh day" {
  var player = Player.new(App.for_job(3, Week.new()))
  text = player.press(monday + "qnn")
  expect shows(text, ["Purse     £293", "Tuesday, starting at 1:30 pm", "You own   no kit"])
  expect shows(text, ["1  Root cutter  £60", "2  Recorder     £150"])
  expect shows(text, ["3  Slick cable  £250", "4  Mini digger  £300"])
  expect Item.all.all(item => text.contains(words.effect(item)))
  expect shows(player.press("4n"), ["can't afford the mini digger", "Purse     £293", "no kit"])
  expect shows(player.press("1"), ["You buy the root cutter", "Purse     £233", "£60   (owned)"])
  expect shows(player.press("1"), ["already own the root cutter", "Purse     £233"])
  expect shows(player.press("2"), ["You own   Root cutter, Recorder", "Purse     £83"])
  expect heading(player.press("\r")) == "job 4 Tuesday £83 1:30"
  expect player.state.page == App.for_job(4).page and player.state.day.tap is none
  expect player.state.day.job == App.for_job(4).day.job
}

test "the cutter and the recorder work together" {
  var player = Player.new(App.for_job(3, Week.new()))
  expect recorder_line(player.press(monday + "n112\r")) == ""
  expect player.press(right + up).contains("SNAGGED") and not player.press(" ").contains("SNAGGED")
  text = player.press(down + up)
  expect shows(text, ["1:34 pm", "Here: cut roots"]) and not text.contains("SNAGGED")
  further = player.press(up + left + up)
  expect recorder_line(further) == "Route south 2, left 2" and further.contains(" 4 m of 18")
  expect recorder_line(player.press(down + down)) == "Route south 2"
  expect recorder_line(player.press("21")) == ""
  again = player.press(right + up)
  expect again.contains("Here: cut roots") and not again.contains("SNAGGED")
}

const to_tuesdays_fault = "3{up}{right}{up.repeat(5)}{left}{up.repeat(3)}{right}{up}{left}"

test "the slick cable saves time and drag, and so earns more" {
  var player = Player.new(App.for_job(3, Week.new()))
  var miser = Player.new(App.for_job(3, Week.new()))
  text = player.press("{monday}n3\r{to_tuesdays_fault}")
  expect shows(text, ["Here: a blockage", "1:50 pm", " 14 m of 18", " 18 of 22"])
  expect recorder_line(text) == ""
  expect shows(miser.press("{monday}n\r{to_tuesdays_fault}"), ["1:56 pm", " 22 of 22"])
  ending = player.press("wwwwwwddddddddx\r")
  expect heading(ending) == "job 4 Tuesday £308 2:35" and player.state.day.elapsed == 95m + 30s
  expect pay_line(ending) == "Pay £120 + £145 = £265"
}

test "the digger makes a hole in 20 minutes, as the help says, and a miss is paid for at the end" {
  var player = Player.new(App.for_job(3, Week.new()))
  expect heading(player.press("b2wwdddddx\r")) == "job 3 Monday £300 2:00"
  expect player.press("n4?").contains("digs it (20 min)")
  expect heading(player.press("?\r")) == "job 4 Tuesday £0 1:30"
  expect player.press("?").contains("digs it (20 min)") and not player.press("").contains("45")
  expect heading(player.press("?x\r")) == "job 4 Tuesday £0 1:50"
  ending = player.press("3wwwwwwddddddddx\r")
  expect heading(ending) == "job 4 Tuesday £215 2:20"
  expect pay_line(ending) == "Pay £80 + £160 − £25 = £215"
}

test "below its top line, the shop is the same whichever job comes next" {
  shops = [u32(3), 40].map(number => {
    var player = Player.new(App.new(number, sample_job(), Week.new()))
    player.frame_after("wwaax\rn2", :true_color).runs()
  })

  expect shops[0][1..] == shops[1][1..]
}

test "lost days empty the purse but don't end the week, and the sheet sums it up" {
  var player = Player.new(App.for_job(3, Week.new()))
  _ = player.press(monday)
  expect heading(player.press("n\r" + "dx\r".repeat(5))) == "job 4 Tuesday £168 5:15"
  expect heading(player.press("n\r" + "dx\r".repeat(4))) == "job 5 Wednesday £68 5:00"
  thursday = player.press("n\r" + "dx\r".repeat(4))
  expect heading(thursday) == "job 6 Thursday £0 5:30"
  expect pay_line(thursday) == "Pay £0 − £100 = −£100, limited by the purse to −£68"
  expect heading(player.press("n\r")) == "job 7 Friday £0 3:00"
  expect heading(player.press("2wwwddddx\r")) == "job 7 Friday £185 3:55"
  expect body(player.press("n1\r")) == """
    THE WEEK'S SHEET
    Day Job Stars Pay
    Monday 3 3 ★★★ £293
    Tuesday 4 0 −£125
    Wednesday 5 0 −£100
    Thursday 6 0 −£68
    Friday 7 3 ★★★ £185
    Kit bought no kit
    Purse £185
    Total 6 stars
    Rank Apprentice
    n new week q quit
    """
  expect heading(player.press("n")) == "job 8 Monday £0 1:00"
}

test "a week's jobs wrap to 0, all of the kit lasts to its sheet, and none is left after it" {
  var player = Player.new(App.for_job(4294967293, Week.new()))
  for purchase in ["4", "31", "2", ""] {
    text = player.fix()
    if purchase == "2" { expect heading(text) == "job 4294967295 Wednesday £295 2:20" }
    _ = player.press("n{purchase}\r")
  }

  expect heading(player.fix()) == "job 1 Friday £615 3:20"
  expect shows(body(player.press("n")), [
    "Wednesday 4294967295 3 ★★★ £280\nThursday 0 3 ★★★ £250",
    "Kit bought Mini digger, Slick cable, Root cutter, Recorder\nPurse £615",
    "Total 15 stars\nRank Master",
  ])
  expect heading(player.press("n")) == "job 2 Monday £0 1:00"
  expect player.state.kit().is_empty() and player.state.day.probe.kit.is_empty()
}

test "q asks first until Friday's job is over" {
  var player = Player.new(App.for_job(3, Week.new()))
  for _ in 0..4 {
    _ = player.fix()
    _ = player.press("n\r")
  }

  expect player.press("q").contains("the week will be lost")
  _ = player.press("n")
  expect player.fix().contains("n the week's sheet") and not player.session.has_quit()
  _ = player.press(each("q", "nq"))
  expect player.session.has_quit()
}

test "however a week goes, the purse is what the stars and clocks on the screen say it should be" (
  number: u32,
  days: [(u8, u8, u8, Item); 5],
) {
  set_time_limit(120s)
  var player = Player.new(App.for_job(number, Week.new())), purse = 0, owned = Set<Item>()
  for i, (tap_turns, pushes, misses, item) in days {
    for _ in 0..tap_turns % 24 { player.state.act(:turn_tap(:kitchen), 0s) }
    for _ in 0..pushes % 4 { player.state.act(:steer(:ahead), 0s) }

    // No pipe runs along the yard's edge.
    for y in 0..misses % 8 { player.state.act(:dig(at(0, 2 + y)), 0s) }
    var pay = -25 * player.state.day.holes.size
    player.state.act(:dig(player.state.day.job.yard.fault), 0s)
    text = player.press("")
    [_, _, _, shown, clock] = heading(text).words().list() else panic("not a week's top line")
    [hour, minute] = clock.split(':').filter_map(part => part.to_int()) else panic("not a time")
    if text.contains("FIXED") {
      pay += 40 * text.count("★") + max(60 * (5 - hour) - minute, 0)
    }

    purse = max(purse + pay, 0)
    expect shown == "£{purse}"
    if i == 4 { break }
    price = [60, 150, 250, 300][Int(item)]
    if price <= purse and not owned.has(item) {
      owned.add(item)
      purse -= price
    }

    expect heading(player.press("n{Int(item) + 1}\r")).contains(" £{purse} ")
  }
}

test "with all of the kit, the way in ends at the fault, and the recorder tells it as the debrief does" {
  set_time_limit(120s)
  var player = Player.new(App.for_job(u32(each(0..10)), thursday_with(Item.all)))
  yard = player.state.day.job.yard
  metres = yard.way_in.size - 1
  text = player.press(keys_toward_fault(yard, metres).join(""))
  expect shows(text, [" {metres} m of 18", "Here: a blockage"])
  legs = recorder_line(text).trim_prefix("Route ").split_text(", ").map(leg => copy leg)
  expect legs.filter_map(leg => leg.cut(' ').1?.to_int()).sum() == metres
  ending = player.press("x\r").replace("\u{a0}", " ")
  expect ending.contains("FIXED") and legs.all(leg => ending.contains("{leg} m"))
}

test "any keys can be played at the end of any day of a week" (days: u8, choices: Choices) {
  set_time_limit(120s)
  var player = Player.new(App.for_job(3, Week.new()))
  for _ in 0..days % 5 {
    _ = player.fix()
    _ = player.press("n\r")
  }

  _ = player.fix()
  for choice in choices {
    events = player.session.active_events()
    player.session.send_event(events[choice % events.size])
    text = player.press("")
    if player.session.has_quit() { return }
    week = player.state.week else panic("the week has gone")
    if player.state.dialog is none { expect text.lines()[0].contains("day  £{week.purse}") }
  }
}

test "a shorter reel that reaches the fault changes no time or star" {
  var player = Player.new(App.for_job(3, reel: 10))
  expect shows(player.press(""), [" 0 m of 10", "The garden floods"])
  expect shows(player.press(to_fault), ["1:22 pm", "Here: a blockage", " 7 m of 10", " 11 of 22"])
  text = player.press("WDDDDDWx\r")
  expect shows(text, ["2:07 pm", "FIXED"]) and text.count("★") == 3
}

test "a push past the reel's end is refused, and changes nothing" {
  var player = Player.new(App.for_job(3, reel: 8))
  at_end = ["1:19 pm", "Cable ███████████ 8 m of 8", " 14 of 22"]
  expect shows(player.press(eight_metres_in), at_end)
  before = player.state.day
  text = player.press(up)
  expect shows(text, at_end) and text.contains("The reel is empty") and player.state.day == before
  expect player.press(down).contains(" 7 m of 8")
}

test "the full reel goes on where the short one stops" {
  var player = Player.new(each(App.for_job(3, reel: 18), App.for_job(3)))
  expect player.press(eight_metres_in).contains(" 8 m of 18")
  expect shows(player.press(up), [" 9 m of 18", "1:20 pm"])
}

test "the reel lasts to the next job" {
  var player = Player.new(App.for_job(6, reel: 10))
  expect shows(player.press("wwwx\r"), ["FIXED", "1:45 pm"])
  text = player.press("n")
  expect heading(text) == "job 7 1:00" and text.contains(" 0 m of 10")
}

test "the reel lasts through the shop, and the slick cable goes no further than its end" {
  var player = Player.new(App.for_job(22, Week.new(), 10))
  expect pay_line(player.press("ddddddddssx\r")).ends_with("= £315")
  expect heading(player.press("n3\r")) == "job 23 Tuesday £65 1:30"
  text = player.press("2" + [right, up, left, up, up, right, up, left, up, up, left].join(""))
  expect shows(text, ["1:47 pm", " 10 m of 10", " 14 of 22"])
  expect shows(player.press(up), ["The reel is empty", "1:47 pm", " 10 m of 10"])
}

test "a job that the reel can't reach has the full one and says so, and the next goes back" {
  // Job 2's fault is 12 m from the nearest cover.
  var player = Player.new(App.for_job(2, reel: 11))
  text = player.press("")
  expect text.contains(" 0 m of 18") and message_line(text).starts_with("Your 11 m reel won't")
  expect_whole_message(player.state)
  keys = keys_toward_fault(player.state.day.job.yard, 12).join("")
  expect shows(player.press(keys), [" 12 m of 18", "Here: a blockage"])
  expect player.press("x\r").contains("FIXED")
  expect shows(player.press("n"), ["job 3 ", " 0 m of 11", "The garden floods"])
}

test "the choice of reel outlasts the days that need the full one, and the week" {
  var player = Player.new(App.for_job(1, Week.new(), 10))
  for metres in [10, 18, 10, 18, 18] {
    expect player.press("").contains(" 0 m of {metres}")
    _ = player.fix()
    _ = player.press("n\r")
  }

  text = player.press("n")
  expect heading(text) == "job 6 Monday £0 1:00" and text.contains(" 0 m of 10")
}

test "kit that's bought in the shop counts toward whether the reel reaches tomorrow's fault" {
  (purchase, metres) = each(("3", 14), ("", 18))
  var player = Player.new(App.for_job(715, Week.new(), 14))
  _ = player.fix()
  expect player.press("n{purchase}\r").contains(" 0 m of {metres}")
}

test "whatever the reel, the yard is the same, and the counter stays within the gauge" (
  number: u32,
  reel: Reel,
  choices: Choices,
) {
  set_time_limit(120s)
  var player = Player.new(App.for_job(number, reel: reel))
  yard = player.state.day.job.yard
  expect yard == App.for_job(number).day.job.yard
  moves = [up, up, up, left, right, down, "   "]
  keys = keys_toward_fault(yard, yard.way_in.size - 2)
    + choices.map(choice => copy moves[choice % moves.size])
  for key in keys {
    gauge = player.press(key).cut_text("Cable ").1 else panic("there's no gauge")
    [_, counter, "m", "of", length, ..] = gauge.words().list() else panic("not a gauge")
    expect counter.to_int() is some(out) and length.to_int() is some(whole) and out <= whole
  }
}

// Returns what a terminal sends for these keys, with Shift held for each arrow.
fn shifted(keys: Str) -> Text { keys.replace("\x1b[", "\x1b[1;2") }

test "with Shift still down from drawing, the arrows push and pull, and leave the pencil alone" {
  var player = Player.new(App.for_job(3))
  text = player.press("b2W" + shifted(up + right + up.repeat(4) + left))
  expect shows(text, ["1:22 pm", "Here: a blockage", " 7 m of 18", " 11 of 22"])
  expect pencil_line(text) == "Pencil 1 m north of cover 2" and player.state.page.lines().size == 1
  expect shows(player.press(shifted(down)), [" 6 m of 18", " 8 of 22"])
}

test "with Shift, an arrow aims and is refused as usual, and doesn't reach behind the help" {
  var player = Player.new(App.for_job(3))
  expect player.press(shifted(right)).contains("The camera points south.")
  expect shows(player.press(shifted(down)), ["The cable is all wound in.", "1:00 pm"])
  _ = player.press("?" + shifted(up))
  player.session.send_event(:key(:escape, :plain))
  expect shows(player.press(""), [" 0 m of 18", "1:00 pm"]) and player.state.dialog is none
}

test "on any job, with any kit or reel, the game goes the same with Shift on every arrow" (
  number: u32,
  kit: Kit?,
  reel: Reel,
  metres: u8,
  choices: Choices,
) {
  set_time_limit(120s)
  week = kit.map(items => thursday_with(items))
  var player = Player.new(App.for_job(number, week, reel))
  var other = Player.new(App.for_job(number, week, reel))
  yard = player.state.day.job.yard
  moves = [up, up, left, right, down, " ", "2", "b", "W", "D", "dx\r", "?", "q", "n"]
  keys = keys_toward_fault(yard, metres % yard.way_in.size)
    + choices.map(choice => copy moves[choice % moves.size])
  for key in keys {
    expect other.frame_after(shifted(key), :true_color).runs()
      == player.frame_after(key, :true_color).runs()
    expect other.state == player.state
  }
}

test "on every screen, Shift changes nothing that an arrow does, and with Ctrl or Alt it's dead" {
  set_time_limit(120s)
  metre_in = "2{up}"
  (keys, is_working) = each<(Text, Bool)>(
    ("", true),
    (metre_in, true),
    (metre_in + "k".repeat(48), true),
    (metre_in + "?", false),
    (metre_in + "q", false),
    (monday, false),
    (monday + "n", false),
    (monday + "n?", false),
  )
  var player = Player.new(App.for_job(3, Week.new()))
  _ = player.press(keys)
  before = player.state
  for arrow in [Key.up, :down, :left, :right] {
    states = tui.Mods.all.map(mods => {
      player.state = before
      player.session.send_event(:key(arrow, mods))
      _ = player.press("")
      copy player.state
    })

    (plain, with_shift, with_others) = (states[0], states[1], states[2..])
    expect with_shift == plain and with_others.all(state => state == before)
    if not is_working {
      expect with_shift.day == before.day and with_shift.news == before.news
    }
  }
}
