// The wording of the dialogs, the messages, the monitor's captions and the lines under the map. The
// debrief, the shop and the sheet each word their own panel.
import ./afternoon { Afternoon, Report, Soil }
import ./app { News }
import ./camera
import ./gear { Item, Kit }
import ./grid { Spot, Turn }
import ./legs { Steering }
import ./sight { Landmark, Side, Sight, Square }
import ./sketch { Sketch }
import ./working_week { Payslip, Weekday, Work }

const start_of_afternoon = 13h

pub const legend = "═ pipe  ─ sketch  ! fault  # disused  % roots"

pub fn too_small(columns: Int, rows: Int) -> Text {
  "Please enlarge the terminal to {columns} by {rows}, or press q to quit."
}

pub fn leaving_warning(is_in_week: Bool) -> Text {
  stake = if is_in_week { "Nothing is saved, so the week" } else { "The job and your sketch" }
  "{stake} will be lost.\nPress y to leave, or n to stay."
}

pub fn instructions(kit: Kit) -> Text {
  [
    "One blockage floods this garden. Find it with the camera, work out which square of lawn "
      + "it's under, and dig there. Each square is a metre across.",
    "CAMERA  1, 2 and 3 choose a cover ({in_minutes(afternoon.cover_time)}), where ← and → "
      + "aim. ↑ pushes a metre, ← and → push into a side opening, and ↓ pulls back. Left and "
      + "right are the camera's, so keep track of which way it faces. Bends add drag. Roots grow "
      + "beside shrubs, and Space twists free of them.",
    "TAPS  k, b and l run a tap ({in_minutes(afternoon.tap_time)}). If the puddle spreads, "
      + "follow that dye. Where there's no dye, you're below the fault or on another branch. A tap "
      + "that doesn't flood clears every pipe it runs through. Disused pipes have blockages too, "
      + "but only the fault holds water back.",
    "SKETCH  w, a, s and d move the pencil, and draw with Shift. e erases, and f flags a "
      + "square as K, B, L, % for roots or # for a blockage. It takes no time, and nor does "
      + "thinking.",
    "DIG  x marks a square, and Enter digs it ({in_minutes(afternoon.dig_time(kit))}). With the "
      + "camera hard against the fault, the counter is the distance to it along the pipe. A miss "
      + "within {afternoon.sodden_metres} m of the fault, along the grid, is sodden, and tinted "
      + "indigo. Any other is firm. Put the pencil on a hole to read which.",
  ].join("\n\n")
}

pub fn week_instructions() -> Text {
  items =
    Item.all.map(item => "{item.title.pad_end(12)}{pounds(item.price).pad_end(6)}{effect(item)}")
  [
    "WEEK  Start the game with --week to play five jobs in a row, Monday to Friday. Monday starts "
      + "at 1:00, and each day {in_minutes(working_week.later_each_day)} later than the last. The "
      + "light always goes at 5:00. Nothing is saved.",
    "PAY  A fix pays {pounds(working_week.pay_per_star)} a star, and "
      + "{pounds(working_week.pay_per_minute)} for each minute left until 5:00. Its stars are for "
      + "the fix, for digging only once and for finishing before 5:00. Each miss costs "
      + "{pounds(working_week.cost_per_miss)}, fixed or not, but a day takes no more than the "
      + "purse holds. A lost job doesn't end the week.",
    "SHOP  Between jobs, n opens the shop. 1 to 4 buy, and Enter starts the next day. Kit lasts "
      + "the week, and all works together.\n{items.join("\n")}",
    "SHEET  After Friday, n shows how the week went, and your rank: Master from "
      + "{working_week.master_stars} stars, Journeyman from {working_week.journeyman_stars}, "
      + "otherwise Apprentice.",
  ].join("\n\n")
}

fn in_minutes(time: Duration) -> Text { "{time.seconds() / 60} min" }

pub fn time_of_day(elapsed: Duration) -> Text {
  minutes = (start_of_afternoon + elapsed).seconds() / 60
  "{minutes / 60 - 12}:{(minutes % 60).zero_pad(2)} pm"
}

pub table weekday_name(weekday: Weekday) -> Str {
  0 => "Monday"
  1 => "Tuesday"
  2 => "Wednesday"
  3 => "Thursday"
  4 => "Friday"
}

pub fn pounds(amount: Int) -> Text {
  if amount < 0 { "−£{-amount}" } else { "£{amount}" }
}

pub fn effect(item: Item) -> Text {
  match item {
    :cutter => "One twist frees the camera, and cut roots never snag."
    :recorder => "A line gives the camera's route, leg by leg, in metres."
    :slick_cable =>
      "A bend adds only {camera.drag_per_bend([item])} to drag, and no time to a push."
    :digger => "A hole takes {in_minutes(afternoon.dig_time([item]))}."
  }
}

pub fn kit_list(kit: Kit) -> Text {
  if kit.is_empty() { "no kit" } else { kit.map(item => item.title).join(", ") }
}

// Says what each term of `pay_sum` is for.
pub fn pay_reasons(work: Work) -> Text {
  var terms = List<Text>()
  if work.stars > 0 {
    terms.push("{work.stars.with_noun("star", "stars")}, {work.minutes_left} min left")
  }

  if work.misses > 0 { terms.push(work.misses.with_noun("miss", "misses")) }
  terms.join(", ")
}

pub fn pay_sum(slip: Payslip) -> Text {
  work = slip.work
  var sum = "Pay {pounds(work.star_pay())}"
  if work.stars > 0 { sum.add(" + {pounds(work.time_pay())}") }
  if work.misses > 0 { sum.add(" − {pounds(work.miss_cost())}") }
  sum.add(" = {pounds(work.total())}")
  if slip.pay != work.total() { sum.add(", limited by the purse to {pounds(slip.pay)}") }
  sum
}

pub table arrow(turn: Turn) -> Str {
  :left  => "←"
  :ahead => "↑"
  :right => "→"
}

table landmark_name(landmark: Landmark) -> Text {
  :cover(cover) => "cover {cover + 1}"
  :roots        => "roots"
  :cut_roots    => "cut roots"
  :blockage     => "a blockage"
  :sewer        => "the street sewer"
  :downpipe     => "a downpipe"
}

pub fn square(seen: Square) -> Text {
  if seen.landmark is some(landmark) { return landmark_name(landmark) }
  match seen.ways {
    [] => "a capped end"
    [:ahead] => "straight pipe"
    [turn] => "a bend {turn.name} {arrow(turn)}"
    else => "a junction"
  }
}

// Names the square, and lists its openings if there's a choice.
pub fn joint(seen: Square) -> Text {
  if seen.ways.size < 2 { return square(seen) }
  "{square(seen)} {seen.ways.map(turn => arrow(turn)).join(" ")}"
}

pub fn ahead(seen: Sight) -> Text {
  metres = seen.squares.size - 1
  last = seen.squares[metres]
  if metres == 0 { return "" }
  if last.is_joint() { "In {metres} m: {joint(last)}" } else { "No joint within {metres} m" }
}

// Says where the pencil is, from the cover that the camera went down.
pub fn pencil_position(day: Afternoon, page: Sketch) -> Text {
  // Whatever has happened since, the line tells the soil of a hole, and of no other square.
  claim if day.stage is :working {
    is_hole = day.holes.has(page.pencil)
    is_near = page.pencil.distance(day.job.yard.fault) <= 2
    result.ends_with(" (sodden)") == (is_hole and is_near)
      and result.ends_with(" (firm)") == (is_hole and not is_near)
  }

  cover = day.probe.entry()
  east = page.pencil.x - cover.x
  south = page.pencil.y - cover.y
  var parts = List<Text>()
  if south != 0 {
    parts.push("{south.abs()} m {if south > 0 { "south" } else { "north" }}")
  }

  if east != 0 {
    parts.push("{east.abs()} m {if east > 0 { "east" } else { "west" }}")
  }

  place = if parts.is_empty() { "on" } else { "{parts.join(", ")} of" }
  clue = if day.soil_at(page.pencil) is some(soil) { " ({soil.name})" } else { "" }
  "Pencil {place} cover {day.cover + 1}{clue}"
}

pub table steering_name(steering: Steering) -> Text {
  :heading(direction) => "{direction.name}"
  :turn(turn)         => "{turn.name}"
}

table short_steering_name(steering: Steering) -> Text {
  :turn(:left)  => "L"
  :turn(:right) => "R"
  else          => steering_name(steering)
}

// The recorder's line. If it wouldn't fit in `columns`, its turns are shortened.
pub fn recording(route: [Spot], columns: Int) -> Text {
  if route.size == 1 { return "" }
  steered = legs.as_steered(route)
  line = route_line(steered, steering_name)
  if line.size <= columns { line } else { route_line(steered, short_steering_name) }
}

fn route_line(steered: [(Steering, Size)], name: fn(Steering) -> Text) -> Text {
  "Route {steered.map(((steering, metres)) => "{name(steering)} {metres}").join(", ")}"
}

table side_name(side: Side) -> Text {
  :way(turn) => "{turn.name}"
  :behind    => "behind"
  :above     => "above"
}

pub fn flow(seen: Sight) -> Text {
  match seen.flow {
    :dry => if seen.tap is none { "" } else { "No water here" }
    :running(from, to) => "Flows from {side_name(from)} to {side_name(to)}"
    :submerged => "Under backed-up water"
    :held_back => "Water gurgles behind it!"
  }
}

// Tells the news. After dark it adds what's left to do, unless it's telling of a setback.
pub fn message(day: Afternoon, news: News) -> Text {
  text = news_text(day, news)
  if not day.is_dark() or day.is_over() or news.is_setback() { return text }
  "{text} It's five o'clock, and there's only time to dig one last hole."
}

fn news_text(day: Afternoon, news: News) -> Text {
  // A miss is called sodden if the fault is within 2 m, and otherwise firm.
  claim if news is :did(:dug(spot)) and spot != day.job.yard.fault {
    if spot.distance(day.job.yard.fault) <= 2 {
      result.ends_with("soil is sodden: the fault is within 2 m.")
    } else {
      result.ends_with("soil is firm: the fault is more than 2 m away.")
    }
  }

  match news {
    :arrived => "\"The garden floods whenever we run the water.\" Find the blockage by five "
      + "o'clock, and dig it up. The camera is down cover 1. Press ? for how to play."
    :arrived_without(reel) => "Your {reel} m reel won't reach this fault, so today you have the "
      + "{day.probe.reel} m one. Find the blockage by five o'clock, and dig it up. Press ? for how "
      + "to play."
    :needs_mark => "Move the pencil to where you'd dig, and mark it with x first."
    :did(report) => report_text(day, report)
  }
}

fn report_text(day: Afternoon, report: Report) -> Text {
  metres = day.probe.counter
  match report {
    :pushed(_) | :twisted if day.probe.snag > 0 => if day.is_dark() {
      "Roots have the camera."
    } else {
      "Roots have the camera. Twist with Space."
    }
    :pushed(:ahead) => "You feed in a metre of cable."
    :pushed(turn) => "The camera turns {turn.name} at {metres - 1} m, and goes on a metre."
    :swivelled => "The camera points {day.probe.facing().name}."
    :pulled(:ahead) => "You pull back a metre of cable."
    :pulled(turn) => "The camera backs out of a {turn.name} turn, and faces the way it did before."
    :twisted if day.probe.kit.has(:cutter) => "You cut through the roots, and the camera is free."
    :twisted => "The roots tear, and the camera is free."
    :moved => "You wind in the cable, and lower the camera down cover {day.cover + 1}."
    :tap_turned(was_flooding) => tap_text(day, was_flooding)
    :dug(spot) => hole_text(day, spot)
    :stuck(reason) => stuck_text(reason)
    :refused(reason) => refusal_text(reason)
  }
}

fn tap_text(day: Afternoon, was_flooding: Bool) -> Text {
  room = day.tap else return "You turn off the tap, and the pipes drain."
  outcome = puddle_text(was_flooding, day.is_flooding())
  "You run the {room.name} tap, with a dash of dye. {outcome}"
}

table puddle_text(was_flooding: Bool, is_flooding: Bool) -> Str {
  false | false => "The puddle stays as it was."
  false | true  => "The puddle spreads!"
  true  | false => "The puddle shrinks."
  true  | true  => "The puddle stays in flood!"
}

fn hole_text(day: Afternoon, spot: Spot) -> Text {
  pipes = day.job.yard.pipes
  if spot == day.job.yard.fault { return "There it is! The pipe is choked and split." }
  find = if pipes.is_blocked(spot) {
    "An old blockage, in a pipe that nobody uses."
  } else if pipes.by_spot.has(spot) {
    "A pipe, but not the fault."
  } else {
    "Nothing but earth."
  }

  soil = day.soil_at(spot) else panic("the news only tells of a hole that has been dug")
  "{find} {soil_text(soil, day.is_puddle(spot))}"
}

fn soil_text(soil: Soil, is_in_puddle: Bool) -> Text {
  metres = afternoon.sodden_metres
  match soil {
    :sodden => "The soil is sodden: the fault is within {metres} m."
    :firm if is_in_puddle =>
      "Under the puddle, the soil is firm: the fault is more than {metres} m away."
    :firm => "The soil is firm: the fault is more than {metres} m away."
  }
}

table stuck_text(reason: camera.Refusal) -> Str {
  :snagged       => "The cable won't move. Twist it free with Space."
  :no_opening    => "There's no opening that way."
  :blocked       => "The camera is hard against a blockage, and can't pass it."
  :out_of_cable  => "The reel is empty. Another cover may be closer."
  :too_much_drag => "Too much drag: the cable buckles. Another cover may be closer."
}

table refusal_text(reason: afternoon.Refusal) -> Str {
  :day_over    => "The day's work is over."
  :too_dark    => "It's too dark for that. Mark one last hole with x, and dig it with Enter."
  :wound_in    => "The cable is all wound in."
  :not_snagged => "The camera isn't caught on anything."
  :same_cover  => "The camera is already down that cover."
  :not_lawn    => "You can only dig in the lawn."
  :same_hole   => "You've already dug there. Mark somewhere else with x."
}
