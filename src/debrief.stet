// How the day went. This takes the monitor's place once the pipes are uncovered.
import extra/tui { Frame, Style }
import ./afternoon { Afternoon }
import ./grid { Spot }
import ./job { Room, Yard }
import ./legs
import ./monitor
import ./paint
import ./sketch { Sketch }
import ./words

pub fn draw(day: Afternoon, page: Sketch) -> Frame {
  var frame = Frame.new((monitor.width, 17))
  if day.stage is :fixed {
    frame.put(0, 0, "FIXED  {"★".repeat(day.stars())}", Style { color: :green, bold: true })
  } else {
    frame.put(0, 0, "STILL FLOODING", paint.warning)
  }

  paragraphs = [
    verdict(day),
    fault_story(day.job.yard, day.debrief_route),
    sketch_score(day.job.yard, page),
  ]
  paint.paragraph(edit frame, 2, paragraphs.join("\n\n"))
  frame
}

fn verdict(day: Afternoon) -> Text {
  holes = day.holes.size.with_noun("hole", "holes")
  if day.stage is :fixed {
    return "{holes}, {if day.is_dark() { "finished by torchlight" } else { "finished in daylight" }}."
  }

  miss = day.holes.map(hole => hole.distance(day.job.yard.fault)).min() else panic("she has dug")
  "{holes}, the nearest {miss} m out."
}

fn fault_story(yard: Yard, route: [Spot]) -> Text {
  rooms = Room.all.filter(room => yard.floods(room)).map(room => room.name).join(" and ")
  cover = yard.covers.find(route[0]) else panic("the route starts at a cover")
  "The fault was in the {rooms} drain. From cover {cover + 1}: {directions(route)}."
}

// Returns a route of at least a metre in words, such as "north 2 m, left 3 m".
fn directions(route: [Spot]) -> Text {
  // No-break spaces keep each leg on one line.
  legs.as_steered(route)
    .map(((steering, metres)) => "{words.steering_name(steering)}\u{a0}{metres}\u{a0}m")
    .join(", ")
}

fn sketch_score(yard: Yard, page: Sketch) -> Text {
  lines = page.lines()
  if lines.is_empty() { return "You made no sketch." }
  right = lines.count(((from, to)) => yard.pipes.joins(from, to))
  "Of the {lines.size} m that you sketched, {right} m is really there."
}
