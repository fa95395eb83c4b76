import ./gear
import ./grid { Spot }
import ./helpers { at, draw_network }

// Returns the two lines of gauges, once the camera has been pushed along a route.
fn gauges(drawing: Str, route: [Spot], reel: Reel = 18) -> List<Text> {
  var probe = Camera.new(draw_network(drawing), route[0], reel: reel), frame = Frame.new((width, 2))
  for spot in route[1..] { probe.push(spot) }
  put_gauges(edit frame, 0, readings(probe))
  frame.text().lines().map(line => copy line.trim_end())
}

test "in a straight pipe, the reel empties before the drag is at its limit" {
  route = List.filled_by(19, x => at(x, 0))
  pipe = "S" + "<".repeat(23)
  expect gauges(pipe, route[..1]) == ["Cable ░░░░░░░░░░░ 0 m of 18", "Drag  ░░░░░░░░░░░ 0 of 22"]
  expect gauges(pipe, route[..9]) == ["Cable █████░░░░░░ 8 m of 18", "Drag  ████░░░░░░░ 8 of 22"]
  expect gauges(pipe, route) == ["Cable ███████████ 18 m of 18", "Drag  █████████░░ 18 of 22"]
}

test "the cable's gauge is scaled to the reel, and is full when all of it is out" {
  route = List.filled_by(19, x => at(x, 0))
  pipe = "S" + "<".repeat(23)
  expect gauges(pipe, route[..8], 12)
    == ["Cable ███████░░░░ 7 m of 12", "Drag  ████░░░░░░░ 7 of 22"]
  reel = each(8..=18)
  expect gauges(pipe, route[..=reel], reel)[0] == "Cable ███████████ {reel} m of {reel}"
}

test "bends fill the drag gauge, and not the cable's" {
  route = List.filled_by(9, i => at((i + 1) / 2, i / 2))
  pipe = "S<...\n.^<..\n..^<.\n...^<\n....^"
  expect gauges(pipe, route[..3]) == ["Cable ██░░░░░░░░░ 2 m of 18", "Drag  ██░░░░░░░░░ 4 of 22"]
  expect gauges(pipe, route) == ["Cable █████░░░░░░ 8 m of 18", "Drag  ███████████ 22 of 22"]
}

test "the drag gauge warns once there's no room for another bend" {
  (kit, limit) = each<(gear.Kit, Int)>(([], 20), ([:slick_cable], 21))
  drag = each(limit - 1, limit)
  cable = readings(Camera.new(draw_network("S<"), at(0, 0), kit))
  var frame = Frame.new((width, 2))
  put_gauges(edit frame, 0, Readings { ..cable, metres: 12, drag })
  expect frame.runs()[1].any(run => run.style == warning) == (drag == limit)
}

// The bar is full just at its limit, and empty just at 0. In between, it has the fewest cells that
// cover the reading, but never the last one.
fn expect_fair_bar(line: Str, reading: Int, limit: Int) {
  (filled, empty) = (line.count("█"), line.count("░"))
  expect line.contains(" {"█".repeat(filled)}{"░".repeat(empty)} ") and filled + empty == 11
  expect (empty == 0) == (reading == limit) and (filled == 0) == (reading == 0)
  expect (filled - 1) * limit < reading * 11 and (reading * 11 <= filled * limit or filled == 10)
}

test "at every reading on every reel, each bar is full just at its limit and empty just at 0" {
  reel = each(8..=18)
  cable = readings(Camera.new(draw_network("S<"), at(0, 0), reel: reel))
  is_snagged = each(false, true)
  for metres in 0..=reel {
    for drag in metres..=22 {
      var frame = Frame.new((width, 2))
      put_gauges(edit frame, 0, Readings { ..cable, metres, drag, is_snagged })
      text = frame.text()
      expect_fair_bar(text.lines()[0], metres, reel)
      expect_fair_bar(text.lines()[1], drag, 22)
    }
  }
}
