import ./grid
import ./helpers { at, backgrounds, job_of, sample_job, sample_yard }
import ./job { Room, Yard }
import ./sketch { Sketch }
import ./yard_map

fn after_digging(spot: Spot, take day: Afternoon = Afternoon.new(sample_job())) -> Text {
  report = day.act(:dig(spot))
  message(day, :did(report))
}

test "wherever the hole, a miss says how far the fault is, and whether the map has water there" {
  set_time_limit(120s)

  // The fault is at (2, 4), so the flood comes within 2 m of it. A shrub stands in the puddle.
  yard = Yard { ..sample_yard(), puddle: at(2, 8), shrubs: [at(3, 8)] }
  var before = Afternoon.new(job_of(yard))
  for room in each<List<Room>>([], [:kitchen], [:kitchen, :laundry]) {
    _ = before.act(:turn_tap(room))
  }

  ground = backgrounds(yard_map.draw(before, Sketch.new(at(0, 0)), 0), :true_color)
  for spot in grid.all_spots().filter(spot => spot.is_lawn() and spot != at(2, 4)) {
    soil = if (spot.x - 2).abs() + (spot.y - 4).abs() <= 2 {
      "The soil is sodden: the fault is within 2 m."
    } else if ground[spot.y][spot.x * 2 + 1] == ground[yard.puddle.y][yard.puddle.x * 2] {
      "Under the puddle, the soil is firm: the fault is more than 2 m away."
    } else {
      "The soil is firm: the fault is more than 2 m away."
    }

    (_find, rest) = after_digging(spot, before).cut_text(". ")
    expect rest == soil
  }
}

test "a hole says what's in it" {
  expect after_digging(at(2, 4)) == "There it is! The pipe is choked and split."
  expect after_digging(at(7, 8)).starts_with("An old blockage")
  expect after_digging(at(4, 5)).starts_with("A pipe, but not the fault.")
  expect after_digging(at(5, 5)).starts_with("Nothing but earth.")
}

test time_of_day {
  0s      => "1:00 pm"
  4h - 1s => "4:59 pm"
  4h      => "5:00 pm"
}

test "a square is named for its landmark, or else its shape" {
  (ways, landmark, text) = each<(List<Turn>, Landmark?, Text)>(
    ([], none, "a capped end"),
    ([:ahead], none, "straight pipe"),
    ([:left], none, "a bend left ←"),
    ([:right], none, "a bend right →"),
    ([:left, :right], none, "a junction ← →"),
    ([:ahead, :right], :cover(2), "cover 3 ↑ →"),
    ([], :sewer, "the street sewer"),
    ([], :downpipe, "a downpipe"),
  )
  expect joint(Square { ways, landmark, water: :dry }) == text
}

test "a cable that won't go on says why" {
  (reason, text) = each<(camera.Refusal, Text)>(
    (:blocked, "against a blockage"),
    (:out_of_cable, "The reel is empty"),
    (:too_much_drag, "Too much drag"),
  )
  expect message(Afternoon.new(sample_job()), :did(:stuck(reason))).contains(text)
}

// Returns the route that goes a metre for each of the compass letters.
fn route_of(letters: Str) -> List<Spot> {
  var route: List<Spot> = [at(3, 3)]
  for letter in letters.bytes {
    way = grid.Direction.all.first_where(it => it.name[0] == letter) else panic("not a way")
    route.push(route[route.size - 1].step(way) else panic("off the yard"))
  }

  route
}

test "the recorder gives the first leg by the compass, and the rest by the camera's turns" {
  (letters, line) = each(
    ("", ""),
    ("ww", "Route west 2"),
    ("neeeeen", "Route north 1, right 5, left 1"),
    ("ssww", "Route south 2, right 2"),
    ("eessww", "Route east 2, right 2, right 2"),
  )
  expect recording(route_of(letters), 80) == line
}

test "the most winding route that the slick cable can take still fits its line" {
  route = route_of("sesesesesess")
  expect recording(route, 80) == "Route south 1, L 1, R 1, L 1, R 1, L 1, R 1, L 1, R 1, L 1, R 2"
  expect recording(route[..9], 80)
    == "Route south 1, left 1, right 1, left 1, right 1, left 1, right 1, left 1"
}
