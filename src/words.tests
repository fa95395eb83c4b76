import ./grid
import ./helpers { at, sample_job }

fn after_digging(spot: Spot) -> Text {
  var day = Afternoon.new(sample_job())
  report = day.act(:dig(spot))
  message(day, :did(report))
}

test "a miss says that the fault is within 2 m just when it is, wherever the hole" {
  set_time_limit(120s)

  // The fault is at (2, 4).
  for spot in grid.all_spots().filter(spot => spot.is_lawn() and spot != at(2, 4)) {
    text = after_digging(spot)
    is_near = (spot.x - 2).abs() + (spot.y - 4).abs() <= 2
    expect text.contains("sodden: the fault is within 2 m.") == is_near
    expect text.contains("The soil is dry.") == not is_near
  }
}

test "a hole says what's in it" {
  expect after_digging(at(2, 4)) == "There it is! The pipe is choked and split."
  expect after_digging(at(7, 8)).starts_with("An old blockage")
  expect after_digging(at(4, 5)).starts_with("A pipe, but not the fault.")
  expect after_digging(at(5, 5)).starts_with("Nothing but earth.")
}

test time_of_day {
  0s      => "1:00 pm"
  4h - 1s => "4:59 pm"
  4h      => "5:00 pm"
}

test "a square is named for its landmark, or else its shape" {
  (ways, landmark, text) = each<(List<Turn>, Landmark?, Text)>(
    ([], none, "a capped end"),
    ([:ahead], none, "straight pipe"),
    ([:left], none, "a bend left ←"),
    ([:right], none, "a bend right →"),
    ([:left, :right], none, "a junction ← →"),
    ([:ahead, :right], :cover(2), "cover 3 ↑ →"),
    ([], :sewer, "the street sewer"),
    ([], :downpipe, "a downpipe"),
  )
  expect joint(Square { ways, landmark, water: :dry }) == text
}

test "a cable that won't go on says why" {
  (reason, text) = each<(camera.Refusal, Text)>(
    (:blocked, "against a blockage"),
    (:out_of_cable, "The reel is empty"),
    (:too_much_drag, "Too much drag"),
  )
  expect message(Afternoon.new(sample_job()), :did(:stuck(reason))).contains(text)
}
