// Digging holes, and reading their soil.
import colors { ColorSupport }
import ../app { App }
import ../grid { Spot }
import ../helpers { as_shown, at, backgrounds }
import ../yard_map
import ./player { Player, screen_after }
import ./reading { heading, lawn, message_line, pencil_line, shows, square_at }
import ./typing { Choices, down, keys_between, left, right, up }

test "digging needs a mark, and a miss uncovers only its own square" {
  expect screen_after("\r").contains("mark it with x first")
  text = screen_after("wwax\rwx\r")
  expect lawn(text) == """
    3 · · · · · · · ·
    · · · ()· · · · ·
    · · · ══· · · · 2
    · · · · · · · · ·
    · · · · 1 · · · ·
    · · · · · · · · ·
    · · · · · · · · ·
    """
  expect shows(text, ["2:30 pm", "Nothing but earth. The soil is sodden"])
}

test "the wall can't be dug, and the mark stays on it" {
  var player = Player.new(App.for_job(3))
  text = player.press("w".repeat(8) + "x\r")
  expect message_line(text) == "You can only dig in the lawn."
  expect heading(text) == "job 3 1:00" and square_at(text, at(2, 1)).starts_with("X")
}

test "a square can't be dug twice, and the mark stays beside the hole" {
  var player = Player.new(App.for_job(3))
  text = player.press("dx\rx\r")
  expect message_line(text) == "You've already dug there. Mark somewhere else with x."
  expect heading(text) == "job 3 1:45" and square_at(text, at(3, 9)) == "(X"
}

fn Player.tinted_squares(edit self, palette: ColorSupport = :true_color) -> List<Spot> {
  shown = backgrounds(@frame_after("", palette), palette)
  tint = as_shown(yard_map.sodden_earth, palette)
  grid.all_spots().filter(spot => shown[spot.y + 1][spot.x * 2..][..2].has(tint))
}

test "a hole's clue outlasts a second Enter, and the next action" {
  var player = Player.new(App.for_job(3))
  text = player.press("2ddddwwx\r\rk")
  expect text.contains("2:00 pm")
  expect pencil_line(text) == "Pencil 2 m north, 4 m east of cover 2 (sodden)"
  expect pencil_line(player.press("a")) == "Pencil 2 m north, 3 m east of cover 2"
  expect player.tinted_squares() == [at(10, 3)]
}

test "of two holes that show a pipe, only the one within 2 m is sodden, even under a flag and mark" {
  var player = Player.new(App.for_job(3))
  text = player.press("2ddddwx\rax\r")
  expect text.contains("2:40 pm") and pencil_line(text).ends_with(" (firm)")
  expect message_line(text)
    == "A pipe, but not the fault. The soil is firm: the fault is more than 2 m away."
  expect text.lines()[5].contains("════") and player.tinted_squares() == [at(10, 4)]
  expect pencil_line(player.press("dfx")) == "Pencil 1 m north, 4 m east of cover 2 (sodden)"
  beside_fault = player.press("d")
  expect pencil_line(beside_fault) == "Pencil 1 m north, 5 m east of cover 2"
  expect beside_fault.contains("2:40 pm")
}

test "without colour, the pencil reads a hole under a cover" {
  (number, keys, line) = each<(u32, Text, Text)>(
    (40, "2x\r", "Pencil on cover 2 (sodden)"),
    (3, "x\r", "Pencil on cover 1 (firm)"),
  )
  var player = Player.new(App.for_job(number))
  expect pencil_line(player.press(keys)) == line
}

test "a sodden hole is still tinted when all of the pipes are uncovered" {
  var player = Player.new(App.for_job(3))
  _ = player.press("2ddddwx\rdwx\r")
  player.session.advance(5s)
  text = player.press("")
  expect shows(text, ["2:40 pm", "FIXED"]) and text.count("★") == 2
  expect player.tinted_squares() == [at(10, 4)]
}

test "a hole in the puddle isn't called dry" {
  var player = Player.new(App.for_job(3))
  expect message_line(player.press("3dddddddwwx\r"))
    == "Nothing but earth. Under the puddle, the soil is firm: the fault is more than 2 m away."
}

test "a hole at the flood's edge is only under the puddle while the tap runs" {
  (tap, opening) = each(("b", "Under the puddle, the"), ("", "The"))
  var player = Player.new(App.for_job(3))
  text = player.press(tap + "3dddddwx\r")
  expect message_line(text)
    == "Nothing but earth. {opening} soil is firm: the fault is more than 2 m away."
  expect pencil_line(text) == "Pencil 1 m north, 5 m east of cover 3 (firm)"
}

test "a hole in the flood that's 2 m from the fault is sodden, and stands out from the puddle" {
  palette = each<ColorSupport>(:ansi16, :ansi256, :true_color)
  var player = Player.new(App.for_job(7))
  expect message_line(player.press("b2wwwddx\r"))
    == "Nothing but earth. The soil is sodden: the fault is within 2 m."
  expect player.press("w").contains("~~()") and player.tinted_squares(palette) == [at(9, 9)]
}

// Holes, in metres east and south of the fault. A sixth would end the job.
type Offset = Int where -3 <= it <= 3
type Misses = List<(Offset, Offset)> where it.size <= 5

test "whatever she does next, the pencil reads each hole's soil for free, and no other square's" (
  number: u32,
  misses: Misses,
  choices: Choices,
) {
  set_time_limit(120s)
  var player = Player.new(App.for_job(number))
  fault = player.state.day.job.yard.fault
  nearby = grid.all_spots().filter(spot => spot.distance(fault) <= 6)
  holes = nearby.filter(spot => {
    spot.is_lawn()
      and spot != fault
      and misses.any(((east, south)) => spot.x == fault.x + east and spot.y == fault.y + south)
  })

  for hole in holes { player.state.act(:dig(hole), 0s) }

  // A mark is only made at the end, so that Enter digs no more holes.
  moves = [up, left, right, down, " ", "1", "2", "3", "k", "b", "l", "\r", "W", "D", "e", "f"]
  player.state.page.pencil = holes.last() else fault
  _ = player.press(choices.map(choice => moves[choice % moves.size]).join("") + "x")
  elapsed = player.state.day.elapsed
  for spot in holes + nearby.filter(spot => spot.distance(fault) <= 1) {
    line = pencil_line(player.press(keys_between(player.state.page.pencil, spot)))
    soil = if spot.distance(fault) <= 2 { " (sodden)" } else { " (firm)" }
    cover = "cover {player.state.day.cover + 1}"
    expect line.ends_with(if holes.has(spot) { cover + soil } else { cover })
  }

  expect player.state.day.elapsed == elapsed
}
