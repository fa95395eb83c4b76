// The pencil, and its lines, flags and mark.
import ../app { App }
import ../helpers { at, job_of, sample_yard }
import ./player { Player, screen_after }
import ./reading { lawn, pencil_line, shows }
import ./typing { keys_between, up }

test "the yard shows the covers, the sketch and the mark, but no pipes" {
  text = screen_after("WWfAAxwwE")
  expect lawn(text) == """
    3 · · · · · · · ·
    · · · · · · · · ·
    · · X───K · · · 2
    · · · · │ · · · ·
    · · · · 1 · · · ·
    · · · · · · · · ·
    · · · · · · · · ·
    """
  expect text.contains("Pencil 4 m north, 2 m west of cover 1")
}

test "each pencil key goes its own way, and draws only with Shift" {
  (key, way) = each(("w", "north"), ("a", "west"), ("s", "south"), ("d", "east"))
  has_shift = each(false, true)
  var player = Player.new()
  text = player.press(if has_shift { key.upper_ascii() } else { key })
  expect text.contains("Pencil 1 m {way} of cover 1")
  expect player.state.page.lines().size == if has_shift { 1 } else { 0 }
}

test "e rubs out what's under the pencil" {
  expect lawn(screen_after("Dfxe")) == lawn(screen_after(""))
}

test "the pencil follows the camera to a new cover, but stays put if the camera does" {
  expect shows(screen_after("d2"), ["Pencil on cover 2", "Here: cover 2"])
  expect screen_after(each("d1", "d" + up + "2")).contains("Pencil 1 m east of cover 1")
}

test "a mark or a flag on a cover shows beside its number" {
  (key, square) = each(("x", "1X"), ("f", "1K"))
  expect lawn(screen_after(key)).contains(square)
}

test "the longest pencil's line isn't cut short" {
  var yard = sample_yard()
  for x in 9..=23 { yard.pipes.lay(at(x, 6), at(x - 1, 6)) }
  for y in 7..=14 { yard.pipes.lay(at(23, y), at(23, y - 1)) }
  yard.covers[1] = at(23, 14)
  var player = Player.new(App.new(1, job_of(yard)))
  text = player.press("2" + keys_between(at(23, 14), at(1, 3)) + "x\r")
  expect pencil_line(text) == "Pencil 11 m north, 22 m west of cover 2 (sodden)"
}
