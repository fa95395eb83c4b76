// How a job ends, and what the map shows then.
import colors { ColorSupport }
import ../afternoon { Action }
import ../app { App }
import ../grid { Direction, Spot }
import ../helpers { at, sample_job }
import ../screen
import ./player { Player }
import ./reading { lawn, map_rows, shows, square_at }
import ./typing { up }

test "digging on the fault uncovers all of the pipes, and then there's a next job" {
  var player = Player.new()
  expect player.press("n").contains("job 1 ")
  expect lawn(player.press("WWAAx\r")).count("║") == 0
  player.session.advance(5s)
  text = player.press(up + "wx")
  expect lawn(text) == """
    3 · · · ║ · · · ║
    ║ · · · ║ · · · ║
    ╚═══!═══╣ · · · 2
    · · · · % · · · ║
    · · · · 1═════╦═╝
    · · · · ║ · · ║ ·
    · · · · ║ · · # ·
    """
  expect shows(text, ["There it is!", "FIXED", "next job"])
  expect player.session.next_timeout() is none
  expect shows(player.press("n"), ["job 2 ", "1:00 pm", "Pencil on cover 1"])
}

test "a miss in the dark loses the job, and shows where the fault was" {
  var player = Player.new()
  _ = player.press("k".repeat(48) + "dddddx\r")
  player.session.advance(5s)
  expect shows(player.press(""), ["STILL FLOODING", "╚═══!═══╣", "5:45 pm"])
}

test "job 0 follows the last one" {
  var player = Player.new(App.new(4294967295, sample_job()))
  _ = player.press("wwaax\r")
  expect player.press("n").contains("job 0 ")
  expect player.state.day.job.yard.covers == App.for_job(0).day.job.yard.covers
}

// On job 3, this square is bare lawn.
const west_of_cover_2 = at(5, 5)

test "after a miss, the job goes on and a flag still shows beside the hole" {
  var player = Player.new(App.for_job(3))
  text = player.press("dddwwwwfffffx\r")
  expect shows(text, ["1:45 pm", "Pencil "]) and square_at(text, west_of_cover_2) == "(#"
}

test "a wrong flag goes as the job is fixed, and leaves only the real blockages" {
  palette = each<ColorSupport>(:no_color, :true_color)
  var player = Player.new(App.for_job(3))
  expect square_at(player.frame_after("dddwwwwfffff", palette).text(), west_of_cover_2) == "# "
  ending = player.frame_after("2wdddddwx\r", palette).text()
  expect shows(ending, ["FIXED", "1:55 pm"]) and square_at(ending, west_of_cover_2) == "· "
  text = player.uncover_all(palette)
  expect square_at(text, west_of_cover_2) == "· " and map_rows(text).join("").count("#") == 2
  south_east = map_rows(text)[grid.rows / 2..]
    .map(row => row.char_list()[grid.columns..].count(char => char == '#'))
  expect south_east.sum() == 2
}

test "at the ending, a sketched line shows where a flag was, and is still scored" {
  var player = Player.new(App.for_job(3))
  expect shows(player.press("dddwwwwaDfffff2wdddddwx\r"), ["FIXED", "1:55 pm"])
  text = player.uncover_all()
  expect square_at(text, west_of_cover_2) == "╴ "
  expect shows(text, ["Of the 1 m that you sketched,", "0 m is really there."])
}

test "a flag on the wall isn't a second downpipe when the job is lost" {
  var player = Player.new(App.for_job(3))
  expect map_rows(player.press("ddd" + "w".repeat(8) + "f"))[1].count("K") == 1
  expect shows(player.press("2" + "k".repeat(46) + "x\r"), ["STILL FLOODING", "5:45 pm"])
  wall = map_rows(player.uncover_all())[1]
  expect wall.char_list().filter(char => char is 'A'..='Z') == ['L', 'B', 'K']
}

// Each is a square, how often f is pressed there, and perhaps a metre of line from it.
type Jottings = List<(Spot, u8, Direction?)> where it.size <= 20

test "however a job ends, from that moment the screen is as if she had flagged nothing" (
  number: u32,
  jottings: Jottings,
  is_lost: Bool,
) {
  set_time_limit(120s)
  var flagged = App.for_job(number), plain = App.for_job(number)
  yard = flagged.day.job.yard
  miss = at(0, 2)  // No pipe runs along the yard's edge.
  for (spot, presses, line) in jottings {
    (flagged.page.pencil, plain.page.pencil) = (spot, spot)
    for _ in 0..presses % 6 { flagged.page.next_flag() }
    direction = line else continue
    flagged.page.draw(direction)
    plain.page.draw(direction)
  }

  for spot in yard.covers[..] + yard.inlets[..] + yard.planned_route + [miss] {
    flagged.page.pencil = spot
    flagged.page.next_flag()
  }

  delay: List<Action> = List.filled(if is_lost { 48 } else { 0 }, :turn_tap(:kitchen))
  for action in delay + [:dig(miss), :dig(yard.fault)] {
    flagged.act(action, 0s)
    plain.act(action, 0s)
  }

  expect flagged.day.stage == if is_lost { :beaten } else { :fixed }
  for now in [0s, 300ms, 5s] {
    expect screen.draw(flagged, now, :true_color).runs()
      == screen.draw(plain, now, :true_color).runs()
  }
}
