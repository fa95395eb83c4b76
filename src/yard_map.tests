import colors { ColorSupport }
import ./grid { Turn }
import ./helpers { as_shown, at, backgrounds, job_of, rectangle, sample_job }
import ./layout

test "driving the camera to the fault changes nothing on the map" {
  var day = Afternoon.new(sample_job())
  page = Sketch.new(at(0, 0))
  _ = day.act(:move_to(1))
  _ = day.act(:steer(:left))
  before = draw(day, page, 40).runs()
  for turn in [Turn.ahead, :ahead, :right, :ahead, :ahead, :ahead, :right, :ahead, :left, :ahead] {
    while day.act(:twist) is :twisted {}
    expect day.act(:steer(turn)) == :pushed(turn)
    expect draw(day, page, 40).runs() == before
  }

  expect day.probe.tip() == at(2, 4)
}

// Returns the squares where the map has this symbol.
fn squares_with(symbol: Char, day: Afternoon) -> List<Spot> {
  lines = draw(day, Sketch.new(at(0, 0)), 0).text().lines().map(line => line.char_list())
  grid.all_spots().filter(spot => lines[spot.y].get(spot.x * 2) == symbol)
}

test "the map shows each shrub and cover where it is" {
  var day = Afternoon.new(layout.job_for(u32(each(0..5))))
  expect Set.of(squares_with('♣', day)) == Set.of(day.job.yard.shrubs)
  expect ['1', '2', '3'].flat_map(digit => squares_with(digit, day)) == day.job.yard.covers[..]
}

test "the puddle lies around the low spot, spreads in a flood, and goes with the fault" {
  var day = Afternoon.new(sample_job())
  expect squares_with('~', day) == [at(15, 9), at(14, 10), at(15, 10), at(16, 10), at(15, 11)]
  _ = day.act(:turn_tap(:kitchen))
  expect squares_with('~', day) == grid.all_spots().filter(spot => spot.distance(at(15, 10)) <= 2)
  _ = day.act(:dig(at(2, 4)))
  expect squares_with('~', day).is_empty()
}

test "a mark or a flag shows in its own square, whatever else is there" {
  set_time_limit(120s)
  var day = Afternoon.new(layout.job_for(3)), drawn = Sketch.new(at(0, 8))

  // These find earth, a pipe, roots and a cover.
  for hole in [at(0, 8), at(4, 7), at(2, 3), at(2, 9)] { _ = day.act(:dig(hole)) }
  for _ in 0..3 { drawn.draw(:east) }
  (is_marked, is_flagged) = each((true, false), (false, true), (true, true))
  for spot in grid.all_spots() {
    var page = copy drawn
    page.pencil = spot
    if is_marked { page.toggle_mark() }
    if is_flagged { page.next_flag() }
    square = rectangle(draw(day, page, 0).text(), corner: (spot.x * 2, spot.y), size: (2, 1))[0]
    if is_marked { expect square.has('X') }

    // A square has room for two symbols.
    is_full = is_marked and (day.holes.has(spot) or day.job.yard.covers.has(spot))
    if is_flagged and not is_full { expect square.has('K') }
  }
}

test "with 16 colours, the lawn's dots still show, to count metres by" {
  dot = ground_at(Afternoon.new(sample_job()), at(each(0, 1), 14)).left
  grass = dot.background else panic("the lawn has no colour")
  expect as_shown(dot.color, :ansi16) != as_shown(grass, :ansi16)
}

test "with 16 colours, a shrub is neither of the lawn's greens, and shows in the puddle too" {
  spot = each(at(10, 10), at(11, 10), at(15, 10))
  yard = job.Yard { ..helpers.sample_yard(), shrubs: [spot] }
  day = Afternoon.new(job_of(yard))
  shrub = ground_at(day, spot).left
  dot = ground_at(day, at(0, 14)).left
  other = each<Color?>(dot.color, dot.background, shrub.background) else panic("it has no colour")
  expect shrub.text == "♣" and as_shown(shrub.color, :ansi16) != as_shown(other, :ansi16)
}

test "once the pipes are uncovered, each downpipe has its room's letter" {
  var day = Afternoon.new(sample_job())
  _ = day.act(:dig(at(2, 4)))
  expect draw(day, Sketch.new(at(0, 0)), 40).text().lines()[1].starts_with("K _|_|_|B _|_|_|L _|")
}

// Within 2 m of this fault, at (2, 4), there are earth, clear pipes, roots, an old blockage, a
// shrub and the edge of the flood.
fn crowded_job() -> job.Job {
  var yard = job.Yard { ..helpers.sample_yard(), shrubs: [at(3, 3)], puddle: at(2, 8) }
  yard.pipes.obstruct(at(3, 4), :roots(1))
  yard.pipes.lay(at(3, 5), at(3, 4))
  yard.pipes.obstruct(at(3, 5), :blockage)
  job_of(yard)
}

test "whatever it finds, a miss has a colour of its own just if it's within 2 m, to the very end" {
  set_time_limit(120s)
  palette = each<ColorSupport>(:ansi16, :ansi256, :true_color)
  (fault, far_hole) = (at(2, 4), at(20, 12))

  // The job goes on, with or without a flood, or it's fixed, or it's lost.
  afterwards = each<List<afternoon.Action>>(
    [],
    [:turn_tap(:kitchen)],
    [:dig(fault)],
    List.filled_by(4, x => :dig(at(x, 13))),
  )
  for hole in grid.all_spots().filter(spot => spot.is_lawn() and 1 <= spot.distance(fault) <= 3) {
    var day = Afternoon.new(crowded_job())
    for spot in [far_hole, hole] { _ = day.act(:dig(spot)) }
    for action in afterwards { _ = day.act(action) }
    shown = backgrounds(draw(day, Sketch.new(at(0, 0)), 40), palette)
    color = shown[hole.y][hole.x * 2]
    expect shown[hole.y][hole.x * 2 + 1] == color
    if hole.distance(fault) <= 2 {
      expect shown.sum(row => row.count(other => other == color)) == 2
    } else {
      expect color == shown[far_hole.y][far_hole.x * 2]
    }
  }
}

test "a sodden hole still shows what the spade found, in any palette" {
  palette = each<ColorSupport>(:ansi16, :ansi256, :true_color)
  (hole, find) = each((at(2, 5), "()"), (at(1, 4), "══"), (at(3, 4), "%═"), (at(3, 5), "# "))
  var day = Afternoon.new(crowded_job())
  _ = day.act(:dig(hole))
  tile = tile_at(day, Sketch.new(at(0, 0)), hole, 0)
  expect tile.left.text + tile.right.text == find
  for run in [tile.left, tile.right] {
    expect as_shown(run.style.color, palette) != as_shown(run.style.background, palette)
  }
}
