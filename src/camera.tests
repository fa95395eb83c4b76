import ./helpers { at, draw_network, grow_network, sample_network }

// Pushes a metre for each of the compass letters.
fn Camera.go(edit self, letters: Str) {
  for letter in letters.bytes {
    direction = Direction.all.first_where(way => way.name[0] == letter) else panic("not a way")
    @push(@tip().step(direction) else panic("off the yard"))
  }
}

test "the counter follows the cable in and out, and bends add drag" {
  var probe = Camera.new(sample_network(), at(4, 6))
  probe.go("nnwww")
  expect probe.tip() == at(1, 4) and probe.facing() == :west
  expect (probe.counter, probe.bends, probe.drag()) == (5, 1, 7)
  for _ in 0..3 { probe.pull() }
  expect (probe.counter, probe.bends, probe.drag()) == (2, 0, 2) and probe.facing() == :north
}

test "the camera can't leave the pipe or double back" {
  var probe = Camera.new(sample_network(), at(4, 6))
  probe.go("n")
  expect probe.go(each("e", "w", "s")) fails :no_opening
  expect probe.counter == 1
}

test "at the entry, the camera swivels from one opening to the next" {
  var probe = Camera.new(sample_network(), at(4, 6))
  expect probe.facing() == :north
  probe.swivel(:left)
  expect probe.facing() == :south
  probe.swivel(:left)
  expect probe.facing() == :east
  probe.swivel(:right)
  expect probe.facing() == :south
}

test "whatever openings a cover has, swivelling either way aims at each of them in turn" {
  ways = Direction.all.filter(_ => each(true, false))
  if ways.is_empty() { return }
  var pipes = Network.new(at(5, 5))
  for way in ways { pipes.lay(at(5 + way.dx, 5 + way.dy), at(5, 5)) }
  turn = each(grid.Turn.left, grid.Turn.right)
  var probe = Camera.new(pipes, at(5, 5))
  for i in 1..=ways.size {
    probe.swivel(turn)
    expect probe.facing() == ways[(if turn is :right { i } else { -i }).floor_mod(ways.size)]
  }
}

test "the camera reaches a blockage, but doesn't pass it" {
  var pipes = sample_network()
  pipes.obstruct(at(4, 5), :blockage)
  var probe = Camera.new(pipes, at(4, 6))
  probe.go("n")
  expect probe.go("n") fails :blocked
  probe.pull()
  expect probe.is_at_entry()
}

test "roots hold the camera until it's twisted free, and only on the way in" {
  var pipes = sample_network()
  pipes.obstruct(at(4, 5), :roots(2))
  var probe = Camera.new(pipes, at(4, 6))
  probe.go("n")
  probe.twist()
  expect probe.go("n") fails :snagged
  expect probe.pull() fails :snagged
  probe.twist()
  probe.go("n")
  probe.pull()
  expect probe.snag == 0
}

test "a straight pipe takes the whole of any reel, from any entry and with any kit" {
  reel = each(8..=18)
  kit = each<Kit>([], [:slick_cable], gear.Item.all)
  var probe = Camera.new(draw_network("S" + "<".repeat(23)), at(0, 0), kit, reel)
  expect probe.go("e".repeat(19)) fails :out_of_cable
  expect probe.counter == reel
  probe.move_to(at(23, 0))
  expect probe.go("w".repeat(19)) fails :out_of_cable
  expect probe.counter == reel
}

test "a winding pipe stops the cable sooner" {
  var probe = Camera.new(draw_network("S<.....\n.^<....\n..^<...\n...^<..\n....^<."), at(0, 0))
  expect probe.go("esesesese") fails :too_much_drag
  expect (probe.counter, probe.drag()) == (8, 22)
}

test "the slick cable goes further along a winding pipe, up to the same drag" {
  pipes = draw_network("S<.....\n.^<....\n..^<...\n...^<..\n....^<.\n.....^<\n......^")
  var probe = Camera.new(pipes, at(0, 0), [:slick_cable])
  expect probe.go("eseseseseses") fails :too_much_drag
  expect (probe.counter, probe.drag()) == (11, 21)
}

// Measures the shortest way through the pipes by a search, which knows nothing about the cable.
fn shortest_way(pipes: Network, from: Spot, to: Spot) -> Int {
  var reached = Set.of([from]), metres = 0
  while not reached.has(to) {
    for spot in reached.keys() {
      reached.extend(Direction.all.filter_map(direction => pipes.follow(spot, direction)))
    }

    metres += 1
  }

  metres
}

test "the counter is the shortest way back, however the camera wandered" (
  growth: List<(u8, Direction, network.Obstacle)>,
  moves: List<u8>,
) {
  pipes = grow_network(growth)
  entry = pipes.by_spot.keys().last() else panic("there's always a sewer")
  if pipes.openings(entry).is_empty() { return }
  var probe = Camera.new(pipes, entry)
  for move in moves {
    while probe.snag > 0 { probe.twist() }
    ways = Direction.all.filter_map(direction => pipes.follow(probe.tip(), direction))
    probe.push(ways[move % ways.size]) catch _ {
      if not probe.is_at_entry() { probe.pull() }
    }

    expect probe.counter == shortest_way(pipes, entry, probe.tip())
  }
}
