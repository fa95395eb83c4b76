import ./grid { Direction }
import ./helpers { at, grow_network, sample_network }

// Draws the sample network's water, with ~ where it runs and # where it stands.
fn water_map(blockages: [Spot], inlet: Spot) -> Text {
  var pipes = sample_network()
  for spot in blockages { pipes.obstruct(spot, :blockage) }
  rows = List.filled_by(9, y => {
    List
      .filled_by(9, x => match water_at(pipes, inlet, at(x, y + 1)) {
        :dry => if pipes.by_spot.has(at(x, y + 1)) { "o" } else { "." }
        :running => "~"
        :standing => "#"
      })
      .join("")
  })

  rows.join("\n")
}

test "water runs to the sewer, past the mouth of a blocked branch" {
  expect water_map([at(6, 6)], at(0, 1)) == """
    ~...o...o
    ~...o...o
    ~...o...o
    ~~~~~...o
    ....~...o
    ....~oooo
    ....~..o.
    ....~..o.
    ....~....
    """
}

test "water backs up behind a blockage, and into side branches" {
  expect water_map([at(4, 7)], at(0, 1)) == """
    ~...o...o
    ~...o...o
    ~...#...o
    ~~~##...o
    ....#...o
    ....####o
    ....#..o.
    ....o..o.
    ....o....
    """
}

test "only the first blockage fills, and water doesn't back up through another" {
  expect water_map([at(4, 7), at(4, 5), at(3, 4)], at(4, 1)) == """
    o...#...o
    o...#...o
    o...#...o
    oooo#...o
    ....#...o
    ....ooooo
    ....o..o.
    ....o..o.
    ....o....
    """
}

test "water never vanishes from an open pipe, or appears from nowhere" (
  growth: List<(u8, Direction, network.Obstacle)>,
) {
  pipes = grow_network(growth)
  inlet = pipes.by_spot.keys().last() else panic("there's always a sewer")
  for spot, pipe in pipes.by_spot {
    if water_at(pipes, inlet, spot) is :dry { continue }
    if pipe.drains_to is some(next) and not pipes.is_blocked(spot) {
      expect water_at(pipes, inlet, next) != :dry
    }

    joined = Direction.all.filter_map(direction => pipes.follow(spot, direction))
    expect spot == inlet or joined.any(other => water_at(pipes, inlet, other) != :dry)
  }
}
