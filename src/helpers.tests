// Hand-drawn networks, and whatever else the tests share.
import colors { ColorSupport }
import extra/tui { Color, Frame, Run, Style }
import ./grid { Direction, Spot }
import ./job { Job, Yard }
import ./network { Network }

pub fn at(x: Int, y: Int) -> Spot { Spot { x, y } }

table fall(mark: u8) -> Direction? {
  '^'  => :north
  '>'  => :east
  'v'  => :south
  '<'  => :west
  else => none
}

// Builds a network from a drawing, in which S is the sewer and each arrow points downhill.
pub fn draw_network(drawing: Str) -> Network {
  lines = drawing.lines()
  sewer = grid.all_spots().first_where(spot => mark_at(lines, spot) == 'S') else panic("no sewer")
  var pipes = Network.new(sewer), open: List<Spot> = [sewer]
  while open.pop() is some(low) {
    for direction in Direction.all {
      if low.step(direction) is some(high) and fall(mark_at(lines, high)) == direction.opposite() {
        pipes.lay(high, low)
        open.push(high)
      }
    }
  }

  pipes
}

fn mark_at(lines: [Str], spot: Spot) -> u8 {
  line = lines.get(spot.y) else return ' '
  line.get(spot.x) else ' '
}

// Three drains from the house meet at (4, 4) and (4, 6). A disused spur starts at (7, 6).
pub fn sample_network() -> Network {
  draw_network("""
    .........
    v...v...v
    v...v...v
    v...v...v
    >>>>v...v
    ....v...v
    ....v<<<<
    ....v..^.
    ....v..^.
    ....S....
    """)
}

// Grows any tree from the middle of the yard, with pipes that may lie side by side.
pub fn grow_network(growth: [(u8, Direction, network.Obstacle)]) -> Network {
  var pipes = Network.new(at(12, 8))
  for (age, direction, obstacle) in growth {
    low = pipes.by_spot.keys().reversed()[age % pipes.by_spot.size]
    if low.step(direction) is some(high) and not pipes.by_spot.has(high) {
      pipes.lay(high, low)
      pipes.obstruct(high, obstacle)
    }
  }

  pipes
}

// The kitchen's drain is blocked at (2, 4), there are roots on the way to it, and the spur ends in
// an old blockage.
pub fn sample_yard() -> Yard {
  var pipes = sample_network()
  pipes.obstruct(at(2, 4), :blockage)
  pipes.obstruct(at(4, 5), :roots(2))
  pipes.obstruct(at(7, 8), :blockage)
  Yard {
    pipes,
    inlets: [at(0, 1), at(4, 1), at(8, 1)],
    covers: [at(4, 6), at(8, 4), at(0, 2)],
    fault: at(2, 4),
    planned_route: [at(4, 6), at(4, 5), at(4, 4), at(3, 4), at(2, 4)],
    puddle: at(15, 10),
  }
}

pub fn job_of(take yard: Yard) -> Job { Job.of(yard) else panic("the test's yard is unfair") }

pub fn sample_job() -> Job { job_of(sample_yard()) }

// Two colours look the same on a terminal if this is the same for both.
pub fn as_shown(color: Color, palette: ColorSupport) -> Text {
  tui.format_runs([Run { text: "x", style: Style { color } }], palette)
}

// Returns each cell's background as a terminal shows it, by row and then by column.
pub fn backgrounds(frame: Frame, palette: ColorSupport) -> List<List<Text>> {
  frame.runs().map(row => row.flat_map(run => {
    List.filled(run.text.char_count(), as_shown(run.style.background, palette))
  }))
}

// Returns the rows of a rectangle of text, with spaces where a line stops short of its right edge.
pub fn rectangle(text: Str, corner: (Int, Int), size: (Int, Int)) -> List<Text> {
  (left, top) = corner
  (width, height) = size
  text.lines()[top..top + height].map(line => {
    line.pad_end(left + width).char_list()[left..left + width].map(char => "{char}").join("")
  })
}
