// Draws the yard from above, with the sketch on it. A square is two columns wide. The left one has
// what's in the square, and the right one has a line to the east or a second symbol.
import extra/tui { Color, Frame, Run, Style }
import ./afternoon { Afternoon }
import ./grid { Direction, Spot }
import ./job { Room, Yard }
import ./paint
import ./sketch { Flag, Sketch }
import ./unseen

pub const width = grid.columns * 2

// These are indexed by a bit for each Direction.
const pencil_lines: List<Text> = " ╵╶└╷│┌├╴┘─┴┐┤┬┼".chars.map(glyph => "{glyph}")
const pipe_lines: List<Text> = " ║═╚║║╔╠═╝═╩╗╣╦╬".chars.map(glyph => "{glyph}")

const chalk: Color = :numbered(231)
const clay: Color = :numbered(216)
const alarm: Color = :numbered(160)
const puddle_water: Color = :numbered(24)
const earth: Color = :rgb(70, 45, 25)

// With 16 colours it's blue, and the puddle is cyan.
pub const sodden_earth: Color = :rgb(70, 0, 170)

// Any greener, and with 16 colours it would be green like the lawn, and not yellow.
const leaves: Color = :numbered(191)

const under_pencil = Style { color: :numbered(226), reverse: true, bold: true }

// One column of a square. It keeps the ground's background unless it has one of its own.
data Cell { text: Text, color: Color, background: Color? = none }

// The two columns of a square, in one layer of the map.
data Layer { left: Cell, right: Cell }

// The two columns of a square, as they're drawn.
data Tile { spot: Spot, left: Run, right: Run }

// Once the day is over, every pipe within `uncovered_metres` of the last hole is shown.
pub fn draw(day: Afternoon, page: Sketch, uncovered_metres: Int) -> Frame {
  lay_out(grid.all_spots().map(spot => tile_at(day, page, spot, uncovered_metres)))
}

// While the job goes on, the map gives away nothing that's still under the lawn.
pub proof fn hides_the_pipes(a: Afternoon, b: Afternoon, page: Sketch, uncovered_metres: Int) {
  require unseen.is_alike_from_above(a, b)
  claim identical(draw(a, page, uncovered_metres), draw(b, page, uncovered_metres))

  prove every spot: Spot {
    tile_at(a, page, spot, uncovered_metres) == tile_at(b, page, spot, uncovered_metres)
  } by {
    prove ground_at(a, spot) == ground_at(b, spot) and cover_at(a, spot) == cover_at(b, spot)
    if a.holes.has(spot) { prove trench(a, spot) == trench(b, spot) }
  }
}

// From the moment that the job ends, all that the map takes from her sketch is its lines.
pub proof fn ends_without_flags(day: Afternoon, a: Sketch, b: Sketch, uncovered_metres: Int) {
  require day.is_over(), every spot: Spot { a.lines_from(spot) == b.lines_from(spot) }
  claim identical(draw(day, a, uncovered_metres), draw(day, b, uncovered_metres))

  prove every spot: Spot {
    tile_at(day, a, spot, uncovered_metres) == tile_at(day, b, spot, uncovered_metres)
  }
}

// If this is the symbol of a find, that find is really in the square.
spec fn is_truthful(text: Str, yard: Yard, spot: Spot) -> Bool {
  obstacle = yard.pipes.by_spot.get(spot)?.obstacle
  match text {
    "#" => obstacle is some(:blockage) and spot != yard.fault
    "%" => obstacle is some(:roots(_))
    "K" => spot == yard.inlet(:kitchen)
    "B" => spot == yard.inlet(:bathroom)
    "L" => spot == yard.inlet(:laundry)
    else => true
  }
}

fn lay_out(tiles: [Tile]) -> Frame {
  var frame = Frame.new((width, grid.rows))
  for tile in tiles {
    frame.put(tile.spot.x * 2, tile.spot.y, tile.left.text, tile.left.style)
    frame.put(tile.spot.x * 2 + 1, tile.spot.y, tile.right.text, tile.right.style)
  }

  frame
}

// A square is built from the bottom up: the ground, a trench or else her sketched line, a cover,
// her jottings, and last the pencil. The jottings and the pencil go as the job ends.
fn tile_at(day: Afternoon, page: Sketch, spot: Spot, uncovered_metres: Int) -> Tile {
  // Only a miss within 2 m of the fault is tinted. It always is, unless something is on top of it.
  claim {
    is_near_miss = day.holes.has(spot) and 1 <= spot.distance(day.job.yard.fault) <= 2
    is_bare = not day.job.yard.covers.has(spot)
      and (day.is_over() or not (page.flags.has(spot) or page.mark == spot or page.pencil == spot))
    every run in [result.left, result.right] {
      if run.style.background == sodden_earth {
        is_near_miss
      } else {
        not (is_near_miss and is_bare)
      }
    }
  }

  // Once the job has ended, nothing passes for a find that isn't one.
  claim if day.is_over() {
    every run in [result.left, result.right] { is_truthful(run.text, day.job.yard, spot) }
  }

  ground = ground_at(day, spot)
  is_open = is_uncovered(day, spot, uncovered_metres)
  var top = if is_open { trench(day, spot) } else { sketched(page, spot) else copy ground }
  cover = cover_at(day, spot)
  if cover is some(number) { top.left = number }

  is_working = not day.is_over()
  if is_working {
    top.jot(jottings_at(page, spot), is_left_taken: is_open or cover is not none)
  }

  has_pencil = is_working and spot == page.pencil
  left_style = if has_pencil { under_pencil } else { style_of(top.left, ground.left) }
  Tile {
    spot,
    left: Run { text: top.left.text, style: left_style },
    right: Run { text: top.right.text, style: style_of(top.right, ground.right) },
  }
}

// Jottings fill the free columns from the left, and one that has no room isn't shown.
fn Layer.jot(edit self, jottings: [Cell], is_left_taken: Bool) {
  first = jottings.get(0) else return
  if is_left_taken {
    @right = first
  } else {
    @left = first
    if jottings.get(1) is some(second) { @right = second }
  }
}

fn is_uncovered(day: Afternoon, spot: Spot, uncovered_metres: Int) -> Bool {
  // While the job goes on, only the spade shows what's under the lawn.
  claim if not day.is_over() { result == day.holes.has(spot) }

  if day.holes.has(spot) { return true }
  day.is_over()
    and day.job.yard.pipes.by_spot.has(spot)
    and day.holes.last() is some(hole)
    and hole.distance(spot) <= uncovered_metres
}

fn style_of(cell: Cell, ground: Cell) -> Style {
  Style { color: cell.color, background: cell.background else ground.background else :usual }
}

fn layer_of(left: Str, right: Str, color: Color, background: Color? = none) -> Layer {
  Layer {
    left: Cell { text: left, color, background },
    right: Cell { text: right, color, background },
  }
}

// Returns this square's two characters of a label that starts at the yard's west edge.
fn lettering(text: Str, spot: Spot, color: Color, background: Color) -> Layer {
  line = text.pad_end(width)
  at = spot.x * 2
  layer_of(line[at..at + 1], line[at + 1..at + 2], color, background)
}

fn ground_at(day: Afternoon, spot: Spot) -> Layer {
  claim every cell in [result.left, result.right] { cell.text is not "#" | "%" | "K" | "B" | "L" }

  if spot.y == 0 {
    return lettering(" T H E   H O U S E", spot, :numbered(223), :numbered(95))
  }

  if spot.y < grid.house_rows { return layer_of("_", "|", :numbered(173), :numbered(131)) }
  if spot.y == grid.street_row {
    return lettering(" street", spot, :numbered(248), :numbered(237))
  }

  // The lawn is mown in a check, to count metres by.
  grass: Color = if (spot.x + spot.y) % 2 == 0 { :rgb(20, 85, 30) } else { :rgb(28, 100, 38) }
  is_wet = day.is_puddle(spot)
  if day.job.yard.shrubs.has(spot) {
    return layer_of("♣", " ", leaves, if is_wet { puddle_water } else { grass })
  }

  if is_wet { return layer_of("~", "~", :numbered(117), puddle_water) }
  layer_of("·", " ", :numbered(114), grass)
}

fn line_glyph(glyphs: [Text], ways: [Direction]) -> Text { glyphs[ways.sum(way => 1 << Int(way))] }

fn sketched(page: Sketch, spot: Spot) -> Layer? {
  ways = page.lines_from(spot)
  if ways.is_empty() { return none }
  layer_of(line_glyph(pencil_lines, ways), if ways.has(:east) { "─" } else { " " }, chalk)
}

// A square with the turf off, and whatever is really under it.
fn trench(day: Afternoon, spot: Spot) -> Layer {
  ways = day.job.yard.pipes.openings(spot)
  soil = soil_color(day, spot)
  var dug = if ways.is_empty() {
    layer_of("(", ")", :numbered(180), soil)
  } else {
    layer_of(line_glyph(pipe_lines, ways), if ways.has(:east) { "═" } else { " " }, clay, soil)
  }

  if find_at(day, spot) is some(find) { dug.left = find }
  dug
}

fn soil_color(day: Afternoon, spot: Spot) -> Color {
  if day.soil_at(spot) is :sodden { sodden_earth } else { earth }
}

fn cover_at(day: Afternoon, spot: Spot) -> Cell? {
  cover = try day.job.yard.covers.find(spot)
  background: Color = if cover == day.cover { :numbered(51) } else { :numbered(250) }
  Cell { text: "{cover + 1}", color: :numbered(16), background }
}

// Labels an uncovered pipe, in the same symbols as the sketch uses.
fn find_at(day: Afternoon, spot: Spot) -> Cell? {
  claim if result is some(find) { is_truthful(find.text, day.job.yard, spot) }

  yard = day.job.yard
  if spot == yard.fault { return Cell { text: "!", color: chalk, background: alarm } }
  flag = match (try yard.pipes.by_spot.get(spot)).obstacle {
    :blockage => Flag.blockage
    :roots(_) => Flag.roots
    :clear => Flag.room(try Room.all.first_where(room => yard.inlet(room) == spot))
  }

  Cell { ..flag_cell(flag), background: soil_color(day, spot) }
}

// The digging mark comes before the flag, so that it always shows.
fn jottings_at(page: Sketch, spot: Spot) -> List<Cell> {
  var jottings = List<Cell>()
  if page.mark == spot {
    jottings.push(Cell { text: "X", color: chalk, background: alarm })
  }

  if page.flags.get(spot) is some(flag) { jottings.push(flag_cell(flag)) }
  jottings
}

table room_letter(room: Room) -> Str {
  :kitchen  => "K"
  :bathroom => "B"
  :laundry  => "L"
}

fn flag_cell(flag: Flag) -> Cell {
  match flag {
    :room(room) => Cell { text: room_letter(room), color: paint.dye_color(room) }
    :roots => Cell { text: "%", color: :numbered(222) }
    :blockage => Cell { text: "#", color: :numbered(209) }
  }
}
