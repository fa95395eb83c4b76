// Draws the yard from above, with the sketch on it. A square is two columns wide: one for its mark,
// and one for a line to the east.
import extra/tui { Color, Frame, Run, Style }
import ./afternoon { Afternoon }
import ./grid { Direction, Spot }
import ./job { Room, Yard }
import ./paint
import ./sketch { Flag, Sketch }
import ./unseen

pub const width = grid.columns * 2

// These are indexed by a bit for each Direction.
const pencil_lines: List<Text> = " ╵╶└╷│┌├╴┘─┴┐┤┬┼".chars.map(glyph => "{glyph}")
const pipe_lines: List<Text> = " ║═╚║║╔╠═╝═╩╗╣╦╬".chars.map(glyph => "{glyph}")

const chalk: Color = :numbered(231)
const clay: Color = :numbered(216)
const alarm: Color = :numbered(160)
const pond: Color = :numbered(24)
const earth: Color = :rgb(70, 45, 25)

// With 16 colours it's blue, and the pond is cyan.
pub const sodden_earth: Color = :rgb(70, 0, 170)

// Any greener, and with 16 colours it would be green like the lawn, and not yellow.
const leaves: Color = :numbered(191)

// One column of a square. It keeps the ground's background unless it has one of its own.
data Cell { text: Text, color: Color, background: Color? = none }

// The two columns of a square, as they're drawn.
data Tile { spot: Spot, mark: Run, east: Run }

// Once the day is over, every pipe within `uncovered_metres` of the last hole is shown.
pub fn draw(day: Afternoon, page: Sketch, uncovered_metres: Int) -> Frame {
  lay_out(grid.all_spots().map(spot => tile_at(day, page, spot, uncovered_metres)))
}

// While the job goes on, the map gives away nothing that's still under the lawn.
pub proof fn hides_the_pipes(a: Afternoon, b: Afternoon, page: Sketch, uncovered_metres: Int) {
  require unseen.is_alike_from_above(a, b)
  claim identical(draw(a, page, uncovered_metres), draw(b, page, uncovered_metres))

  prove every spot: Spot {
    tile_at(a, page, spot, uncovered_metres) == tile_at(b, page, spot, uncovered_metres)
  }
}

// From the moment that the job ends, all that the map takes from her sketch is its lines.
pub proof fn ends_without_flags(day: Afternoon, a: Sketch, b: Sketch, uncovered_metres: Int) {
  require day.is_over(), every spot: Spot { a.lines_from(spot) == b.lines_from(spot) }
  claim identical(draw(day, a, uncovered_metres), draw(day, b, uncovered_metres))

  prove every spot: Spot {
    tile_at(day, a, spot, uncovered_metres) == tile_at(day, b, spot, uncovered_metres)
  }
}

// If this is the sign of a find, that find is really in the square.
spec fn is_truthful(text: Str, yard: Yard, spot: Spot) -> Bool {
  obstacle = yard.pipes.by_spot.get(spot)?.obstacle
  match text {
    "#" => obstacle is some(:blockage) and spot != yard.fault
    "%" => obstacle is some(:roots(_))
    "K" => spot == yard.inlet(:kitchen)
    "B" => spot == yard.inlet(:bathroom)
    "L" => spot == yard.inlet(:laundry)
    else => true
  }
}

fn lay_out(tiles: [Tile]) -> Frame {
  var frame = Frame.new((width, grid.rows))
  for tile in tiles {
    frame.put(tile.spot.x * 2, tile.spot.y, tile.mark.text, tile.mark.style)
    frame.put(tile.spot.x * 2 + 1, tile.spot.y, tile.east.text, tile.east.style)
  }

  frame
}

fn tile_at(day: Afternoon, page: Sketch, spot: Spot, uncovered_metres: Int) -> Tile {
  // Only a miss within 2 m of the fault is tinted. It always is, unless something is on top of it.
  claim {
    is_near_miss = day.holes.has(spot) and 1 <= spot.distance(day.job.yard.fault) <= 2
    is_bare = not day.job.yard.covers.has(spot)
      and (day.is_over() or not (page.flags.has(spot) or page.mark == spot or page.pencil == spot))
    every run in [result.mark, result.east] {
      if run.style.background == sodden_earth {
        is_near_miss
      } else {
        not (is_near_miss and is_bare)
      }
    }
  }

  // Once the job has ended, nothing passes for a find that isn't one.
  claim if day.is_over() {
    every run in [result.mark, result.east] { is_truthful(run.text, day.job.yard, spot) }
  }

  (ground, ground_east) = ground_at(day, spot)
  is_open = is_uncovered(day, spot, uncovered_metres)
  (line, line_east) = if is_open {
    trench(day, spot)
  } else {
    sketched(page, spot) else (ground, ground_east)
  }

  // A second sign takes the place of the line to the east.
  var signs = List<Cell>()
  if cover_at(day, spot) is some(cover) {
    signs.push(cover)
  } else if is_open {
    signs.push(find_at(day, spot) else line)
  }

  if not day.is_over() { signs.append(jottings_at(page, spot)) }
  (mark, east) = (signs.get(0) else line, signs.get(1) else line_east)
  var style = style_of(mark, ground)
  if spot == page.pencil and not day.is_over() {
    style = Style { color: :numbered(226), reverse: true, bold: true }
  }

  Tile {
    spot,
    mark: Run { text: mark.text, style },
    east: Run { text: east.text, style: style_of(east, ground_east) },
  }
}

fn is_uncovered(day: Afternoon, spot: Spot, uncovered_metres: Int) -> Bool {
  // While the job goes on, only the spade shows what's under the lawn.
  claim if not day.is_over() { result == day.holes.has(spot) }

  if day.holes.has(spot) { return true }
  day.is_over()
    and day.job.yard.pipes.by_spot.has(spot)
    and day.holes.last() is some(hole)
    and hole.distance(spot) <= uncovered_metres
}

fn style_of(cell: Cell, ground: Cell) -> Style {
  Style { color: cell.color, background: cell.background else ground.background else :usual }
}

fn pair(left: Str, right: Str, color: Color, background: Color? = none) -> (Cell, Cell) {
  (Cell { text: left, color, background }, Cell { text: right, color, background })
}

// Returns this square's two characters of a sign that starts at the yard's west edge.
fn sign(text: Str, spot: Spot, color: Color, background: Color) -> (Cell, Cell) {
  line = text.pad_end(width)
  at = spot.x * 2
  pair(line[at..at + 1], line[at + 1..at + 2], color, background)
}

fn ground_at(day: Afternoon, spot: Spot) -> (Cell, Cell) {
  claim every cell in [result.0, result.1] { cell.text is not "#" | "%" | "K" | "B" | "L" }

  if spot.y == 0 {
    return sign(" T H E   H O U S E", spot, :numbered(223), :numbered(95))
  }

  if spot.y < grid.house_rows { return pair("_", "|", :numbered(173), :numbered(131)) }
  if spot.y == grid.street_row { return sign(" street", spot, :numbered(248), :numbered(237)) }

  // The lawn is mown in a check, to count metres by.
  grass: Color = if (spot.x + spot.y) % 2 == 0 { :rgb(20, 85, 30) } else { :rgb(28, 100, 38) }
  is_wet = day.is_puddle(spot)
  if day.job.yard.shrubs.has(spot) {
    return pair("♣", " ", leaves, if is_wet { pond } else { grass })
  }

  if is_wet { return pair("~", "~", :numbered(117), pond) }
  pair("·", " ", :numbered(114), grass)
}

fn line_glyph(glyphs: [Text], ways: [Direction]) -> Text { glyphs[ways.sum(way => 1 << Int(way))] }

fn sketched(page: Sketch, spot: Spot) -> (Cell, Cell)? {
  ways = page.lines_from(spot)
  if ways.is_empty() { return none }
  pair(line_glyph(pencil_lines, ways), if ways.has(:east) { "─" } else { " " }, chalk)
}

// A square with the turf off, and whatever is really under it.
fn trench(day: Afternoon, spot: Spot) -> (Cell, Cell) {
  ways = day.job.yard.pipes.openings(spot)
  soil = soil_color(day, spot)
  if ways.is_empty() { return pair("(", ")", :numbered(180), soil) }
  pair(line_glyph(pipe_lines, ways), if ways.has(:east) { "═" } else { " " }, clay, soil)
}

fn soil_color(day: Afternoon, spot: Spot) -> Color {
  if day.soil_at(spot) is :sodden { sodden_earth } else { earth }
}

fn cover_at(day: Afternoon, spot: Spot) -> Cell? {
  cover = try day.job.yard.covers.find(spot)
  background: Color = if cover == day.cover { :numbered(51) } else { :numbered(250) }
  Cell { text: "{cover + 1}", color: :numbered(16), background }
}

// Labels an uncovered pipe, in the same signs as the sketch uses.
fn find_at(day: Afternoon, spot: Spot) -> Cell? {
  claim if result is some(find) { is_truthful(find.text, day.job.yard, spot) }

  yard = day.job.yard
  if spot == yard.fault { return Cell { text: "!", color: chalk, background: alarm } }
  flag = match (try yard.pipes.by_spot.get(spot)).obstacle {
    :blockage => Flag.blockage
    :roots(_) => Flag.roots
    :clear => Flag.room(try Room.all.first_where(room => yard.inlet(room) == spot))
  }

  Cell { ..flag_cell(flag), background: soil_color(day, spot) }
}

fn jottings_at(page: Sketch, spot: Spot) -> List<Cell> {
  var jottings = List<Cell>()
  if page.mark == spot {
    jottings.push(Cell { text: "X", color: chalk, background: alarm })
  }

  if page.flags.get(spot) is some(flag) { jottings.push(flag_cell(flag)) }
  jottings
}

table room_letter(room: Room) -> Str {
  :kitchen  => "K"
  :bathroom => "B"
  :laundry  => "L"
}

fn flag_cell(flag: Flag) -> Cell {
  match flag {
    :room(room) => Cell { text: room_letter(room), color: paint.dye_color(room) }
    :roots => Cell { text: "%", color: :numbered(222) }
    :blockage => Cell { text: "#", color: :numbered(209) }
  }
}
