// The plumber's own drawing of the pipes. It knows nothing about the real ones.
import ./grid { Direction, Spot }
import ./job { Room }

// What she can jot on a square.
pub type Flag = room(Room) | roots | blockage

const flag_order: List<Flag> = Room.all.map(room => Flag.room(room)) + [:roots, :blockage]

pub type Sketch {
  pub pencil: Spot,
  pub readonly flags: Map<Spot, Flag> = Map(),
  pub readonly mark: Spot? = none,  // where she means to dig
  // Each metre of line is here twice, once from each end.
  strokes: Set<(Spot, Direction)> = Set(),
}

pub fn Sketch.new(pencil: Spot) -> Sketch { Sketch { pencil } }

pub fn Sketch.lines_from(self, spot: Spot) -> List<Direction> {
  Direction.all.filter(direction => @strokes.has((spot, direction)))
}

// Returns the two ends of each metre of line.
pub fn Sketch.lines(self) -> List<(Spot, Spot)> {
  @strokes.filter_map(((spot, direction)) => {
    if direction is :east | :south { (spot, try spot.step(direction)) } else { none }
  })
}

// The pencil stops at the edge of the yard.
pub fn Sketch.move(edit self, direction: Direction) {
  @pencil = @pencil.step(direction) else return
}

pub fn Sketch.draw(edit self, direction: Direction) {
  next = @pencil.step(direction) else return
  @strokes.add((@pencil, direction))
  @strokes.add((next, direction.opposite()))
  @pencil = next
}

// Rubs out the flag, the mark and the lines that touch the pencil's square.
pub fn Sketch.erase(edit self) {
  pencil = @pencil
  @strokes.retain(((spot, direction)) => spot != pencil and spot.step(direction) != pencil)
  @flags.swap_remove(pencil)
  if @mark == pencil { @mark = none }
}

// Goes through the flags in turn, and then back to none.
pub fn Sketch.next_flag(edit self) {
  position = if @flags.get(@pencil) is some(flag) {
    (flag_order.find(flag) else panic("every flag has its turn")) + 1
  } else {
    0
  }

  if flag_order.get(position) is some(next) {
    @flags[@pencil] = next
  } else {
    @flags.swap_remove(@pencil)
  }
}

pub fn Sketch.toggle_mark(edit self) {
  @mark = if @mark == @pencil { none } else { @pencil }
}

pub fn Sketch.clear_mark(edit self) { @mark = none }
