// A careful player, who knows only what the screen tells her. She tries the covers in order,
// sketches what the lamp shows, and drives only where there's something new within reach. Dead
// reckoning tells her where the camera is, and so where to dig.
import /src/grid { Direction, Spot, Turn }
import /src/job { Room }
import ./site { Site }

// For each square that she has seen, the ways out of it that could lead to the fault.
type Leads = Map<Spot, List<Direction>>

data Position { spot: Spot, heading: Direction, metres: Int = 0, drag: Int = 0 }

fn Position.after(self, turn: Turn) -> Position {
  heading = @heading.turned(turn)
  Position {
    spot: @spot.step(heading) else panic("a pipe leaves the yard"),
    heading,
    metres: @metres + 1,
    drag: @drag + if turn is :ahead { 1 } else { 3 },
  }
}

// Digs one hole, if she finds the fault.
pub fn work(edit site: Site) {
  for room in Room.all {
    if not site.is_flooding() { _ = site.act(:turn_tap(room)) }
  }

  var leads: Leads = Map()
  for cover in 0..job.cover_count {
    _ = site.act(:move_to(cover))
    if search_cover(edit site, edit leads) is some(spot) {
      _ = site.act(:dig(spot))
      return
    }
  }
}

fn search_cover(edit site: Site, edit leads: Leads) -> Spot? {
  var tried = Set<Direction>()
  while site.heading() is some(heading) and not tried.has(heading) {
    tried.add(heading)
    start = Position { spot: site.cover(), heading }
    sketch(site, start, edit leads)
    if search(edit site, start, :ahead, edit leads) is some(spot) { return spot }
    _ = site.act(:steer(:right))
  }

  none
}

// Leaves the camera where it was, unless it finds the fault.
fn search(edit site: Site, from: Position, turn: Turn, edit leads: Leads) -> Spot? {
  if not is_worth_trying(from, turn, leads) or site.act(:steer(turn)) is not :pushed(_) {
    return none
  }

  while site.act(:twist) is :twisted {}
  here = from.after(turn)
  seen = site.look()
  if seen.squares[0].landmark is :blockage and seen.flow is not :dry { return here.spot }
  sketch(site, here, edit leads)
  for way in seen.squares[0].ways {
    if search(edit site, here, way, edit leads) is some(spot) { return spot }
  }

  _ = site.act(:pull)
  none
}

fn is_worth_trying(from: Position, turn: Turn, leads: Leads) -> Bool {
  ways = leads.get(from.spot) else return true
  if not ways.has(from.heading.turned(turn)) { return false }
  next = from.after(turn)
  next.metres <= 18
    and next.drag <= 22
    and (not leads.has(next.spot) or Turn.all.any(way => is_worth_trying(next, way, leads)))
}

fn sketch(site: Site, here: Position, edit leads: Leads) {
  seen = site.look()
  var spot = here.spot
  for metres, square in seen.squares {
    if metres > 0 {
      spot = spot.step(here.heading) else panic("a pipe leaves the yard")
    }

    // She has to get right up to a blockage to tell if there's water behind it.
    if metres > 0 and square.landmark is :blockage { return }
    var ways = square.ways.map(turn => here.heading.turned(turn))
    if square.landmark is not :blockage { ways.push(here.heading.opposite()) }
    if not leads.has(spot) { leads[spot] = ways }
  }

  // The fault is downstream of any running dye.
  if seen.flow is :running(_, outlet) {
    leads[here.spot] = [
      if outlet is :way(turn) { here.heading.turned(turn) } else { here.heading.opposite() },
    ]
  }
}
