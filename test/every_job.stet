// Takes every job that the game can pick at random, and a few others. Each has to keep the rules in
// README.md and NOTES.md, and be fixed by a player who starts out knowing nothing.
import cores
import /src/afternoon { Afternoon }
import /src/gear { Kit }
import /src/grid { Spot }
import /src/job { Job, Room, Yard }
import /src/layout
import /src/network { Network }
import ./plumber
import ./site { Site }

data Outcome { problems: List<Text>, is_late: Bool }

fn main() -> u8 {
  numbers = List.filled_by(10_000, i => u32(i)) + [65_536, 2_147_483_648, 4_294_967_295]
  outcomes = cores.map(numbers, number => try_job(number))
  var problems = outcomes.flat_map(outcome => outcome.problems)

  // A fix after 5:00 still wins, but it costs a star, so it should be rare.
  late_count = outcomes.count(outcome => outcome.is_late)
  if late_count * 500 > numbers.size { problems.push("{late_count} jobs end after 5:00") }
  for problem in problems.first_items(20) { Console.print(problem) }
  if problems.is_empty() { 0 } else { 1 }
}

fn try_job(number: u32) -> Outcome {
  chosen = layout.job_for(number)
  var problems = broken_rules(chosen.yard).map(rule => "job {number} breaks the rule that {rule}")
  problems += wrong_reels(chosen).map(problem => "job {number} {problem}")
  var played = Site.new(chosen)
  plumber.work(edit played)
  if not played.is_fixed() { problems.push("the plumber didn't fix job {number}") }
  Outcome { problems, is_late: played.elapsed() >= 4h }
}

fn broken_rules(yard: Yard) -> List<Text> {
  ways = yard.covers.map(cover => route_between(yard.pipes, cover, yard.fault))
  roots = yard.pipes.by_spot.keys().filter(spot => yard.pipes.by_spot[spot].obstacle is :roots(_))
  old_blockages =
    yard.pipes.by_spot.keys().filter(spot => yard.pipes.is_blocked(spot) and spot != yard.fault)
  drains = yard.inlets.flat_map(inlet => way_down(yard.pipes, inlet))
  rules: List<(Bool, Text)> = [
    (ways.all(way => way.size - 1 >= 7), "the fault is 7 m or more from any cover"),
    (ways.all(way => bends(way) >= 2), "the fault is two bends or more from any cover"),
    (
      ways.any(way => way.size - 1 <= 18 and way.size - 1 + 2 * bends(way) <= 22),
      "the fault is within reach",
    ),
    (Room.all.count(room => yard.floods(room)) is 1 | 2, "one or two taps flood"),
    (old_blockages.all(spot => not drains.has(spot)), "other blockages are in disused pipes"),
    (yard.puddle.distance(yard.fault) >= 4, "the puddle is 4 m or more from the fault"),
    (roots.all(spot => yard.shrubs.any(shrub => shrub.distance(spot) == 1)), "roots have a shrub"),
    (yard.inlets.all(inlet => inlet.y == 1), "the taps are in the house"),
    (
      yard.covers.all(cover => cover.is_lawn() and yard.pipes.by_spot.has(cover)),
      "covers are on pipes in the lawn",
    ),
  ]

  rules.filter_map(((holds, rule)) => if holds { none } else { rule })
}

// A job has the reel that was asked for just if that can reach the fault, and otherwise 18 m.
fn wrong_reels(chosen: Job) -> List<Text> {
  ways = chosen.yard.covers.map(cover => route_between(chosen.yard.pipes, cover, chosen.yard.fault))
  cables: List<(Kit, Int)> = [([], 2), ([:slick_cable], 1)]
  var problems = List<Text>()
  for (kit, drag_per_bend) in cables {
    slack_ways = ways.filter(way => way.size - 1 + drag_per_bend * bends(way) <= 22)
    for asked in 8..=18 {
      day = Afternoon.new(copy chosen, kit, reel: asked)
      reel = if slack_ways.any(way => way.size - 1 <= asked) { asked } else { 18 }
      if day.probe.reel != reel
          or not slack_ways.has(day.debrief_route)
          or day.debrief_route.size - 1 > reel {
        problems.push("has the wrong reel or route for {asked} m, with the kit {kit}")
      }
    }
  }

  problems
}

// The one way through the pipes, however long. This doesn't use the camera, as the generator does,
// so it also measures from a cover that's out of the cable's reach.
fn route_between(pipes: Network, from: Spot, to: Spot) -> List<Spot> {
  (down, up) = (way_down(pipes, from), way_down(pipes, to).reversed())
  meeting = down.find_where(spot => up.has(spot)) else panic("there's only one sewer")
  down[..=meeting] + up.filter(spot => not down.has(spot))
}

fn way_down(pipes: Network, from: Spot) -> List<Spot> {
  var way: List<Spot> = [from]
  while pipes.below(way[way.size - 1]) is some(next) { way.push(next) }
  way
}

fn bends(route: [Spot]) -> Int {
  steps = List.filled_by(route.size - 1, i => route[i].direction_to(route[i + 1]))
  List.filled_by(max(steps.size - 1, 0), i => steps[i] != steps[i + 1]).count(turns => turns)
}
