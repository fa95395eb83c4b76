import ./helpers { at, draw_network, sample_yard }
import ./layout

test "a fair yard is a job, and only the blocked room floods it" {
  yard = sample_yard()
  expect Job.of(yard) is not none
  expect Room.all.map(room => yard.floods(room)) == [true, false, false]
}

test "the planned route has to lead from a cover to the fault" {
  planned_route =
    each<List<Spot>>([], [at(4, 6), at(4, 5)], [at(4, 4), at(3, 4), at(2, 4)], [at(4, 6), at(2, 4)])
  expect Job.of(Yard { ..sample_yard(), planned_route }) is none
}

test "a second blockage in a drain that's in use is unfair" {
  var yard = sample_yard()
  yard.pipes.obstruct(at(8, 3), :blockage)
  expect Job.of(yard) is none
}

test "a blockage that no water reaches isn't a fault" {
  var yard = sample_yard()
  yard.pipes.obstruct(yard.fault, :clear)
  yard.fault = at(7, 8)
  yard.planned_route = [at(4, 6), at(5, 6), at(6, 6), at(7, 6), at(7, 7), at(7, 8)]
  expect Job.of(yard) is none
}

test "a fault may be at the very end of the cable, but no further, and not under the house" {
  metres = each(18, 19)
  y = each(1, 2)
  var pipes = draw_network("\n".repeat(y) + "S" + "<".repeat(23))
  pipes.obstruct(at(metres, y), :blockage)
  yard = Yard {
    pipes,
    inlets: [at(23, y); 3],
    covers: [at(0, y); 3],
    fault: at(metres, y),
    planned_route: List.filled_by(metres + 1, x => at(x, y)),
    puddle: at(15, 10),
  }

  expect (Job.of(yard) is not none) == (metres == 18 and y == 2)
}

// Returns the cover that the way in starts from, as the screen numbers it, and its length.
fn cover_and_metres(number: u32, kit: Kit, reel: Reel) -> (Int, Int)? {
  chosen = layout.job_for(number)
  way = try chosen.find_way_in(kit, reel)
  expect way.last() == chosen.yard.fault
  ((try chosen.yard.covers.find(way[0])) + 1, way.size - 1)
}

test "a reel that's too short for the planned route may reach from another cover, or from none" {
  // Job 5's fault is 14 m from cover 2, and 13 m from cover 3.
  expect cover_and_metres(5, [], each(14, 18)) == (2, 14)
  expect cover_and_metres(5, [], 13) == (3, 13)
  expect cover_and_metres(5, [], each(8, 12)) is none
}

test "a way in that's short enough can still have too much drag, without the slick cable" {
  // Job 716's fault is 15 m from cover 2, and 13 m but five bends from cover 3.
  expect cover_and_metres(716, [], 14) is none
  expect cover_and_metres(716, [:slick_cable], 14) == (3, 13)
}
