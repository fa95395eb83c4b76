import ./helpers { at, draw_network, sample_yard }

test "a fair yard is a job, and only the blocked room floods it" {
  yard = sample_yard()
  expect Job.of(yard) is not none
  expect Room.all.map(room => yard.floods(room)) == [true, false, false]
}

test "the way in has to lead from a cover to the fault" {
  way_in =
    each<List<Spot>>([], [at(4, 6), at(4, 5)], [at(4, 4), at(3, 4), at(2, 4)], [at(4, 6), at(2, 4)])
  expect Job.of(Yard { ..sample_yard(), way_in }) is none
}

test "a second blockage in a drain that's in use is unfair" {
  var yard = sample_yard()
  yard.pipes.obstruct(at(8, 3), :blockage)
  expect Job.of(yard) is none
}

test "a blockage that no water reaches isn't a fault" {
  var yard = sample_yard()
  yard.pipes.obstruct(yard.fault, :clear)
  yard.fault = at(7, 8)
  yard.way_in = [at(4, 6), at(5, 6), at(6, 6), at(7, 6), at(7, 7), at(7, 8)]
  expect Job.of(yard) is none
}

test "a fault may be at the very end of the cable, but no further, and not under the house" {
  metres = each(18, 19)
  y = each(1, 2)
  var pipes = draw_network("\n".repeat(y) + "S" + "<".repeat(23))
  pipes.obstruct(at(metres, y), :blockage)
  yard = Yard {
    pipes,
    inlets: [at(23, y); 3],
    covers: [at(0, y); 3],
    fault: at(metres, y),
    way_in: List.filled_by(metres + 1, x => at(x, y)),
    puddle: at(15, 10),
  }

  expect (Job.of(yard) is not none) == (metres == 18 and y == 2)
}
