import ./helpers { at, draw_network, sample_network }

test "pipes rise from the sewer" {
  sample = sample_network()
  expect sample.below(at(4, 9)) is none and sample.below(at(3, 4)) == at(4, 4)
  expect sample.by_spot[at(0, 1)].height == 12
}

test "junctions, bends and ends have their openings" {
  sample = sample_network()
  expect sample.openings(at(4, 4)) == [:north, :south, :west]
  expect sample.openings(at(0, 4)) == [:north, :east]
  expect sample.openings(at(7, 8)) == [:north]
  expect sample.openings(at(1, 1)).is_empty()
  expect sample.is_straight(at(2, 4)) and not sample.is_straight(at(0, 4))
}

test "pipes that lie side by side aren't joined" {
  pair = draw_network("vv\nS<")
  expect not pair.joins(at(0, 0), at(1, 0)) and pair.joins(at(0, 1), at(1, 1))
}
