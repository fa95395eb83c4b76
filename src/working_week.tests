import ./helpers { at, sample_job }

// A job that's fixed, or else lost, by digging from `start` on.
fn finished(start: Duration, misses: Int) -> Afternoon {
  var day = Afternoon.new(sample_job(), start: start)
  for x in 0..misses { _ = day.act(:dig(at(x, 12))) }
  _ = day.act(:dig(at(2, 4)))
  day
}

// Monday has paid £315.
fn good_start() -> Week {
  var week = Week.new()
  week.settle(1, finished(0s, 0))
  week
}

test "a job pays for its stars and the minutes on the clock, less its misses" {
  (start, misses, pay) = each(
    (0s, 0, 120 + 195),
    (59s, 0, 120 + 195),
    (1m, 0, 120 + 194),
    (195m - 15s, 0, 120 + 1),
    (195m, 0, 80),
    (239m, 0, 80),
    (0s, 1, 80 + 150 - 25),
    (0s, 5, 40 - 125),
    (0s, 6, -150),
  )
  var week = good_start()
  week.start_next_day()
  week.settle(2, finished(start, misses))
  expect week.payslips.map(slip => slip.pay) == [315, pay] and week.purse == 315 + pay
}

test "a bad day takes no more than the purse holds" {
  var week = good_start()
  _ = week.buy(:digger)
  week.start_next_day()
  week.settle(2, finished(0s, 6))
  expect week.payslips[1].pay == -15 and week.purse == 0 and week.kit == [:digger]
}

test "an item is sold once, and only if the purse can pay" {
  var week = good_start()
  expect [Item.slick_cable, :slick_cable, :recorder, :cutter].map(item => week.buy(item))
    == [:bought, :already_owned, :too_dear, :bought]
  expect week.kit == [:slick_cable, :cutter] and week.purse == 5
}

test "the purse can be spent to the last pound" {
  (start, sale, purse) = each((15m, Sale.bought, 0), (16m, Sale.too_dear, 299))
  var week = Week.new()
  week.settle(1, finished(start, 0))
  expect week.buy(:digger) == sale and week.purse == purse
}

test rank {
  0  => "Apprentice"
  9  => "Apprentice"
  10 => "Journeyman"
  13 => "Journeyman"
  14 => "Master"
  15 => "Master"
}
