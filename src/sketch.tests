import ./helpers { at }

test "the pencil leaves a line only when it draws, and stays in the yard" {
  var page = Sketch.new(at(0, 0))
  page.draw(:west)
  page.move(:north)
  page.move(:east)
  page.draw(:south)
  page.draw(:west)
  page.draw(:east)
  expect page.pencil == at(1, 1) and page.lines_from(at(1, 1)) == [:north, :west]
  expect page.lines() == [(at(1, 0), at(1, 1)), (at(0, 1), at(1, 1))]
}

test "erasing clears one square, and leaves no loose ends pointing at it" {
  var page = Sketch.new(at(0, 0))
  for _ in 0..3 { page.draw(:east) }
  page.move(:west)
  page.next_flag()
  page.toggle_mark()
  page.erase()
  expect page.lines() == [(at(0, 0), at(1, 0))] and page.lines_from(at(3, 0)).is_empty()
  expect page.flags.is_empty() and page.mark is none
}

test "flags come round in turn" {
  var page = Sketch.new(at(0, 0))
  for flag in [Flag.room(:kitchen), :room(:bathroom), :room(:laundry), :roots, :blockage] {
    page.next_flag()
    expect page.flags.get(at(0, 0)) == flag
  }

  page.next_flag()
  expect page.flags.is_empty()
}

test "there's one digging mark" {
  var page = Sketch.new(at(0, 0))
  page.toggle_mark()
  page.move(:east)
  page.toggle_mark()
  expect page.mark == at(1, 0)
  page.toggle_mark()
  expect page.mark is none
}
