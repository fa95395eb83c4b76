import ./grid { Turn }
import ./sight { Landmark }

fn view_of(ways: [Turn], landmark: Landmark? = none) -> Sight {
  Sight { squares: [Square { ways, landmark, water: :dry }], flow: :dry, tap: none }
}

fn is_dark_at(seen: Sight, column: Int) -> Bool { pixel(seen, Motion {}, column, rows).red < 40.0 }

test "an opening is a dark hole, on the side that it's on" {
  ways = each<List<Turn>>([], [:left], [:right], [:ahead], [:left, :right], [:ahead, :right])
  seen = view_of(ways)
  expect is_dark_at(seen, 7) == ways.has(:left)
  expect is_dark_at(seen, 15) == ways.has(:ahead)
  expect is_dark_at(seen, 22) == ways.has(:right)
}

test "every landmark can be told from a bare pipe, even without colour" {
  landmark = each<Landmark>(:cover(0), :roots, :cut_roots, :blockage, :sewer, :downpipe)
  expect draw(view_of([], landmark), Motion {}, :no_color).text()
    != draw(view_of([]), Motion {}, :no_color).text()
}

test "cut roots look different from whole ones, even without colour" {
  expect draw(view_of([:ahead], :cut_roots), Motion {}, :no_color).text()
    != draw(view_of([:ahead], :roots), Motion {}, :no_color).text()
}

test "water has its tap's dye" {
  seen = Sight {
    squares: [Square { ways: [:ahead], landmark: none, water: :running }],
    flow: :running(:way(:ahead), :behind),
    tap: :bathroom,
  }

  floor = pixel(seen, Motion {}, 15, 22)
  expect floor.blue > floor.green > floor.red
}

test "the ripples travel the way that the water runs" {
  is_oncoming = each(true, false)
  flow: sight.Flow = if is_oncoming {
    :running(:way(:ahead), :behind)
  } else {
    :running(:behind, :way(:ahead))
  }

  seen = Sight { ..view_of([:ahead]), flow, tap: :bathroom }

  // A point brightens just if the water that's about to reach it is brighter.
  z = each(0.0, 0.2, 1.0)
  here = ripple(seen, 0.0, z, 0.0).blue
  upstream = ripple(seen, 0.0, if is_oncoming { z + 0.001 } else { z - 0.001 }, 0.0).blue
  expect (ripple(seen, 0.0, z, 0.001).blue > here) == (upstream > here)
}

test "in colour, a cell's upper half is the higher pixel" {
  seen = view_of([:ahead])
  top = draw(seen, Motion {}, :true_color).runs()[0]
  expect top.any(run => run.text.contains("▀"))
  expect top[0].style.color == pixel(seen, Motion {}, 0, 0).color()
  expect top[0].style.background == pixel(seen, Motion {}, 0, 1).color()
}
