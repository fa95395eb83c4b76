// The picture from inside the pipe, traced a ray for each pixel. Lengths are in metres: x is to the
// right, y is down, and z is along the pipe from the middle of the camera's square.
import colors { ColorSupport }
import extra/tui { Color, Frame, Style }
import ./paint
import ./sight { Sight, Square }

pub const width = 30
pub const rows = 12

const radius = 0.4
const cutter_radius = 0.28

// The lens sits back from the middle of its square, so that the openings there are in view.
const lens_setback = 0.85
const pixels_per_unit = 15.0
const water_level = 0.27

data Light { red: F64, green: F64, blue: F64 }

// It starts on the axis. dx and dy are per metre of z.
data Ray { origin: F64, dx: F64, dy: F64 }

const clay = Light { red: 225.0, green: 185.0, blue: 150.0 }
const darkness = Light { red: 0.0, green: 0.0, blue: 0.0 }
const sky = Light { red: 215.0, green: 240.0, blue: 255.0 }
const sludge = Light { red: 165.0, green: 115.0, blue: 55.0 }
const root = Light { red: 215.0, green: 190.0, blue: 95.0 }
const sewage = Light { red: 60.0, green: 90.0, blue: 50.0 }

pub data Motion {
  lag: F64 = 0.0,      // how far the lens still has to glide forward
  seconds: F64 = 0.0,  // for the ripples
}

// With colour, each cell holds two pixels. Without it, a character stands for the brightness.
pub fn draw(seen: Sight, motion: Motion, palette: ColorSupport) -> Frame {
  var frame = Frame.new((width, rows))
  for row in 0..rows {
    for column in 0..width {
      top = pixel(seen, motion, column, row * 2)
      bottom = pixel(seen, motion, column, row * 2 + 1)
      (glyph, style) = match palette {
        :true_color => half_blocks(top, bottom)
        :ansi256 => half_blocks(top.without_clay_tint(), bottom.without_clay_tint())
        else => (top.mixed(bottom, 0.5).shade(), Style {})
      }

      frame.put(column, row, glyph, style)
    }
  }

  frame
}

// Whether the picture changes with time, even while the camera is still.
pub fn is_moving(seen: Sight) -> Bool {
  seen.flow is not :dry
    or seen.squares.any(square => square.water is not :dry or square.landmark is :sewer)
}

fn half_blocks(top: Light, bottom: Light) -> (Str, Style) {
  ("▀", Style { color: top.color(), background: bottom.color() })
}

// Averages four rays, to soften the edges.
fn pixel(seen: Sight, motion: Motion, column: Int, row: Int) -> Light {
  var light = darkness
  for i in 0..4 {
    ray = Ray {
      origin: -lens_setback - motion.lag,
      dx: (F64(column - width / 2) + 0.25 + 0.5 * F64(i % 2)) / pixels_per_unit,
      dy: (F64(row - rows) + 0.25 + 0.5 * F64(i / 2)) / pixels_per_unit,
    }

    // The lamp's beam is narrower than the lens's view.
    beam = 1.0 / (1.0 + 1.6 * (ray.dx * ray.dx + ray.dy * ray.dy).powi(2))
    light = light.mixed(trace_ray(seen, ray, motion.seconds).scaled(beam), 1.0 / F64(i + 1))
  }

  if seen.flow is not :submerged { return light }
  swirl = (F64(column) * 0.3 + motion.seconds).sin() * (F64(row) * 0.4 + motion.seconds * 1.7).sin()
  light.mixed(dye(seen).scaled(0.55), 0.5 + 0.12 * swirl)
}

fn trace_ray(seen: Sight, ray: Ray, seconds: F64) -> Light {
  far = F64(seen.squares.size - 1)
  end = seen.squares[seen.squares.size - 1]
  to_wall = radius / (ray.dx * ray.dx + ray.dy * ray.dy).sqrt()
  to_end = far - ray.origin + if end.landmark is :blockage { 0.0 } else { radius }
  depth = min(to_wall, to_end)

  if root_depth(seen, ray, depth) is some(near) { return lit(root, near) }
  if ray.dy * depth > water_level {
    near = water_level / ray.dy
    z = ray.origin + near
    if nearest_square(seen, z).water is not :dry {
      return lit(ripple(seen, ray.dx * near, z, seconds), near * 0.6)
    }
  }

  (x, y, z) = (ray.dx * depth, ray.dy * depth, ray.origin + depth)
  if to_wall >= to_end { return lit(end_face(seen, end, x, y, seconds), depth) }

  // Past the last square, an open pipe fades out.
  fade = if end.ways.has(:ahead) { (1.0 - (z - far) / radius).clamp(0.0, 1.0) } else { 1.0 }
  wall(seen, x, y, z, depth).scaled(fade.sqrt())
}

fn nearest_square(seen: Sight, z: F64) -> read Square {
  seen.squares[z.round().to_int_clamped(0, seen.squares.size - 1)]
}

fn wall(seen: Sight, x: F64, y: F64, z: F64, depth: F64) -> Light {
  square = nearest_square(seen, z)
  along = z - z.round()
  if z > -0.5 {
    if square.ways.has(if x < 0.0 { :left } else { :right }) {
      from_middle = (along * along + y * y).sqrt()
      if from_middle < 0.33 { return lit(clay, depth).scaled(0.1) }
      if from_middle < 0.38 { return lit(clay, depth * 0.4) }
    }

    if y < 0.0 and square.landmark is :cover(_) | :downpipe and along * along + x * x < 0.08 {
      return if square.landmark is :downpipe { darkness } else { sky }
    }
  }

  // There's a seam every half metre, and a stain along the bottom.
  seam = if (along.abs() - 0.25).abs() < 0.035 { 0.62 } else { 1.0 }
  grain = 0.93 + 0.07 * (x * 19.0 + (z * 9.0).sin() * 2.0).sin() * (y * 23.0).sin()
  lit(clay.mixed(sludge, (y / radius - 0.5).clamp(0.0, 0.5)), depth).scaled(seam * grain)
}

fn end_face(seen: Sight, end: Square, x: F64, y: F64, seconds: F64) -> Light {
  if end.landmark is :sewer {
    return sewage.scaled(0.8 + 0.4 * (x * 14.0 + seconds * 5.0).sin())
  }

  if end.landmark is :blockage {
    if seen.flow is :held_back
        and (x * 31.0).sin() > 0.7
        and (y * 9.0 - seconds * 4.0 + x * 40.0).sin() > 0.0 {
      return dye(seen)
    }

    lumps = (x * 21.0 + (y * 13.0).sin() * 2.0).sin() * (y * 19.0 + (x * 11.0).cos() * 2.0).sin()
    return sludge.scaled(0.8 + 0.35 * lumps)
  }

  if end.ways.has(:ahead) { return darkness }

  // The far wall curves away into each opening.
  is_open = end.ways.has(if x < 0.0 { :left } else { :right })
  clay.scaled(if is_open { 1.1 - 2.4 * x.abs() } else { 1.1 })
}

// Returns the distance to the nearest root that the ray hits before `depth`.
fn root_depth(seen: Sight, ray: Ray, depth: F64) -> F64? {
  for metres, square in seen.squares {
    if square.landmark is not :roots | :cut_roots { continue }
    for curtain in [-0.3, 0.0] {
      near = F64(metres) + curtain - ray.origin
      (x, y) = (ray.dx * near, ray.dy * near)

      // The cutter leaves stumps around the wall.
      if square.landmark is :cut_roots and (x * x + y * y).sqrt() < cutter_radius { continue }
      strand = (x * 34.0 + (y * 11.0 + x * 7.0).sin() * 1.8 + curtain * 9.0).sin()
      if 0.0 < near < depth and strand > 0.62 + y * 1.1 { return near }
    }
  }

  none
}

fn ripple(seen: Sight, x: F64, z: F64, seconds: F64) -> Light {
  speed = match seen.flow {
    :running(_, :behind) => 9.0
    :running(_, _) => -9.0
    else => 2.0
  }

  dye(seen).scaled(0.8 + 0.25 * (z * 14.0 + (x * 16.0).cos() + seconds * speed).sin())
}

fn dye(seen: Sight) -> Light {
  (red, green, blue) = paint.dye(seen.tap else panic("there's only water while a tap runs"))
  Light { red: F64(red), green: F64(green), blue: F64(blue) }
}

fn lit(surface: Light, depth: F64) -> Light { surface.scaled(1.0 / (1.0 + 0.26 * depth * depth)) }

fn Light.scaled(self, factor: F64) -> Light {
  Light { red: @red * factor, green: @green * factor, blue: @blue * factor }
}

fn Light.mixed(self, other: Light, share: F64) -> Light {
  Light {
    red: @red + (other.red - @red) * share,
    green: @green + (other.green - @green) * share,
    blue: @blue + (other.blue - @blue) * share,
  }
}

// The 256 colours have plenty of greys, but their browns come out as blotches.
fn Light.without_clay_tint(self) -> Light {
  is_clay = @red >= @green >= @blue >= @red * 0.5
  if is_clay { Light { red: @green, green: @green, blue: @green } } else { self }
}

fn channel(level: F64) -> u8 { u8(level.to_int_clamped(0, 255)) }

fn Light.color(self) -> Color { :rgb(channel(@red), channel(@green), channel(@blue)) }

fn Light.shade(self) -> Str {
  shades = " .:-=+*#%@"
  at = ((@red + @green + @blue) / 765.0 * F64(shades.size)).to_int_clamped(0, shades.size - 1)
  shades[at..at + 1]
}
