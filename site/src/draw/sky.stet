// Draws all that's behind the ground: the sky, the planet below and the volcano's far flanks. The
// pen is in pixels.
import browser
import ./land { rock_color }
import ./lens { Lens }
import ./paint {
  Color, Pen, disc, fraction, glow, hex, line, mix, oval, polygon, ramp, scatter, wander,
}

// The dusty air is butterscotch, and the sky turns black as the craft climbs out of it.
const zenith_colors = [0xb97d58, 0xa06a58, 0x69475a, 0x30274a, 0x121230, 0x05060f]
const haze_colors = [0xf8dcae, 0xf5c99b, 0xe8ab85, 0xbf7c72, 0x664668, 0x1d1c3c]

pub fn draw(pen: Pen, lens: Lens, seconds: F64) {
  altitude = lens.altitude()
  horizon = lens.height * mix(0.56, 0.49, altitude)
  air = pen.create_linear_gradient(0, 0, 0, horizon)
  air.add_color_stop(0, ramp(zenith_colors, altitude).css())
  air.add_color_stop(1, ramp(haze_colors, altitude).css())
  pen.fill_style = air
  pen.fill_rect(0, 0, lens.width, lens.height)

  stars(pen, lens.width, horizon + 80.0, fraction(altitude, 0.35, 0.9), seconds)

  // The sun is about in line with the shadows, so a cliff that shades the craft hides it.
  sun(pen, lens.width * 0.4 + lens.height * 0.5, lens.height * 0.12, altitude)
  phobos(pen, lens.width * (0.3 + 0.2 * altitude), lens.height * 0.27, altitude)
  planet(pen, lens, horizon)
  for layer in 0..3 {
    flank(pen, lens, layer)
    if layer < 2 { clouds(pen, lens, layer, seconds) }
  }
}

pub fn stars(pen: Pen, width: F64, height: F64, brightness: F64, seconds: F64) {
  if brightness == 0.0 { return }
  pen.fill_style = "#fff"
  for star in 0..170 {
    size = 0.9 + 1.5 * scatter(star, 3).powi(4)
    pen.global_alpha = brightness * (0.3 + 0.7 * wander(seconds * 0.5 + F64(star) * 0.37, star))
    pen.fill_rect(scatter(star, 1) * width, scatter(star, 2) * height, size, size)
  }

  pen.global_alpha = 1.0
}

// Mars's dust scatters blue light forward, so the sun has a cool halo.
fn sun(pen: Pen, x: F64, y: F64, altitude: F64) {
  glow(pen, hex(0xdcecff), mix(0.7, 0.3, altitude), x, y, mix(300.0, 130.0, altitude))
  glow(pen, hex(0xffffff), 0.9, x, y, 48.0)
  disc(pen, "#fffdf5", x, y, 13.0)
}

fn phobos(pen: Pen, x: F64, y: F64, altitude: F64) {
  pen.global_alpha = mix(0.14, 1.0, altitude * altitude)
  oval(pen, "#cdbdb4", x, y, 11.0, 8.5)
  oval(pen, "#8d7d7e", x - 4.0, y + 1.5, 4.5, 4.0)
  disc(pen, "#a39391", x + 4.0, y - 3.0, 1.6)
  pen.global_alpha = 1.0
}

// The plains sink away, and their horizon bends, until the air is only a bright line along it.
fn planet(pen: Pen, lens: Lens, horizon: F64) {
  altitude = lens.altitude()
  span = max(lens.width, 700.0)
  edge = List.filled_by(33, i => {
    x = lens.width * F64(i) / 32.0
    (x, horizon + span * 0.26 * altitude * ((x - lens.width * 0.45) / span).powi(2))
  })

  for (width, opacity) in [(70.0, 0.05), (44.0, 0.07), (24.0, 0.12), (12.0, 0.25), (5.0, 0.5)] {
    line(pen, hex(0xffc9a0).css(opacity * fraction(altitude, 0.25, 0.9)), width, edge)
  }

  haze = ramp([0xe9b98b, 0xe0a47c, 0xdb9672], altitude)
  plain = pen.create_linear_gradient(0, horizon, 0, lens.height)
  plain.add_color_stop(0, haze.css())
  plain.add_color_stop(1, ramp([0xc87a4c, 0xb9694a, 0x8f4838], altitude).css())
  pen.fill_style = plain
  paint.trace_path(pen, edge + [(lens.width, lens.height), (0.0, lens.height)])
  pen.fill()

  pen.save()
  pen.clip()
  craters(pen, lens, horizon)
  pen.restore()
}

fn craters(pen: Pen, lens: Lens, horizon: F64) {
  for crater in 0..30 {
    nearness = 0.04 + 0.96 * scatter(crater, 21).powi(2)
    x = (scatter(crater, 22) * 2400.0 - lens.focus.x * nearness * 0.7).floor_mod(2400.0) - 200.0
    y = horizon + 14.0 + nearness * (lens.height - horizon)
    size = (14.0 + 70.0 * scatter(crater, 23)) * (0.3 + nearness)
    squash = mix(0.06, 0.26, lens.altitude()) * (0.4 + nearness)
    oval(pen, "rgb(255 220 180 / 0.14)", x - 2.0, y + 1.5, size * 1.08, size * squash * 1.1)
    oval(pen, "rgb(110 45 35 / 0.2)", x, y, size, size * squash)
  }
}

// Three ridges slide by at different speeds. They tower over base camp, and are gone by the summit.
fn flank(pen: Pen, lens: Lens, layer: Int) {
  altitude = lens.altitude()
  nearness = F64(layer + 1) / 4.0
  unit = lens.height / 38.0
  slope = mix(0.42 - 0.3 * nearness, 0.1, altitude * altitude)
  middle = lens.height * (0.36 + 0.26 * nearness + 0.36 * altitude.powi(4) + 0.04 * altitude)
  shift = lens.focus.x * nearness * 0.55 * unit
  var ridge = List<(F64, F64)>()
  for column in 0..=(lens.width / 16.0).to_int_clamped(0, 999) + 1 {
    x = F64(column) * 16.0 - shift.floor_mod(16.0)
    along = (x + shift) / unit
    relief = 3.4 * wander(along / 11.0, layer)
      + 1.1 * wander(along / 3.1, layer + 5)
      + 0.35 * wander(along, 9)
    ridge.push(
      (x, middle - slope * (x - lens.width / 2.0) - relief * unit * (0.5 + nearness) + 2.0 * unit)
    )
  }

  haze = ramp([0xf0c596, 0xe8b08a, 0xd39478, 0xa06a68, 0x66445c, 0x42304c], altitude)
  color = haze.toward(rock_color(altitude), 0.1 + 0.55 * nearness)
  polygon(pen, color.css(), ridge + [(lens.width + 32.0, lens.height), (-16.0, lens.height)])
}

// Clouds of ice gather round the mountain about seven miles up.
fn clouds(pen: Pen, lens: Lens, layer: Int, seconds: F64) {
  unit = lens.height / 38.0 * (0.16 + 0.14 * F64(layer))
  for cloud in 0..14 {
    salt = 30 + 4 * layer
    y = lens.height / 2.0 + (lens.focus.y - 180.0 - 70.0 * scatter(cloud, salt)) * unit
    if y < -60.0 or y > lens.height + 60.0 { continue }
    drift = scatter(cloud, salt + 1) * 2600.0 - lens.focus.x * unit + seconds * 5.0
    pen.save()
    pen.translate(drift.floor_mod(2600.0) - 350.0, y)
    pen.scale(1.0, 0.12)
    glow(pen, hex(0xfff0f0), 0.55, 0.0, 0.0, 170.0 + 170.0 * scatter(cloud, salt + 2))
    pen.restore()
  }
}
