// What's behind the stall: the sky, a row of houses, and the cobbles.
import shading { Rgb, Vec2, cos, exp, floor, fract, noise, rgb, sin, smoothstep, srgb, vec2, white }
import ./paint { Paint }
import ./setting { Setting, lamplight }
import ./shapes { box, cell_random, circle }

const curb: F32 = 5.4
const house_width: F32 = 2.3

const plasters: [Rgb; 4] = [srgb(0xf2c894), srgb(0xe9a48c), srgb(0xa9cfc4), srgb(0xf4e3c3)]
const roof_tile = srgb(0xbc6248)
const shutter = srgb(0x4f8a8b)
const glass = srgb(0x44506b)
const cobble = srgb(0xcdb08e)

pub fn color_at(at: Vec2, setting: Setting) -> Rgb {
  if at.y > curb { return cobbles(at, setting) * setting.light_at(at) }
  var paint = setting.paint()
  lit_window = paint_house(edit paint, at)
  sky(at, setting) * (1 - paint.color.a)
    + paint.color.rgb() * setting.sky.light * 0.8
    + setting.sky.low * (paint.color.a * 0.16)
    + lamplight * (lit_window * setting.night * 0.6)
}

fn sky(at: Vec2, setting: Setting) -> Rgb {
  var paint = setting.paint()
  paint.wash(setting.sky.high.mix(setting.sky.low, smoothstep(-5, 1, at.y)), 1)

  chance = cell_random(at * 3)
  star = circle(
    (at * 3).map(fract),
    0.2 + fract(chance * 37) * 0.6,
    0.2 + fract(chance * 91) * 0.6,
    chance * 0.22 - 0.16,
  )
  paint.wash(
    white,
    paint.coverage(star / 3) * setting.night
      * (0.7 + 0.3 * sin(setting.seconds * 2 + chance * 400)),
  )

  sun = (at - orbit(setting.hour - 12)).length()
  paint.wash(rgb(1, 0.85, 0.5), exp(-sun * 0.9) * (1 - setting.night))
  paint.fill(sun - 0.45, rgb(1, 0.97, 0.8))
  moon = at - orbit(fract(setting.hour / 24 + 0.5) * 24 - 12)
  paint.wash(
    rgb(0.9, 0.92, 1),
    paint.coverage(max(moon.length() - 0.34, -circle(moon, 0.16, -0.08, 0.3))) * setting.night,
  )

  drifted = (at - vec2(setting.blown * 0.12 + setting.seconds * 0.02, 0)) * vec2(0.3, 0.9)
  cloud = smoothstep(0.56, 0.7, noise(drifted) * 0.75 + noise(drifted * 3.1) * 0.25)
  paint.wash(setting.sky.light, cloud * (0.75 - 0.4 * setting.night))
  paint.color.rgb()
}

// The path is low, so that the sun and the moon pass through the opening under the awning.
fn orbit(hours_past_peak: F32) -> Vec2 {
  angle = hours_past_peak * 0.2
  vec2(
    6 + sin(angle) * 8.1,
    3 - cos(angle * angle * angle * 0.36) * 4.05 + max(hours_past_peak.abs() - 8, 0) * 9,
  )
}

// Returns how much of the pixel is a window that's lit at night.
fn paint_house(edit paint: Paint, at: Vec2) -> F32 {
  number = floor(at.x / house_width + 0.15)
  x = (fract(at.x / house_width + 0.15) - 0.5) * house_width
  eaves = cell_random(vec2(number, 3)) * 1.2 - 0.4
  plaster = plasters[(fract(number / 4) * 4 + 0.5).to_int_clamped(0, 3)]
  shade = 0.72 + 0.28 * smoothstep(0, 0.5, at.y - eaves) * smoothstep(-1.15, -1.05, x)
  paint.fill(eaves - at.y, plaster * (shade * (0.94 + noise(at * 2.5) * 0.1)))
  roof = max(
    box(vec2(x, at.y), vec2(0, eaves - 0.3), vec2(1.3, 0.3), 0),
    x.abs() - 1.2 + (eaves - at.y) * 0.6,
  )
  paint.fill(roof, roof_tile * (0.85 + 0.15 * sin(x * 30)))

  story = (at.y - eaves - 0.2) / 1.45
  if story < 0 or eaves + floor(story) * 1.45 > curb - 1.7 { return 0 }
  local = vec2(x, (fract(story) - 0.5) * 1.45)
  paint.fill(box(local, vec2(0, 0.47), vec2(0.42, 0.05), 0.02), plaster * 1.25)
  paint.fill(
    box(local, Vec2.zero(), vec2(0.54, 0.4), 0.03),
    shutter * (0.9 + 0.12 * sin(local.y * 55)),
  )
  paint.fill(box(local, Vec2.zero(), vec2(0.3, 0.42), 0.02), plaster * 1.25)
  panes = box(local.abs(), vec2(0.135, 0.195), vec2(0.115, 0.175), 0.01)
  paint.fill(panes, glass)
  if cell_random(vec2(number, story + 9)) > 0.35 { paint.coverage(panes) } else { 0 }
}

// The rows grow taller toward the viewer.
fn cobbles(at: Vec2, setting: Setting) -> Rgb {
  row = (at.y - curb + 0.3).sqrt() * 8
  stones = vec2((at.x - 6) * 26 / (floor(row) + 4) + floor(row) * 0.37, row)
  var paint = Paint { pixel: setting.pixel * 4 }
  paint.wash(cobble * 0.62, 1)
  paint.fill(
    box(stones.map(fract), vec2(0.5, 0.5), vec2(0.46, 0.43), 0.3),
    cobble * (0.8 + 0.22 * cell_random(stones)),
  )
  paint.shadow(box(at, vec2(6, 6.6), vec2(6.9, 1.4), 0.5), 0.3, 0.5)
  paint.shadow(at.y - curb, 0.25, 0.6)
  paint.color.rgb()
}
