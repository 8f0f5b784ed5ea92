// The stall's woodwork, its awning and its lanterns.
import shading {
  Rgba, Vec2, clamp, exp, floor, fract, noise, rgb, round, sin, smoothstep, srgb, vec2,
}
import ./camera { display_center }
import ./paint { Paint }
import ./setting { Setting, lamplight }
import ./shapes { box, circle, mirrored, oval, stroke, turned }

pub const pine = srgb(0xb98250)
const awning_red = srgb(0xd9483b)
const cream = srgb(0xfff1d6)
const teal = srgb(0x1f7a78)
const lantern_paper = srgb(0xf59a3c)

pub fn color_at(at: Vec2, setting: Setting) -> Rgba {
  // The booth is symmetrical, so x is measured from its middle.
  local = vec2(at.x - display_center.x, at.y)
  var paint = setting.paint()
  if at.y > 6 { paint_skirt(edit paint, local, setting) }
  paint_frame(edit paint, local)
  if at.y < -1 { paint_awning(edit paint, local, setting) }
  paint.color = setting.lit(paint, at)
  if at.y < 1.5 { paint_lantern(edit paint, local, setting) }
  paint.color
}

fn paint_skirt(edit paint: Paint, at: Vec2, setting: Setting) {
  x = at.x
    - sin(at.x * 1.3 - setting.seconds * 1.5) * (at.y - 6) * (0.01 + 0.012 * setting.breeze.abs())
  fold = sin(x * 5 + sin(x * 2.3))
  shape = box(vec2(x, at.y + fold * 0.025), vec2(0, 6.9), vec2(6.38, 0.78), 0.04)
  diamonds = (fract(x * 2) - 0.5).abs() / 2 + (at.y - 7.32).abs() - 0.12
  bands = ((at.y - 7.32).abs() - 0.2).abs() - 0.018
  dye = teal.mix(cream * 0.8, paint.coverage(min(diamonds, bands)))
  paint.outline(shape, dye * ((0.85 + fold * 0.15) * (0.4 + 0.6 * smoothstep(6.2, 6.8, at.y))))
}

fn paint_frame(edit paint: Paint, at: Vec2) {
  upright = pine * (0.72 + 0.3 * noise(at * vec2(26, 1.2)))
  level = pine * (0.8 + 0.3 * noise(at * vec2(1.2, 26)))
  paint.outline(box(at, vec2(0, 3), vec2(6.4, 3.1), 0), upright * 0.42)
  paint.outline(box(mirrored(at), vec2(6.5, 2.9), vec2(0.15, 4.95), 0.05), upright)
  paint.outline(box(at, vec2(0, -0.16), vec2(6.85, 0.12), 0.05), level)
  paint.outline(box(at, vec2(0, 6.17), vec2(6.85, 0.13), 0.05), level)
  paint.fill(circle((at - vec2(0, 3.005)).abs(), 6.5, 3.165, 0.045), pine * 0.2)
}

fn paint_awning(edit paint: Paint, at: Vec2, setting: Setting) {
  (ridge, fold) = (F32(-2.7), F32(-1.95))
  flutter =
    sin(at.x * 1.7 - setting.blown * 2 - setting.seconds) * (0.03 + 0.04 * setting.breeze.abs())
  hanging = max(at.y - fold, 0)

  // The roof slopes away from the viewer, so its stripes draw together toward the ridge.
  x = at.x * (1 + max(fold - at.y, 0) * 0.11) - hanging * (flutter + setting.breeze * 0.05)
  stripe = x / 0.74 + 0.5
  across = (fract(stripe) - 0.5) * 0.74
  scallop = circle(vec2(across, hanging * (1 + flutter)), 0, 0.1, 0.37)
  shape = max(max(x.abs() - 7, ridge - at.y), min(at.y - fold - 0.1, scallop))
  dye = cream.mix(
    awning_red,
    paint.coverage(((fract(stripe / 2 + 0.25) - 0.5).abs() - 0.25) * 1.48),
  )
  shade = if at.y < fold {
    0.8 + 0.25 * smoothstep(ridge, fold, at.y)
  } else {
    0.66 + hanging * 0.4 + flutter * 0.5
  }

  paint.outline(shape, dye * shade)
}

// The lanterns lean with the breeze, and so show which way it's blowing.
fn paint_lantern(edit paint: Paint, at: Vec2, setting: Setting) {
  number = clamp(round(at.x / 2.9), -2, 2)
  swing = sin(setting.seconds * 1.9 + number * 2) * (0.04 + 0.025 * setting.breeze.abs())
  local = turned(at - vec2(number * 2.9, -1.52), swing - setting.breeze * 0.12)
  globe = oval(local, vec2(0, 0.46), vec2(0.27, 0.23))
  ribs = 0.9 + 0.1 * sin(local.y * 75)
  flame = setting.night * (0.95 + 0.05 * sin(setting.seconds * 9 + number))
  glow = rgb(1.3, 1.5, 2) * (flame * (0.5 + 1.6 * smoothstep(0, -0.2, globe)))
  daylight = setting.sky.light * (0.75 + 0.3 * smoothstep(0, -0.15, globe))
  paint.fill(stroke(local, Vec2.zero(), vec2(0, 0.8), 0.012), pine * 0.15)
  paint.fill(stroke(local, vec2(0, 0.8), vec2(0, 0.92), 0.03), awning_red * (daylight + glow * 0.3))
  paint.fill(box(local, vec2(0, 0.46), vec2(0.11, 0.27), 0.02), pine * 0.15)
  paint.outline(globe, lantern_paper * (daylight + glow) * ribs)
  paint.color += (lamplight * (flame * 0.4 * exp(-max(globe, 0) * 3.2))).with_alpha(0)
}
