// A person with a basket, drawn from the front. Their feet are at (0, 0).
import shading { Quad, Rgb, Rgba, Vec2, random, sin, smoothstep, srgb, vec2 }
import ./paint { Paint }
import ./setting { Figure, Setting }
import ./shapes { box, circle, melt, mirrored, oval, stroke, taper, turned }

const skins: [Rgb; 4] = [srgb(0xf7cfae), srgb(0xdfa377), srgb(0xb4774e), srgb(0x8a5838)]
const hairs: [Rgb; 4] = [srgb(0x2e2226), srgb(0x6b3d22), srgb(0xd8d4d0), srgb(0xb5562a)]

const dyes: [Rgb; 6] = [
  srgb(0xe2574c), srgb(0x5b7fdb), srgb(0xf2b53a), srgb(0xa468c9), srgb(0xf08fb0), srgb(0x8cc96a),
]

const wicker = srgb(0xe0b56c)
const linen = srgb(0xfff4e0)
const dark = srgb(0x35242c)
const rosy = srgb(0xf0605a)

pub type Headwear = nothing | bun | curls | straw_hat | beret | toque
pub data Outfit { skin: Rgb, hair: Rgb, coat: Rgb, trim: Rgb, headwear: Headwear }

pub const cooks_whites = Outfit {
  skin: skins[1],
  hair: hairs[0],
  coat: linen,
  trim: srgb(0xc95cf0),
  headwear: :toque,
}

// Numbers that are next to each other give different coats and hats, but never the cook's.
pub fn Outfit.new(number: Size) -> Outfit {
  Outfit {
    skin: skins[(random(number) * 4).to_int_clamped(0, 3)],
    hair: hairs[(random(number + 500) * 4).to_int_clamped(0, 3)],
    coat: dyes[number % 6],
    trim: dyes[(number + 2) % 6],
    headwear: Headwear.all[number % 5],
  }
}

// `stride`, `gaze` and `smile` each run from -1 to 1, and `wave` from 0 to 1.
pub data Person {
  at: Vec2,
  outfit: Outfit,
  size: F32 = 1,
  stride: F32 = 0,
  gaze: F32 = 0,
  smile: F32 = 0.4,
  wave: F32 = 0,
  is_asleep: Bool = false,
}

pub fn Person.basket(self) -> Vec2 { @at + vec2(0, -0.74 - @stride.abs() * 0.05) * @size }

pub Person is Figure {
  fn quad(self) -> Quad {
    Quad.rectangle(@at - vec2(0, 1.05) * @size, vec2(1.7, 2.5) * @size, 0)
  }

  fn color_at(self, at: Vec2, setting: Setting) -> Rgba {
    local = (at - @at) / @size
    var paint = Paint { pixel: setting.pixel / @size }
    paint.shadow(oval(local, Vec2.zero(), vec2(0.42, 0.09)), 0.05, 0.45)
    paint_leg(edit paint, local - vec2(0.11, 0), @stride)
    paint_leg(edit paint, local + vec2(0.11, 0), -@stride)

    sway = @stride * 0.04 + sin(setting.seconds * 1.3 + @outfit.coat.r * 9) * 0.015
    upper = turned(local + vec2(0, @stride.abs() * 0.05), sway)
    @paint_body(edit paint, upper)
    @paint_head(edit paint, turned(upper + vec2(0, 1.56), if @is_asleep { 0.3 } else { sway * 2 }))
    setting.lit(paint, at)
  }
}

fn paint_leg(edit paint: Paint, at: Vec2, swing: F32) {
  foot = vec2(swing * 0.1, -0.05 - max(swing, 0) * 0.07)
  paint.outline(
    min(stroke(at, vec2(0, -0.4), foot, 0.05), oval(at, foot, vec2(0.095, 0.05))),
    dark * 2,
  )
}

fn Person.paint_body(self, edit paint: Paint, at: Vec2) {
  coat = @outfit.coat * (1 - 0.35 * smoothstep(0, 0.36, at.x))
  shape = max(taper(at, vec2(0, -1.08), vec2(0, -0.4), 0.24, 0.37), at.y + 0.27)
  paint.outline(shape, coat.mix(linen, paint.coverage((at.y + 0.34).abs() - 0.02)))
  paint.outline(oval(at, vec2(0, -1.25), vec2(0.22, 0.085)), @outfit.trim)

  weave = 0.8 + 0.2 * sin(at.x * 45) * sin(at.y * 60)
  paint.outline(max(oval(at, vec2(0, -0.7), vec2(0.38, 0.32)), -0.64 - at.y), wicker * weave)
  paint.outline(box(at, vec2(0, -0.64), vec2(0.4, 0.035), 0.035), wicker)
  @paint_arm(edit paint, at * vec2(-1, 1), 0)
  @paint_arm(edit paint, at, @wave)
}

fn Person.paint_arm(self, edit paint: Paint, at: Vec2, raised: F32) {
  from_shoulder = turned(at - vec2(0.25, -1.12), -0.35 - raised * 2.1)
  paint.outline(circle(from_shoulder, 0, 0.47, 0.065), @outfit.skin)
  paint.outline(taper(from_shoulder, Vec2.zero(), vec2(0, 0.35), 0.075, 0.07), @outfit.coat * 0.85)
}

fn Person.paint_head(self, edit paint: Paint, at: Vec2) {
  if @outfit.headwear == :bun { paint.outline(circle(at, 0, -0.37, 0.13), @outfit.hair) }
  if @outfit.headwear == :curls {
    paint.outline(
      circle(at, 0, -0.07, 0.39 + sin(at.x.atan2(at.y + 0.07) * 6).abs() * 0.04),
      @outfit.hair,
    )
  }

  paint.outline(min(circle(at, 0, 0, 0.3), circle(mirrored(at), 0.3, 0.04, 0.05)), @outfit.skin)
  paint.fill(
    max(circle(at, 0, -0.02, 0.325), -circle(at, @gaze * 0.08 + 0.04, 0.2, 0.36)),
    @outfit.hair,
  )
  @paint_face(edit paint, mirrored(at - vec2(@gaze * 0.07, 0.03)))
  if @outfit.headwear == :straw_hat { paint_hat(edit paint, at, @outfit.trim) }
  if @outfit.headwear == :beret { paint_beret(edit paint, at, @outfit.trim) }
  if @outfit.headwear == :toque { paint_toque(edit paint, mirrored(at)) }
}

fn Person.paint_face(self, edit paint: Paint, at: Vec2) {
  paint.wash(rosy, smoothstep(0.02, -0.04, circle(at, 0.17, 0.08, 0.055)) * 0.5)
  paint.fill(
    oval(at, vec2(0.1, -0.01), if @is_asleep { vec2(0.05, 0.012) } else { vec2(0.03, 0.04) }),
    dark,
  )
  lips = at.y - 0.135 + (at.x * at.x * 7 - 0.02) * @smile
  paint.fill(max(lips.abs() - 0.014, at.x - 0.085), dark)
}

fn paint_hat(edit paint: Paint, at: Vec2, ribbon: Rgb) {
  paint.outline(
    box(at, vec2(0, -0.3), vec2(0.26, 0.15), 0.12),
    wicker.mix(ribbon, paint.coverage(-0.32 - at.y)),
  )
  paint.outline(oval(at, vec2(0, -0.19), vec2(0.48, 0.06)), wicker * 1.1)
}

fn paint_beret(edit paint: Paint, at: Vec2, dye: Rgb) {
  tilted = turned(at - vec2(0.05, -0.25), 0.2)
  stalk = stroke(tilted, Vec2.zero(), vec2(0, -0.17), 0.02)
  paint.outline(melt(oval(tilted, Vec2.zero(), vec2(0.35, 0.13)), stalk, 0.03), dye)
}

fn paint_toque(edit paint: Paint, at: Vec2) {
  paint.outline(min(circle(at, 0, -0.53, 0.17), circle(at, 0.2, -0.47, 0.15)), linen)
  paint.outline(box(at, vec2(0, -0.28), vec2(0.26, 0.1), 0.03), linen * 0.9)
}
