// The monkey in the picture, who bounds after the spot that the rules have him on.
import math { pi }
import shading { Quad, Rgba, Vec2, direction, exp, mix, saturate, sin, srgb, vec2, white }
import ../rules/monkey { Monkey, meal_ticks }
import ../rules/routes { Spot }
import ./paint { Paint }
import ./produce { Place }
import ./setting { Figure, Setting }
import ./shapes { circle, melt, mirrored, oval, stroke, taper, turned }

const fur = srgb(0x96705a)
const bare_skin = srgb(0xffd9b8)
const dark = srgb(0x2a1612)
const scale: F32 = 1.15

// `facing` runs from -1 for left to 1 for right, and `running` from 0 when he sits to 1.
pub data Thief {
  at: Vec2,
  facing: F32 = -1,
  running: F32 = 0,
  is_resting: Bool = true,
  is_eating: Bool = false,
  has_loot: Bool = false,
}

pub fn Thief.new(monkey: Monkey) -> Thief { Thief { at: place_of(monkey.spot) } }

pub fn place_of(spot: Spot) -> Vec2 {
  vec2(F32(routes.column_of(spot)) + 0.5, F32(routes.row_of(spot)) + 0.28)
}

pub fn Thief.follow(edit self, monkey: Monkey, seconds: F32) {
  way = place_of(monkey.spot) - @at
  share = 1 - exp(-seconds * 9)
  @at += way * share
  @running = mix(@running, saturate(way.length() * 8), share)
  if way.x.abs() > 0.2 {
    @facing = if way.x < 0 { -1 } else { 1 }
  }

  @is_resting = monkey.errand is :resting
  @is_eating = monkey.errand is :eating(_, _)
  @has_loot = @is_eating or monkey.errand is :fleeing(_)
}

// He holds his loot in front of him, and it dwindles as he eats.
pub fn Thief.loot(self, monkey: Monkey) -> Place? {
  paws = @at + vec2(@facing * (0.12 + @running * 0.3), 0.14)
  match monkey.errand {
    :fleeing(fruit) => Place { fruit, at: paws, size: 0.75 }
    :eating(fruit, ticks_left) => Place {
      fruit,
      at: paws,
      size: 0.2 + 0.55 * F32(ticks_left) / F32(meal_ticks),
    }
    :resting | :prowling(_) => none
  }
}

pub Thief is Figure {
  fn quad(self) -> Quad { Quad.square(@at, 1.3) }

  fn color_at(self, at: Vec2, setting: Setting) -> Rgba {
    bound = sin((@at.x - 0.5 + @at.y - 0.28) * F32(pi)).abs() * @running
    local = (at - @at + vec2(0, bound * 0.22)) * vec2(@facing, 1) / scale
    var paint = Paint { pixel: setting.pixel / scale }
    paint.outline(@tail(local, setting.seconds), fur * 0.85)
    @paint_body(edit paint, local, bound)
    neck = vec2(0.05, -0.22).mix(vec2(0.26, -0.14), @running)
    @paint_head(edit paint, turned(local - neck, sin(setting.seconds * 0.9) * 0.14), setting)
    setting.lit(paint, at)
  }
}

// The tail curls more tightly toward its tip.
fn Thief.tail(self, at: Vec2, seconds: F32) -> F32 {
  var joint = vec2(-0.14, mix(0.3, 0.1, @running)), heading: F32 = 3.1, nearest: F32 = 1
  for k in 0..12 {
    heading += 0.22
      - F32(k * k) * 0.011
      + sin(seconds * 2 - F32(k) * 0.4) * 0.07
      + (if k < 3 { 0.3 } else { 0 })
    next = joint + direction(heading) * (0.115 - F32(k) * 0.005)
    nearest = min(nearest, stroke(at, joint, next, 0.032))
    joint = next
  }

  nearest
}

fn Thief.paint_body(self, edit paint: Paint, at: Vec2, bound: F32) {
  hip = vec2(-0.02, 0.2).mix(vec2(-0.14, 0.1), @running)
  shoulder = vec2(0.03, 0).mix(vec2(0.14, 0.04), @running)
  foot = vec2(0.1, 0.35).mix(vec2(-0.1 - bound * 0.3, 0.36), @running)
  paw = if @has_loot {
    shoulder + vec2(0.1, 0.14)
  } else {
    vec2(0.06, 0.24).mix(vec2(0.18 + bound * 0.28, 0.35), @running)
  }

  far_side = vec2(0.13, 0)
  paint_limb(edit paint, at - far_side, hip, foot, 0.7)
  paint_limb(edit paint, at - far_side, shoulder, paw, 0.7)
  paint.outline(taper(at, hip, shoulder, mix(0.19, 0.15, @running), 0.14), fur)
  paint.wash(
    bare_skin * 0.8,
    paint.coverage(oval(at, vec2(0.05, 0.15), vec2(0.09, 0.14))) * (1 - @running),
  )
  paint_limb(edit paint, at + vec2(0.08, 0), hip + vec2(0, 0.07), foot, 1)
  paint_limb(edit paint, at + vec2(0.1, 0), shoulder, paw, 1)
}

fn paint_limb(edit paint: Paint, at: Vec2, from: Vec2, to: Vec2, shade: F32) {
  paint.outline(taper(at, from, to, 0.055, 0.036), fur * shade)
  paint.outline(oval(at, to, vec2(0.058, 0.04)), bare_skin * (shade * 0.85))
}

fn Thief.paint_head(self, edit paint: Paint, at: Vec2, setting: Setting) {
  paint.outline(circle(mirrored(at), 0.25, -0.01, 0.085), fur)
  paint.fill(circle(mirrored(at), 0.255, -0.01, 0.052), bare_skin * 0.8)
  paint.outline(
    melt(circle(at, 0, 0, 0.225), taper(at, vec2(0, -0.2), vec2(-0.04, -0.3), 0.04, 0.005), 0.04),
    fur,
  )

  face = mirrored(at - vec2(0.02, 0))
  paint.fill(
    melt(circle(face, 0.075, -0.035, 0.095), oval(face, vec2(0, 0.095), vec2(0.15, 0.105)), 0.02),
    bare_skin,
  )
  paint.fill(circle(face, 0.02, 0.055, 0.012), dark)
  chew: F32 = if @is_eating { 0.02 + 0.02 * sin(setting.seconds * 14) } else { 0 }
  paint.fill(max(circle(face, 0, 0.03, 0.105).abs() - 0.009 - chew, 0.1 - face.y), dark)

  is_dozing = @is_resting and setting.night > 0.9
  if is_dozing or sin(setting.seconds * 1.7) > 0.99 {
    paint.fill(max(circle(face, 0.075, -0.05, 0.04).abs() - 0.009, -0.04 - face.y), dark)
  } else {
    paint.fill(circle(face, 0.072, -0.03, 0.036), dark)
    paint.fill(circle(face, 0.065, -0.043, 0.011), white)
  }
}
