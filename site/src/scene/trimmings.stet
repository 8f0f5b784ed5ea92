// The cook's ribbons, the rosettes on the awning, and the confetti for the fifth.
import shading { Quad, Rgb, Rgba, Vec2, cos, fract, random, sin, srgb, vec2 }
import ../rules/calendar
import ../rules/market { Market }
import ./camera { display_center }
import ./paint { Paint }
import ./setting { Figure, Setting }
import ./shapes { circle, mirrored, oval, taper, turned }

const violet = srgb(0xc95cf0)
const gold = srgb(0xffcf5c)
const confetti_dyes: [Rgb; 4] = [violet, gold, srgb(0x6ff0d2), srgb(0xffffff)]

pub type Shape = bow | rosette | confetto

// Each is painted to fit a square of side 2, and then scaled by `size`.
pub data Trimming { shape: Shape, at: Vec2, size: F32, tilt: F32 = 0, color: Rgb = violet }

// The ribbon on a fruit of this size.
pub fn bow_on(at: Vec2, size: F32) -> Trimming {
  Trimming { shape: :bow, at: at + vec2(-0.2, -0.27) * size, size: 0.25, tilt: -0.3 }
}

// They hang across the middle of the awning, from the left.
pub fn rosettes(market: Market) -> List<Trimming> {
  List.filled_by(market.cook.rosettes, k => Trimming {
    shape: :rosette,
    at: vec2(display_center.x + F32(k - 2) * 1.45, -2.05),
    size: 0.6,
  })
}

// It falls from the fifth rosette until the end of that day.
pub fn confetti(market: Market, seconds: F32) -> List<Trimming> {
  is_won_today = market.cook.special() is none
    and market.cook.last_call is some(call)
    and calendar.date_of(call.time) == market.date()
  List.filled_by(if is_won_today { 160 } else { 0 }, k => {
    fallen = fract(random(k) + seconds * (0.1 + 0.06 * random(k + 200)))
    spin = seconds * (2 + 3 * random(k + 400)) + F32(k)
    Trimming {
      shape: :confetto,
      at: vec2(random(k + 600) * 17 - 3 + sin(spin * 0.5) * 0.3, fallen * 15 - 5),
      size: 0.11,
      tilt: spin,
      color: confetti_dyes[k % 4],
    }
  })
}

pub Trimming is Figure {
  fn quad(self) -> Quad { Quad.square(@at, @size * 1.25) }

  fn color_at(self, at: Vec2, setting: Setting) -> Rgba {
    local = turned(at - @at, @tilt) / @size
    var paint = Paint { pixel: setting.pixel / @size }
    match @shape {
      :bow => paint_bow(edit paint, mirrored(local), @color)
      :rosette => paint_rosette(edit paint, mirrored(local), @color)
      :confetto =>
        paint.fill(oval(local, Vec2.zero(), vec2(1, 0.45 + 0.3 * sin(@tilt * 2))), @color)
    }

    setting.lit(paint, at)
  }
}

fn paint_bow(edit paint: Paint, at: Vec2, color: Rgb) {
  tail = taper(at, Vec2.zero(), vec2(0.42, 0.8), 0.1, 0.16)
  bight = taper(at, Vec2.zero(), vec2(0.62, -0.12), 0.08, 0.34)
  paint.fill(min(tail, bight) - 0.08, color * 0.08)
  paint.fill(tail, color * 0.7)
  paint.fill(bight, color)
  paint.outline(circle(at, 0, 0, 0.2), color * 1.3)
}

fn paint_rosette(edit paint: Paint, at: Vec2, color: Rgb) {
  from_middle = at + vec2(0, 0.35)
  pleats = cos(from_middle.x.atan2(from_middle.y) * 14)
  paint.outline(taper(from_middle, Vec2.zero(), vec2(0.3, 1.15), 0.1, 0.17), color * 0.7)
  paint.outline(from_middle.length() - 0.57 - pleats * 0.04, color * (0.85 + pleats * 0.15))
  paint.outline(from_middle.length() - 0.3, gold)
}
