// Cloths, bags and gaps. Each is drawn a tray at a time, and runs on into any neighbor like it.
import shading {
  Quad, Rgba, Vec2, cos, fract, mix, noise, saturate, sin, smoothstep, srgb, vec2, white,
}
import ../rules/drift { Cover }
import ../rules/grid { Side, Tray }
import ./booth { pine }
import ./camera
import ./paint { Paint }
import ./setting { Figure, Setting }
import ./shapes { box }

const kraft = srgb(0xd9a866)
const gingham_blue = srgb(0x4f8fe0)
const muslin = srgb(0xf4f7ff)
const open_air = srgb(0x8fd8f0)

// `low` and `high` are the corners of its outline, from its center. `age` is in seconds.
pub data Patch { cover: Cover, center: Vec2, low: Vec2, high: Vec2, age: F32 }

pub type Covers { patches: List<Patch> }

pub fn Covers.new(covers: [Cover]) -> Covers {
  Covers { patches: grid.all_trays().map(tray => patch_for(covers, tray, 1)) }
}

pub fn Covers.follow(edit self, covers: [Cover], seconds: F32) {
  for tray, edit patch in @patches {
    patch =
      patch_for(covers, tray, if patch.cover == covers[tray] { patch.age + seconds } else { 0 })
  }
}

pub fn Covers.under_fruit(self) -> List<Patch> { @patches.filter(patch => patch.cover == :gap) }

pub fn Covers.over_fruit(self) -> List<Patch> {
  @patches.filter(patch => patch.cover is :cloth | :bag)
}

fn patch_for(covers: [Cover], tray: Tray, age: F32) -> Patch {
  low = -vec2(reach(covers, tray, :left), reach(covers, tray, :above))
  high = vec2(reach(covers, tray, :right), reach(covers, tray, :below))
  Patch { cover: covers[tray], center: camera.center_of(tray), low, high, age }
}

// Toward a neighbor like it, the outline lies well outside the tray, so no edge shows there.
fn reach(covers: [Cover], tray: Tray, side: Side) -> F32 {
  if grid.beside(tray, side) is some(next) and covers[next] == covers[tray] { 1 } else { 0.475 }
}

pub Patch is Figure {
  fn quad(self) -> Quad { Quad.square(@center, 0.5) }

  fn color_at(self, at: Vec2, setting: Setting) -> Rgba {
    arrived = smoothstep(0, 0.18, @age)
    local = (at - @center) / mix(0.6, 1, arrived)
    edge = box(local, (@low + @high) / 2, (@high - @low) / 2, 0.06)
    var paint = setting.paint()
    match @cover {
      :cloth => paint_cloth(edit paint, at, local, edge, setting)
      :bag => paint_bag(edit paint, at, local, edge, local.y - @low.y)
      :gap => paint_gap(edit paint, at, local, setting)
      :bare => {}
    }

    setting.lit(paint, at) * arrived
  }
}

// The gingham is sheer where it's stretched over a fruit, so the fruit's color shows through.
fn paint_cloth(edit paint: Paint, at: Vec2, local: Vec2, edge: F32, setting: Setting) {
  ripple = sin(at.x * 9 + at.y * 7 - setting.blown * 2 - setting.seconds)
  bulge = smoothstep(0.52, 0.2, local.length())
  weave = at - local * (bulge * 0.22) + ripple * 0.006
  threads = ((weave * 4).map(fract) - 0.5).abs() / 4 - 0.0625
  dye = (paint.coverage(threads.x) + paint.coverage(threads.y)) / 2
  outline = edge + ripple * 0.012
  hem = paint.coverage(-outline - 0.055)
  color = muslin.mix(gingham_blue, saturate(dye * 1.2) * (1 - hem))
    * (0.86 + ripple * 0.06 - (local.x + local.y) * bulge * 0.5)
  paint.wash(color, paint.coverage(outline) * mix(mix(0.6, 0.05, bulge), 0.95, hem))
}

// A baker's bag, with a pinked flap at the top and a clear window over each fruit.
fn paint_bag(edit paint: Paint, at: Vec2, local: Vec2, edge: F32, below_top: F32) {
  creases = (noise(at * 4) - 0.5).abs() + (noise(at.rotate(vec2(7, 5))) - 0.5).abs() * 0.6
  paper = kraft * (0.76 + creases * 0.4 + 0.14 * smoothstep(0, -0.1, edge))
  pane = box(local, vec2(0, 0.06), vec2(0.31, 0.3), 0.22)
  paint.shadow(max(edge + 0.08, -pane - 0.03), 0.07, 0.85)
  paint.outline(max(edge, -pane), paper)

  flap = max(edge, below_top - 0.13 - (fract(at.x * 8) - 0.5).abs() * 0.11)
  paint.shadow(max(edge + 0.03, flap - 0.02), 0.03, 0.45)
  paint.fill(flap, paper * 1.25)
  glint = smoothstep(0.07, 0.03, (local.x + local.y + 0.12).abs())
  paint.wash(white, paint.coverage(pane + 0.02) * (0.02 + glint * 0.14))
}

// The slats are turned on edge, and streaks of air pass between them.
fn paint_gap(edit paint: Paint, at: Vec2, local: Vec2, setting: Setting) {
  opening = box(local, Vec2.zero(), vec2(0.44, 0.44), 0.08)
  paint.fill(opening, open_air * (0.45 + 0.5 * smoothstep(0, -0.22, opening)))
  along = at.x - setting.blown * 0.5 - setting.seconds * 0.2
  streak = smoothstep(0.6, 0.8, noise(vec2(along * 2, at.y * 22 + cos(along * 6))))
  paint.wash(white, streak * 0.7 * paint.coverage(opening))
  slats = (fract(local.y * 3.4 + 0.5) - 0.5).abs() / 3.4 - 0.025
  paint.outline(max(slats, opening), pine * 0.8)
}
