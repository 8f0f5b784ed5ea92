// What a fruit looks like. Each kind has its own outline and colors, and they all share one way of
// turning, freckling and catching the light.
import shading { Rgb, Vec2, clamp, fract, mix, noise, saturate, smoothstep, srgb, vec2, white }
import ../rules/fruit { Kind }
import ./paint { Paint }
import ./shapes { cell_random, circle, melt, mirrored, oval, taper, turned }

const unripe_green = srgb(0x5fae3a)
const leaf_green = srgb(0x2f7d3b)
const freckle_brown = srgb(0x6b3a16)
const spoiled_brown = srgb(0x7a4c26)

// `blush` is the color of the sunny side, and `freckling` is how large the freckles grow.
data Skin { green: Rgb, ripe: Rgb, blush: Rgb, freckling: F32 }

const banana_skin = Skin {
  green: unripe_green,
  ripe: srgb(0xffdc2e),
  blush: srgb(0xffcc22),
  freckling: 1,
}

const pear_skin = Skin {
  green: srgb(0x86bd52),
  ripe: srgb(0xf3d655),
  blush: srgb(0xf0733c),
  freckling: 0.8,
}

const apple_skin = Skin {
  green: srgb(0x7cc443),
  ripe: srgb(0xe5302b),
  blush: srgb(0xb81628),
  freckling: 0.6,
}

const orange_skin = Skin {
  green: srgb(0x3f9445),
  ripe: srgb(0xff9416),
  blush: srgb(0xfa7610),
  freckling: 0.6,
}

// `ripeness` runs from 0 to 1, and `seed` gives each fruit its own markings.
pub data Look { kind: Kind, ripeness: F32, seed: F32 }

// The fruit is centered on (0, 0), and fits in a tray.
pub fn Look.paint(self, edit paint: Paint, at: Vec2) {
  match @kind {
    :banana => @paint_bananas(edit paint, at)
    :pear => @paint_pear(edit paint, at)
    :apple => @paint_apple(edit paint, at)
    :orange => @paint_orange(edit paint, at)
  }
}

// Two fingers fan out from one stalk.
fn Look.paint_bananas(self, edit paint: Paint, at: Vec2) {
  from_stalk = at - vec2(-0.27, -0.25)
  @paint_finger(edit paint, turned(from_stalk, 0.36) - vec2(0.35, 0.16))
  @paint_finger(edit paint, turned(from_stalk, 0.9) - vec2(0.35, 0.16))
  paint.outline(
    taper(from_stalk, vec2(0, 0.02), vec2(0.01, -0.09), 0.036, 0.042),
    unripe_green.mix(freckle_brown, saturate(@ripeness * 1.6)) * 0.7,
  )
}

fn Look.paint_finger(self, edit paint: Paint, at: Vec2) {
  along = clamp(at.x / 0.37, -1, 1)
  off_spine = vec2(at.x - along * 0.37, (at.y + along * along * 0.17) / (1 + along * along * 0.3))
  radius = 0.108 - along.powi(4) * 0.078
  shape = off_spine.length() - radius
  ridge = 1 - 0.16 * smoothstep(0.2, 0.35, off_spine.y / radius)
  paint.shadow(shape - 0.04, 0.08, 0.75)
  paint.outline(shape, shaded(@skin_at(at, banana_skin), off_spine / radius * 0.8, 0.15) * ridge)
  paint.fill(circle(at, 0.385, -0.18, 0.03), freckle_brown * 0.5)
}

fn Look.paint_pear(self, edit paint: Paint, at: Vec2) {
  shape = melt(circle(at, 0, 0.12, 0.265), circle(at, 0.01, -0.17, 0.13), 0.16)
  paint.shadow(shape - 0.04, 0.08, 0.75)
  paint.outline(taper(at, vec2(0.01, -0.28), vec2(0.06, -0.4), 0.016, 0.022), spoiled_brown * 1.3)
  paint.outline(
    shape,
    shaded(
      @skin_at(at, pear_skin),
      vec2(at.x / mix(0.16, 0.28, smoothstep(-0.2, 0.1, at.y)), (at.y - 0.04) / 0.38),
      0.25,
    ),
  )
}

fn Look.paint_apple(self, edit paint: Paint, at: Vec2) {
  lobes =
    melt(circle(mirrored(at), 0.1, -0.01, 0.235), circle(mirrored(at), 0.07, 0.15, 0.18), 0.08)
  paint.shadow(lobes - 0.04, 0.08, 0.75)
  streaks = 0.9 + 0.2 * noise(at * vec2(30, 4) + @seed)
  paint.outline(
    lobes,
    shaded(@skin_at(at, apple_skin) * streaks, (at - vec2(0, 0.04)) / 0.34, 0.55),
  )
  paint.shadow(oval(at, vec2(0, -0.17), vec2(0.07, 0.025)), 0.03, 0.5)
  paint.fill(taper(at, vec2(0, -0.17), vec2(-0.03, -0.35), 0.016, 0.024), spoiled_brown * 1.3)
  paint_leaf(edit paint, turned(at - vec2(0.12, -0.31), -0.45))
}

fn Look.paint_orange(self, edit paint: Paint, at: Vec2) {
  shape = oval(at, vec2(0, 0.03), vec2(0.325, 0.305))
  pores = 0.88 + 0.22 * noise(at * 48)
  paint.shadow(shape - 0.04, 0.08, 0.75)
  paint.outline(shape, shaded(@skin_at(at, orange_skin) * pores, (at - vec2(0, 0.03)) / 0.32, 0.25))
  paint_leaf(edit paint, turned(at - vec2(-0.1, -0.26), 0.5))
  paint.outline(circle(at, 0.02, -0.2, 0.018), leaf_green)
}

fn paint_leaf(edit paint: Paint, at: Vec2) {
  paint.outline(
    circle(at.abs(), 0, -0.11, 0.165),
    leaf_green * (1.3 - smoothstep(-0.01, 0.01, at.y) * 0.4),
  )
}

// The colors keep pace with the rules' stages: no green is left once a fruit is for sale, its
// freckles start while it's at its best, and it goes brown all over as it spoils.
fn Look.skin_at(self, at: Vec2, skin: Skin) -> Rgb {
  patchy = @ripeness + (noise(at * 6 + @seed) - 0.5) * 0.09
  ripe = skin.ripe.mix(skin.blush, smoothstep(0.36, 0, (at - vec2(0.18, 0.14)).length()))
  color = skin.green.mix(ripe, smoothstep(0.2, 0.47, patchy))

  dots = turned(at, 0.6) * 11 + @seed
  chance = cell_random(dots)
  radius = min((@ripeness - 0.58 - chance * 0.2) * 2.2, 0.38) * skin.freckling
  freckle = circle(
    dots.map(fract),
    0.35 + fract(chance * 31) * 0.3,
    0.35 + fract(chance * 57) * 0.3,
    radius,
  )
  color
    .mix(spoiled_brown, smoothstep(0.83, 0.92, patchy))
    .mix(freckle_brown, smoothstep(0.1, -0.08, freckle) * saturate(radius * 12))
}

// `slope` is how far the surface faces to the right and down, each from -1 to 1.
fn shaded(color: Rgb, slope: Vec2, gloss: F32) -> Rgb {
  from_light = (slope - vec2(-0.35, -0.4)).length()
  (color * (1.05 - 0.6 * smoothstep(0.5, 1.6, from_light))).mix(
    white,
    gloss * smoothstep(0.36, 0.08, from_light),
  )
}
