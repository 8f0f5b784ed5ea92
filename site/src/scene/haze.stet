// The gas, as a golden haze. How thick it is comes from the rules, and its curls are only for show.
import gpu
import graphics { Grid }
import shading { Rgba, Vec2, exp, floor, fract, mix, noise, rgb, saturate, smoothstep, vec2 }
import ../rules/grid { Tray }
import ../rules/stall { Stall }
import ./camera { display_center }
import ./setting { Setting }
import ./shapes { box }

const gold = rgb(1, 0.56, 0.04)
const amber = rgb(1, 0.3, 0)

// A tray that holds this much gas has a thickness of 1.
const thick: F32 = 1000

// The thickness of one tray's gas. What's in a bag is kept apart, so that it isn't smeared outside.
pub data Level { loose: F32, bagged: F32 }
pub Level is vector

pub type Haze { levels: List<Level> }

pub fn Haze.new(stall: Stall) -> Haze {
  Haze { levels: grid.all_trays().map(tray => level_in(stall, tray)) }
}

pub fn Haze.follow(edit self, stall: Stall, seconds: F32) {
  for tray, edit level in @levels {
    level += (level_in(stall, tray) - level) * (1 - exp(-seconds * 4))
  }
}

fn level_in(stall: Stall, tray: Tray) -> Level {
  thickness = min(F32(stall.air.gas[tray]) / thick, 1.8)
  if stall.covers[tray] == :bag {
    Level { loose: 0, bagged: thickness }
  } else {
    Level { loose: thickness, bagged: 0 }
  }
}

// The haze as shaders read it.
pub type Field { levels: Grid<Level> }

pub fn Haze.field(self) -> Field {
  var levels = Grid.filled(grid.columns, grid.rows, Level { loose: 0, bagged: 0 })
  levels.cells = gpu.Buffer.of(@levels)
  Field { levels }
}

fn Field.nearest(self, at: Vec2) -> Level {
  @levels.at(at.x.to_int_clamped(0, grid.columns), at.y.to_int_clamped(0, grid.rows))
}

// This blends the four nearest trays, and fades out past the edge of the display.
pub fn Field.thickness(self, at: Vec2) -> F32 {
  corner = (at - 0.5).map(floor)
  share = (at - 0.5).map(fract)
  upper = mix(@nearest(corner).loose, @nearest(corner + vec2(1, 0)).loose, share.x)
  lower = mix(@nearest(corner + vec2(0, 1)).loose, @nearest(corner + 1).loose, share.x)
  mix(upper, lower, share.y) * smoothstep(1, -0.2, box(at, display_center, display_center, 0))
}

// The haze that lies in the trays, behind the fruit.
pub fn Field.pool_at(self, at: Vec2, setting: Setting) -> Rgba {
  swirl = swirl_at(at, setting)
  billow = 0.45 + 1.1 * noise(carried(at, setting) * 1.5 + swirl * 2.5)
  amount = @thickness(at + swirl * 0.5) * billow + @nearest(at).bagged * 0.35
  amber.mix(gold, saturate(amount * 0.7)).opaque()
    * (0.62 * (1 - exp(-amount * (0.25 + amount * 0.75))))
}

// The thin wisps in front of the fruit, and the glow of a bag that's full. They only add light.
pub fn Field.wisps_at(self, at: Vec2, setting: Setting) -> Rgba {
  swirl = swirl_at(at, setting)
  ridge = 1 - (noise(carried(at, setting) * vec2(1, 1.5) + swirl * 2.8) - 0.5).abs() * 2
  wisps = (ridge.powi(16) * 0.45 + ridge.powi(4) * 0.35)
    * smoothstep(0.25, 0.75, noise(at * 0.9 + swirl * 3 + setting.seconds * 0.1))
  bag_glow = if box(at, display_center, display_center, 0) < 0 {
    @nearest(at).bagged * 0.05
  } else {
    0
  }

  (gold * (min(@thickness(at + swirl * 0.5), 1.1) * wisps * 0.6 + bag_glow)).with_alpha(0)
}

fn carried(at: Vec2, setting: Setting) -> Vec2 {
  at + vec2(-setting.blown * 0.16, setting.seconds * 0.12)
}

pub fn swirl_at(at: Vec2, setting: Setting) -> Vec2 {
  slow = setting.seconds * 0.17
  vec2(noise(at * 0.9 + vec2(slow, 31)), noise(at * 0.9 + vec2(17, -slow))) - 0.5
}
