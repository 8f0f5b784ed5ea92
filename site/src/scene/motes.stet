// Specks of light that ride the gas, and so show which way it's going. They move on the GPU.
import gpu
import math { pi }
import shading { Quad, Rgba, Vec2, exp, random, rgb, saturate, sin, vec2 }
import ./camera { display_size }
import ./haze { Field, swirl_at }
import ./setting { Figure, Setting }

const mote_count = 700
const life_seconds: F32 = 4
const pale_gold = rgb(1, 0.72, 0.22)

// `age` runs from 0 to 1. A mote that appears where there's too little gas has no `size`.
pub data Mote { at: Vec2 = Vec2.zero(), age: F32, size: F32 = 0, seed: u32 }

pub fn new() -> gpu.Buffer<Mote> {
  gpu.Buffer.filled_by(mote_count, k => Mote {
    age: random(k) * 0.5 + 0.6,
    seed: u32.wrap(k) *% 100_003,
  })
}

pub fn step(edit motes: gpu.Buffer<Mote>, gas: Field, setting: Setting, seconds: F32) {
  motes.each((k, edit mote) => {
    mote.age += seconds / life_seconds * (0.7 + random(k) * 0.6)
    if mote.age >= 1 { mote = reborn(mote.seed +% 3, gas) }
    velocity = downhill(mote.at, gas) * 0.9
      + swirl_at(mote.at, setting) * 0.7
      + vec2(setting.breeze * 0.16, -0.05)
    mote.at += velocity * seconds
  })
}

fn reborn(seed: u32, gas: Field) -> Mote {
  at = vec2(random(seed), random(seed +% 1)) * display_size
  Mote { at, age: 0, size: saturate((gas.thickness(at) - random(seed +% 2)) * 3), seed }
}

// Gas flows from where it's thick to where it's thin.
fn downhill(at: Vec2, gas: Field) -> Vec2 {
  (across, down) = (vec2(0.4, 0), vec2(0, 0.4))
  vec2(
    gas.thickness(at - across) - gas.thickness(at + across),
    gas.thickness(at - down) - gas.thickness(at + down),
  )
}

pub Mote is Figure {
  fn quad(self) -> Quad { Quad.square(@at, @size.sqrt() * 0.06) }

  fn color_at(self, at: Vec2, setting: Setting) -> Rgba {
    spread = (at - @at).length_squared() / (@size * 0.0005 + 0.00001)
    (pale_gold * (exp(-spread) * sin(@age * F32(pi)) * (0.9 + setting.night * 0.5))).with_alpha(0)
  }
}
