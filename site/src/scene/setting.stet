// The light and the weather at one moment. Everything is drawn in the same setting, which makes the
// parts look like one place.
import shading { Quad, Rgb, Rgba, Vec2, exp, mix, rgb, smoothstep, srgb, vec2, white }
import ./paint { Paint }

pub const lamplight = rgb(1, 0.62, 0.26)

pub data Sky { high: Rgb, low: Rgb, light: Rgb }

const noon_sky = Sky { high: srgb(0x4fa3dc), low: srgb(0xcdebf2), light: rgb(1, 0.98, 0.94) }
const sunset_sky = Sky { high: srgb(0x7a7fc4), low: srgb(0xffb070), light: rgb(1, 0.8, 0.66) }
const night_sky = Sky { high: srgb(0x0c1233), low: srgb(0x2c2f66), light: rgb(0.1, 0.12, 0.25) }

// `night` runs from 0 to 1. `breeze` is as the rules have it, but changes smoothly, and `blown` is
// how far it has carried things so far. `pixel` is the width of one.
pub data Setting {
  seconds: F32 = 0,
  hour: F32 = 12,
  night: F32 = 0,
  sky: Sky = noon_sky,
  breeze: F32 = 0,
  blown: F32 = 0,
  pixel: F32 = 0.01,
}

pub fn Setting.follow(edit self, hour: F32, breeze: F32, seconds: F32) {
  from_noon = (hour - 12).abs()
  @seconds += seconds
  @hour = hour
  @night = smoothstep(6.6, 8.4, from_noon)
  @sky = noon_sky.mix(sunset_sky, smoothstep(4.6, 6.8, from_noon)).mix(night_sky, @night)
  @breeze = mix(@breeze, breeze, seconds)
  @blown += @breeze * seconds
}

fn Sky.mix(self, other: Sky, share: F32) -> Sky {
  Sky {
    high: @high.mix(other.high, share),
    low: @low.mix(other.low, share),
    light: @light.mix(other.light, share),
  }
}

// At night the lanterns light the display, so that the fruit's colors can still be told apart.
pub fn Setting.light_at(self, at: Vec2) -> Rgb {
  away = ((at - vec2(6, 1.8)) / vec2(7.6, 5)).length_squared()
  @sky.light + lamplight.mix(white, 0.2) * (@night * 0.85 * exp(-away * away))
}

pub fn Setting.paint(self) -> Paint { Paint { pixel: @pixel } }

// The finished color of a pixel, for the blend :premultiplied.
pub fn Setting.lit(self, paint: Paint, at: Vec2) -> Rgba { paint.color * @light_at(at).opaque() }

// Something that's painted inside a quad.
pub trait Figure {
  quad(self) -> Quad
  color_at(self, at: Vec2, setting: Setting) -> Rgba
}
