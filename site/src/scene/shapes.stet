// Each shape is given as the distance from a point to its outline, which is negative inside it.
import shading { Vec2, direction, floor, mix, random, saturate, vec2 }

pub fn circle(at: Vec2, x: F32, y: F32, radius: F32) -> F32 { (at - vec2(x, y)).length() - radius }

// This is exact only near the outline, which is all that painting needs.
pub fn oval(at: Vec2, center: Vec2, radii: Vec2) -> F32 {
  scaled = (at - center) / radii
  (scaled.length() - 1) * (scaled.length() + 0.0001) / ((scaled / radii).length() + 0.001)
}

pub fn box(at: Vec2, center: Vec2, half_size: Vec2, rounding: F32) -> F32 {
  past = (at - center).abs() - half_size + rounding
  past.max(Vec2.zero()).length() + min(max(past.x, past.y), 0) - rounding
}

// A stroke with round ends, whose radius changes evenly along it.
pub fn taper(at: Vec2, from: Vec2, to: Vec2, from_radius: F32, to_radius: F32) -> F32 {
  along = saturate((at - from).dot(to - from) / ((to - from).length_squared() + 0.00001))
  (at - from.mix(to, along)).length() - mix(from_radius, to_radius, along)
}

pub fn stroke(at: Vec2, from: Vec2, to: Vec2, radius: F32) -> F32 {
  taper(at, from, to, radius, radius)
}

// Joins two shapes, and rounds the crease between them.
pub fn melt(one: F32, other: F32, rounding: F32) -> F32 {
  overlap = saturate(1 - (one - other).abs() / rounding)
  min(one, other) - overlap * overlap * rounding / 4
}

// A shape that's drawn at this point appears on both sides of x = 0.
pub fn mirrored(at: Vec2) -> Vec2 { vec2(at.x.abs(), at.y) }

// A shape that's drawn at this point appears turned clockwise.
pub fn turned(at: Vec2, angle: F32) -> Vec2 { at.rotate(direction(-angle)) }

// A number from 0 to 1 that looks random, and is the same all over each unit square.
pub fn cell_random(at: Vec2) -> F32 {
  random((floor(at.x) + floor(at.y) * 613).to_int_clamped(-1_000_000, 1_000_000))
}
