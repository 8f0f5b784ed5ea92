// The color of one pixel, as it's built up in layers from back to front.
import shading { Rgb, Rgba, black, rgb, saturate, smoothstep, transparent }

const ink_tint = rgb(0.3, 0.2, 0.2)

// `color` is premultiplied. `pixel` is a pixel's width, in the units that the shapes are given in.
pub data Paint { pixel: F32, color: Rgba = transparent }

// How much of the pixel a shape covers.
pub fn Paint.coverage(self, shape: F32) -> F32 { saturate(0.5 - shape / @pixel) }

pub fn Paint.wash(edit self, color: Rgb, opacity: F32) {
  @color = @color.mix(color.opaque(), opacity)
}

pub fn Paint.fill(edit self, shape: F32, color: Rgb) { @wash(color, @coverage(shape)) }

// Fills a shape, and draws round it in a darker shade.
pub fn Paint.outline(edit self, shape: F32, color: Rgb) {
  @fill(shape - 0.02, color * ink_tint)
  @fill(shape, color)
}

pub fn Paint.shadow(edit self, shape: F32, blur: F32, depth: F32) {
  @wash(black, smoothstep(blur, -blur, shape) * depth)
}
