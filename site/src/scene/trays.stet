// The trays. They're dark, so that both the fruit and the golden haze stand out on them.
import shading { Rgba, Vec2, floor, fract, noise, smoothstep, srgb, vec2 }
import ./booth { pine }
import ./setting { Setting }
import ./shapes { box, cell_random }

const walnut = srgb(0x44282a)

pub fn color_at(at: Vec2, center: Vec2, setting: Setting) -> Rgba {
  local = at - center
  hollow = box(local, Vec2.zero(), vec2(0.465, 0.465), 0.09)
  grain = 0.75 + 0.3 * noise(at * vec2(2, 30)) + 0.2 * cell_random(at * vec2(1, 4))
  seam = 0.55 + 0.45 * smoothstep(0.5, 0.42, (fract(local.y * 4) - 0.5).abs())
  var paint = setting.paint()
  paint.wash(walnut * (grain * seam), 1)
  paint.shadow(-box(local, vec2(0.03, 0.06), vec2(0.47, 0.47), 0.1), 0.08, 0.55)
  paint.fill(-hollow, pine * (0.24 + 0.08 * noise(at * 7)))
  setting.lit(paint, at)
}
