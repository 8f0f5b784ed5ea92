// The trays. They're dark, so that both the fruit and the golden haze stand out on them.
import shading { Quad, Rgba, Vec2, fract, noise, smoothstep, srgb, vec2 }
import ../rules/grid
import ./booth { pine }
import ./camera
import ./setting { Figure, Setting }
import ./shapes { box, cell_random }

const walnut = srgb(0x44282a)

pub data Floor { center: Vec2 }

pub fn all() -> List<Floor> {
  grid.all_trays().map(tray => Floor { center: camera.center_of(tray) })
}

pub Floor is Figure {
  fn quad(self) -> Quad { Quad.square(@center, 0.5) }

  fn color_at(self, at: Vec2, setting: Setting) -> Rgba {
    local = at - @center
    grain = 0.75 + 0.3 * noise(at * vec2(2, 30)) + 0.2 * cell_random(at * vec2(1, 4))
    seam = 0.55 + 0.45 * smoothstep(0.5, 0.42, (fract(local.y * 4) - 0.5).abs())
    var paint = setting.paint()
    paint.wash(walnut * (grain * seam), 1)
    paint.shadow(-box(local, vec2(0.03, 0.06), vec2(0.47, 0.47), 0.1), 0.08, 0.55)
    paint.fill(
      -box(local, Vec2.zero(), vec2(0.465, 0.465), 0.09),
      pine * (0.24 + 0.08 * noise(at * 7)),
    )
    setting.lit(paint, at)
  }
}
