// A customer's speech bubble. It shows the fruit that they still want, or a heart if that's none.
import shading { Quad, Rgba, Vec2, clamp, round, srgb, vec2 }
import ../rules/fruit { Kind }
import ./fruit_art { Look }
import ./paint { Paint }
import ./setting { Figure, Setting }
import ./shapes { box, melt, mirrored, stroke, taper }

const paper = srgb(0xfffaf0)
const red = srgb(0xe8324a)
const spacing: F32 = 0.48

// `at` is the tip of its tail, and the bubble lies to the right of that.
pub data Bubble { at: Vec2, kind: Kind, count: F32, is_refused: Bool, size: F32 }

pub Bubble is Figure {
  fn quad(self) -> Quad {
    Quad.rectangle(@at + vec2(0.95, -0.1) * @size, vec2(2.1, 0.9) * @size, 0)
  }

  fn color_at(self, at: Vec2, setting: Setting) -> Rgba {
    first = vec2(0.52, -0.1)
    local = (at - @at) / @size - first
    last = max(@count - 1, 0)
    var paint = Paint { pixel: setting.pixel / @size }
    body = box(local, vec2(last * spacing / 2, 0), vec2(0.35 + last * spacing / 2, 0.33), 0.26)
    paint.outline(melt(body, taper(local, -first, vec2(-0.25, 0.04), 0.005, 0.1), 0.04), paper)
    if @count == 0 {
      paint.outline(taper(mirrored(local), vec2(0, 0.17), vec2(0.095, -0.06), 0.01, 0.11), red)
    } else if body < 0 {
      @paint_wish(
        edit paint,
        (local - vec2(clamp(round(local.x / spacing), 0, last) * spacing, 0)) / 0.56,
      )
    }

    paint.color
  }
}

fn Bubble.paint_wish(self, edit paint: Paint, at: Vec2) {
  paint.pixel /= 0.56
  Look { kind: @kind, ripeness: 0.55, seed: 0 }.paint(edit paint, at)
  if @is_refused {
    paint.wash(paper, 0.3)
    paint.fill(stroke(at.abs(), Vec2.zero(), vec2(0.26, 0.26), 0.055), red)
  }
}
