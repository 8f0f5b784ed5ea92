// A ring that draws the eye to one tray.
import shading { Quad, Rgb, Rgba, Vec2, sin, srgb, vec2 }
import ../rules/grid { Tray }
import ./camera
import ./setting { Figure, Setting }
import ./shapes { box }

const mint = srgb(0x6ff0d2)
const alarm_red = srgb(0xff3b4e)

pub data Ring { center: Vec2, color: Rgb, is_dashed: Bool }

// This warns of the fruit that the monkey is after.
pub fn Ring.warning(tray: Tray) -> Ring {
  Ring { center: camera.center_of(tray), color: alarm_red, is_dashed: true }
}

// This picks out a fruit that will come ripe for the chosen morning.
pub fn Ring.mark(tray: Tray) -> Ring {
  Ring { center: camera.center_of(tray), color: mint, is_dashed: false }
}

pub Ring is Figure {
  fn quad(self) -> Quad { Quad.square(@center, 0.6) }

  fn color_at(self, at: Vec2, setting: Setting) -> Rgba {
    local = at - @center
    line = if @is_dashed {
      max(
        (local.length() - 0.49).abs() - 0.03,
        (sin(local.y.atan2(local.x) * 8 - setting.seconds * 5) - 0.5) * 0.06,
      )
    } else {
      box(local, Vec2.zero(), vec2(0.49, 0.49), 0.12).abs() - 0.025
    }

    var paint = setting.paint()
    paint.outline(line, @color)
    paint.color
  }
}
