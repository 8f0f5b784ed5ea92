// A ring that draws the eye to one tray.
import shading { Quad, Rgb, Rgba, Vec2, sin, srgb, vec2, white }
import ../rules/grid { Tray }
import ../session { Session }
import ./camera
import ./setting { Figure, Setting }
import ./shapes { box }

const mint = srgb(0x6ff0d2)
const alarm_red = srgb(0xff3b4e)

pub data Ring { center: Vec2, color: Rgb, is_dashed: Bool }

// These mark the fruit that comes ripe on the chosen date, the one that the monkey is after, and
// the tray that the player is pointing at.
pub fn all_for(visit: Session, pointed_at: Tray?, marked_date: Size?) -> List<Ring> {
  var rings = List<Ring>()
  for tray, held in visit.market.stall.trays {
    if held is some(fruit)
        and marked_date is some(date)
        and visit.forecast.ripe_date(fruit) == date {
      rings.push(Ring(tray, mint))
    }
  }

  if visit.market.monkey.chase(visit.market.stall) is some(chase) {
    rings.push(Ring(chase.tray, alarm_red, is_dashed: true))
  }

  if pointed_at is some(tray) { rings.push(Ring(tray, white)) }
  rings
}

fn Ring.new(tray: Tray, color: Rgb, is_dashed: Bool = false) -> Ring {
  Ring { center: camera.center_of(tray), color, is_dashed }
}

pub Ring is Figure {
  fn quad(self) -> Quad { Quad.square(@center, 0.6) }

  fn color_at(self, at: Vec2, setting: Setting) -> Rgba {
    local = at - @center
    line = if @is_dashed {
      max(
        (local.length() - 0.49).abs() - 0.03,
        (sin(local.y.atan2(local.x) * 8 - setting.seconds * 5) - 0.5) * 0.06,
      )
    } else {
      box(local, Vec2.zero(), vec2(0.49, 0.49), 0.12).abs() - 0.025
    }

    var paint = setting.paint()
    paint.outline(line, @color)
    paint.color
  }
}
