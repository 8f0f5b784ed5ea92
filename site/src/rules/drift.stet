// How the gas moves in one tick. Each rate is in thousandths of the gas that a tray holds.
import ./air { Air }
import ./grid { Side, beside, tray_count }

// What has been done to a tray. A gap is a tray whose slats have been opened to the breeze.
pub type Cover = bare | cloth | bag | gap

// A positive breeze blows to the right.
pub type Breeze = Int where -3 <= it <= 3

type Rate = Int where 0 <= it <= 1000

// Bags that touch make one large bag, and cloths that touch make a tunnel.
table spread_rate(from: Cover, to: Cover) -> Rate {
  :bag   | :bag   => 180
  :bag   | _      => 2
  _      | :bag   => 2
  :cloth | :cloth => 180
  :cloth | :bare  => 20
  _      | _      => 45
}

// The breeze only pushes gas that's out in the open, and can't push it into a bag.
fn push_rate(from: Cover, to: Cover, side: Side, breeze: Breeze) -> Rate {
  if from is :cloth | :bag or to is :bag { 0 } else { max(side.across * breeze, 0) * 14 }
}

fn escape_rate(cover: Cover, breeze: Breeze) -> Rate {
  match cover {
    :bare => 45 + 4 * breeze.abs()
    :cloth => 8
    :bag => 12
    :gap => 500 + 80 * breeze.abs()
  }
}

pub fn drift(edit air: Air, covers: [Cover], breeze: Breeze) {
  require covers.size == tray_count
  claim air.released == old air.released
  claim air.blown_away >= old air.blown_away

  // Every share is taken from the gas as it was, so the order of the trays makes no difference.
  before = copy air.gas
  for tray in 0..tray_count {
    (gas, cover) = (before[tray], covers[tray])
    for side in Side.all {
      neighbor = beside(tray, side)
      next_cover = if neighbor is some(next) { covers[next] } else { Cover.bare }
      rate = spread_rate(cover, next_cover) + push_rate(cover, next_cover, side, breeze)
      air.carry(tray, neighbor, gas * rate / 1000)
    }

    // This rounds up, or the last few units would stay for ever.
    air.carry(tray, none, (gas * escape_rate(cover, breeze)).ceil_div(1000))
  }
}
