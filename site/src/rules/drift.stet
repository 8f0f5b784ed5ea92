// How the gas moves in one tick. Each rate is in thousandths of the gas that a tray holds.
import ./air { Air }
import ./grid { Side, Tray, beside, tray_count }

// What has been done to a tray. A gap is a tray whose slats have been opened to the breeze.
pub type Cover = bare | cloth | bag | gap

// A positive breeze blows to the right.
pub type Breeze = Int where -3 <= it <= 3

type Rate = Int where 0 <= it <= 1000

// Bags that touch make one large bag, and cloths that touch make a tunnel.
table spread_rate(from: Cover, to: Cover) -> Rate {
  :bag   | :bag   => 180
  :bag   | _      => 2
  _      | :bag   => 2
  :cloth | :cloth => 180
  :cloth | :bare  => 20
  _      | _      => 45
}

// The breeze only pushes gas that's out in the open, and can't push it into a bag.
fn push_rate(from: Cover, to: Cover, side: Side, breeze: Breeze) -> Rate {
  if from is :cloth | :bag or to is :bag { 0 } else { max(side.across * breeze, 0) * 14 }
}

fn escape_rate(cover: Cover, breeze: Breeze) -> Rate {
  match cover {
    :bare => 45 + 4 * breeze.abs()
    :cloth => 8
    :bag => 12
    :gap => 500 + 80 * breeze.abs()
  }
}

pub fn drift(edit air: Air, covers: [Cover], breeze: Breeze) {
  require covers.size == tray_count
  claim air.released == old air.released
  claim air.blown_away >= old air.blown_away
  claim every tray: Tray { air.gas[tray] == drifted(old air.gas, covers, breeze, tray) }

  // Gas moves no farther than the next tray.
  claim every tray: Tray {
    if has_no_gas_beside(old air.gas, tray) { air.gas[tray] <= (old air.gas)[tray] }
  }

  // Every share is taken from the gas as it was, so the order of the trays makes no difference.
  before = copy air.gas
  for tray in 0..tray_count {
    invariant every other: Tray {
      air.gas[other] == drifted_so_far(before, covers, breeze, other, tray)
    }

    let_out(edit air, before, covers, breeze, tray)
  }
}

// Sends off one tray's shares of the gas that it held as the tick began.
fn let_out(edit air: Air, before: [Size], covers: [Cover], breeze: Breeze, from: Tray) {
  proved require before.size == tray_count and covers.size == tray_count
  proved require before[from] <= air.gas[from]
  claim air.released == old air.released and air.blown_away >= old air.blown_away
  claim every tray: Tray {
    air.gas[tray]
      == (old air.gas)[tray]
        - (if tray == from { outflow(before, covers, breeze, from) } else { 0 })
        + Side.all.sum(side => flow_to(before, covers, breeze, from, side, tray))
  }

  proof shares_fit(before, covers, breeze, from)
  (gas, cover) = (before[from], covers[from])
  for side in Side.all {
    neighbor = beside(from, side)
    next_cover = if neighbor is some(next) { covers[next] } else { Cover.bare }
    rate = spread_rate(cover, next_cover) + push_rate(cover, next_cover, side, breeze)
    air.carry(from, neighbor, gas * rate / 1000)
  }

  // This rounds up, or the last few units would stay for ever.
  air.carry(from, none, (gas * escape_rate(cover, breeze)).ceil_div(1000))
}

// ## What the claims mean

// A tray keeps what doesn't flow out of it, and gains what its four neighbors send its way.
pub spec fn drifted(gas: [Size], covers: [Cover], breeze: Breeze, tray: Tray) -> Int {
  require gas.size == tray_count and covers.size == tray_count

  drifted_so_far(gas, covers, breeze, tray, tray_count)
}

// The same, when only the first `done` trays have sent their shares.
spec fn drifted_so_far(gas: [Size], covers: [Cover], breeze: Breeze, tray: Tray, done: Int) -> Int {
  require gas.size == tray_count and covers.size == tray_count

  gas[tray]
    - (if tray < done { outflow(gas, covers, breeze, tray) } else { 0 })
    + inflow(gas, covers, breeze, beside(tray, :left), :right, done)
    + inflow(gas, covers, breeze, beside(tray, :right), :left, done)
    + inflow(gas, covers, breeze, beside(tray, :above), :below, done)
    + inflow(gas, covers, breeze, beside(tray, :below), :above, done)
}

spec fn inflow(
  gas: [Size],
  covers: [Cover],
  breeze: Breeze,
  neighbor: Tray?,
  side: Side,
  done: Int,
) -> Int {
  require gas.size == tray_count and covers.size == tray_count

  if neighbor is some(from) and from < done { flow(gas, covers, breeze, from, side) } else { 0 }
}

spec fn outflow(gas: [Size], covers: [Cover], breeze: Breeze, from: Tray) -> Int {
  require gas.size == tray_count and covers.size == tray_count

  flow(gas, covers, breeze, from, :left)
    + flow(gas, covers, breeze, from, :right)
    + flow(gas, covers, breeze, from, :above)
    + flow(gas, covers, breeze, from, :below)
    + (gas[from] * escape_rate(covers[from], breeze)).ceil_div(1000)
}

spec fn flow_to(
  gas: [Size],
  covers: [Cover],
  breeze: Breeze,
  from: Tray,
  side: Side,
  to: Tray,
) -> Int {
  require gas.size == tray_count and covers.size == tray_count

  if beside(from, side) == to { flow(gas, covers, breeze, from, side) } else { 0 }
}

spec fn flow(gas: [Size], covers: [Cover], breeze: Breeze, from: Tray, side: Side) -> Int {
  require gas.size == tray_count and covers.size == tray_count
  claim result >= 0

  gas[from] * flow_rate(covers, from, side, breeze) / 1000
}

// What lies beyond the edge of the display counts as bare.
spec fn flow_rate(covers: [Cover], tray: Tray, side: Side, breeze: Breeze) -> Rate {
  require covers.size == tray_count

  next_cover = if beside(tray, side) is some(next) { covers[next] } else { Cover.bare }
  spread_rate(covers[tray], next_cover) + push_rate(covers[tray], next_cover, side, breeze)
}

spec fn has_no_gas_beside(gas: [Size], tray: Tray) -> Bool {
  require gas.size == tray_count

  every side: Side {
    if beside(tray, side) is some(next) { gas[next] == 0 }
  }
}

// No tray is asked for more gas than it holds.
proof fn shares_fit(gas: [Size], covers: [Cover], breeze: Breeze, from: Tray) {
  require gas.size == tray_count and covers.size == tray_count
  claim outflow(gas, covers, breeze, from) <= gas[from]
}

// The breeze only helps gas that's going its way, and never into a bag or out from under a cover.
pub proof fn breeze_pushes_downwind(covers: [Cover], from: Tray, side: Side, breeze: Breeze) {
  require covers.size == tray_count

  spec is_downwind = side == :right and breeze > 0 or side == :left and breeze < 0
  spec is_sheltered =
    covers[from] is :cloth | :bag or (beside(from, side) is some(to) and covers[to] == :bag)
  spec extra = flow_rate(covers, from, side, breeze) - flow_rate(covers, from, side, 0)
  claim if is_downwind and not is_sheltered { extra > 0 } else { extra == 0 }
}

// A stronger breeze takes more from a tray that's open, and no more from one that's covered.
pub proof fn breeze_airs_open_trays(cover: Cover, gentle: Breeze, strong: Breeze) {
  require gentle.abs() < strong.abs()

  spec extra = escape_rate(cover, strong) - escape_rate(cover, gentle)
  claim if cover is :bare | :gap { extra > 0 } else { extra == 0 }
}
