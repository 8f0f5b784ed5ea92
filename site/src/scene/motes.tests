import ../rules/opening { opening_market }
import ./haze { Haze }

test "motes show only where there's gas" {
  gas = Haze(opening_market().stall).field()
  shown = List.filled_by(1000, k => reborn(u32(k * 3), gas)).filter(mote => mote.size > 0)
  expect shown.count(mote => mote.at.x < 6) > 200
  expect shown.count(mote => mote.at.x > 10) == 0
}
