import ../rules/opening { opening_market }
import ./haze { Haze }

test "motes show only where there's gas" {
  gas = Haze(opening_market().stall).field()
  shown = List.filled_by(1000, k => reborn(u32(k * 3), gas)).filter(mote => mote.size > 0)
  expect shown.count(mote => mote.at.x < 6) > 200
  expect shown.count(mote => mote.at.x > 10) == 0
}

test "a mote rides down from the thick gas to the thin, and goes with the breeze" {
  gas = Haze(opening_market().stall).field()

  // How far to the right a mote goes in a second, from where the gas starts to thin out.
  ends = [F32(-3), 0, 3].map(breeze => {
    var motes = gpu.Buffer.of([Mote { at: vec2(5, 1.5), age: 0, size: 1, seed: 0 }])
    for _ in 0..10 { step(edit motes, gas, Setting { breeze }, 0.1) }
    motes.items()[0].at.x - 5
  })

  expect ends[1] > 0.1 and ends[0] < ends[1] - 0.3 and ends[2] > ends[1] + 0.3
}
