import ./grid { Tray }

const middle = 29

// The air some ticks after a puff of 10,000 units in the middle tray.
fn after_puff(ticks: Int, covered: [(Tray, Cover)], breeze: Breeze = 0) -> Air {
  var air = Air(), covers = List.filled(tray_count, Cover.bare)
  for (tray, cover) in covered { covers[tray] = cover }
  air.release(middle, 10_000)
  for _ in 0..ticks { drift(edit air, covers, breeze) }
  air
}

test "in still air, a tick spreads gas evenly to the four neighbors and no farther" {
  air = after_puff(1, [])
  expect [17, 28, 30, 41].map(tray => air.gas[tray]) == [450, 450, 450, 450]
  expect air.gas.count(gas => gas > 0) == 5
  expect air.blown_away == 450
}

test "the breeze carries gas downwind" {
  (rightward, leftward) = (after_puff(5, [], breeze: 3), after_puff(5, [], breeze: -3))
  expect rightward.gas[middle + 1] > rightward.gas[middle - 1]
  expect leftward.gas[middle - 1] == rightward.gas[middle + 1]
}

test "bags that touch share their gas, and keep it from the trays outside" {
  air = after_puff(12, [(middle, :bag), (middle + 1, :bag)])
  expect air.gas[middle + 1] > 3500
  expect air.gas[middle - 1] < 100
}

test "a strip of cloth leads gas to its far end" {
  strip = List.filled_by(4, k => (Tray(middle + k), Cover.cloth))
  expect after_puff(12, strip).gas[middle + 3] > 10 * after_puff(12, []).gas[middle + 3]
}

test "a gap shelters the tray behind it" {
  expect 3 * after_puff(12, [(middle + 1, :gap)]).gas[middle + 2]
    < 2 * after_puff(12, []).gas[middle + 2]
}

test "whatever the covers, all the gas blows away in the end" (
  covered: List<(Tray, Cover)>,
  breeze: Breeze,
) {
  expect after_puff(600, covered, breeze: breeze).blown_away == 10_000
}

test "no tray is asked for more gas than it has" {
  (own, others) = (each(Cover.all), each(Cover.all))
  covered =
    List.filled_by(tray_count, tray => (Tray(tray), if tray == middle { own } else { others }))
  expect after_puff(1, covered, breeze: each(-3..=3)).gas[middle] > 0
}
