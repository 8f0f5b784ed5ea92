import random
import ./grid { Tray }

const middle = 29

// The air some ticks after a puff of 10,000 units in the middle tray.
fn after_puff(ticks: Int, covered: [(Tray, Cover)], breeze: Breeze = 0) -> Air {
  var air = Air(), covers = List.filled(tray_count, Cover.bare)
  for (tray, cover) in covered { covers[tray] = cover }
  air.release(middle, 10_000)
  for _ in 0..ticks { drift(edit air, covers, breeze) }
  air
}

test "in still air, a tick spreads gas evenly to the four neighbors and no farther" {
  air = after_puff(1, [])
  expect [17, 28, 30, 41].map(tray => air.gas[tray]) == [450, 450, 450, 450]
  expect air.gas.count(gas => gas > 0) == 5
  expect air.blown_away == 450
}

test "the breeze carries gas downwind" {
  (rightward, leftward) = (after_puff(5, [], breeze: 3), after_puff(5, [], breeze: -3))
  expect rightward.gas[middle + 1] > rightward.gas[middle - 1]
  expect leftward.gas[middle - 1] == rightward.gas[middle + 1]
}

test "bags that touch share their gas, and keep it from the trays outside" {
  air = after_puff(12, [(middle, :bag), (middle + 1, :bag)])
  expect air.gas[middle + 1] > 3500
  expect air.gas[middle - 1] < 100
}

test "the breeze takes more from a gap the harder it blows, whichever way" {
  (breeze, lost) = each((0, 5000), (1, 5800), (-1, 5800), (3, 7400), (-3, 7400))
  expect after_puff(1, [(middle, :gap)], breeze: breeze).blown_away == lost
}

test "the breeze pushes no gas into a bag, or out from under a bag or a cloth" {
  breeze = each(-3..=3)
  outside = after_puff(1, [(middle - 1, :bag), (middle + 1, :bag)], breeze: breeze)
  expect outside.gas[middle - 1] == 20 and outside.gas[middle + 1] == 20
  covered = [(Tray(middle), each(Cover.bag, Cover.cloth))]
  expect after_puff(1, covered, breeze: breeze).gas == after_puff(1, covered).gas
}

test "a strip of cloth leads gas to its far end" {
  strip = List.filled_by(4, k => (Tray(middle + k), Cover.cloth))
  expect after_puff(12, strip).gas[middle + 3] > 10 * after_puff(12, []).gas[middle + 3]
}

test "a gap shelters the tray behind it" {
  expect 3 * after_puff(12, [(middle + 1, :gap)]).gas[middle + 2]
    < 2 * after_puff(12, []).gas[middle + 2]
}

test "whatever the covers, all the gas blows away in the end" (
  covered: List<(Tray, Cover)>,
  breeze: Breeze,
) {
  expect after_puff(600, covered, breeze: breeze).blown_away == 10_000
}

test "no tray is asked for more gas than it has" {
  (own, others) = (each(Cover.all), each(Cover.all))
  covered =
    List.filled_by(tray_count, tray => (Tray(tray), if tray == middle { own } else { others }))
  expect after_puff(1, covered, breeze: each(-3..=3)).gas[middle] > 0
}

// ## A plain model, which shares no rate or helper with the code

// These are thousandths, in the order bare, cloth, bag, gap. A row is the cover that gas leaves.
const plain_spread = [[45, 45, 2, 45], [20, 180, 2, 45], [2, 2, 180, 2], [45, 45, 2, 45]]
const plain_push = [[14, 14, 0, 14], [0, 0, 0, 0], [0, 0, 0, 0], [14, 14, 0, 14]]
const plain_escape = [45, 8, 12, 500]
const plain_gust = [4, 0, 0, 80]

fn plain_drift(gas: [Size], covers: [Cover], breeze: Int) -> List<Int> {
  var after = gas.map(units => Int(units))
  for from in 0..72 {
    cover = Int(covers[from])
    after[from] -= (gas[from] * (plain_escape[cover] + plain_gust[cover] * breeze.abs()) + 999)
      / 1000
    for (across, down) in [(-1, 0), (1, 0), (0, -1), (0, 1)] {
      (x, y) = (from % 12 + across, from / 12 + down)
      is_inside = 0 <= x < 12 and 0 <= y < 6
      next = if is_inside { Int(covers[y * 12 + x]) } else { 0 }
      tailwind = max(across * breeze, 0)
      moved = gas[from] * (plain_spread[cover][next] + plain_push[cover][next] * tailwind) / 1000
      after[from] -= moved
      if is_inside { after[y * 12 + x] += moved }
    }
  }

  after
}

test "the gas drifts as the plain model's does" (seed: u32, breeze: Breeze) {
  var dice = random.new(seed), air = Air(), covers = List<Cover>()
  for tray in 0..tray_count {
    covers.push(Cover.all[dice.below(4)])
    air.release(tray, dice.below(5000))
  }

  expected = plain_drift(air.gas, covers, breeze)
  drift(edit air, covers, breeze)
  expect air.gas.map(units => Int(units)) == expected
}
