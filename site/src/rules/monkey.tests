import random
import ./drift { Breeze, Cover }
import ./fruit { Kind }

const banana_tray = 38
const pear_tray = 21

// A ripe banana far from the perch, and a green pear close to it.
fn tempting_stall() -> Stall {
  var stall = Stall()
  expect stall.lay(banana_tray, :banana) and stall.lay(pear_tray, :pear)
  while stall.trays[banana_tray]?.stage() != :ripe { stall.tick(0) }
  stall
}

fn surround_banana(edit stall: Stall, cover: Cover) {
  for tray in [26, 37, 39, 50] { expect stall.set_cover(tray, cover) }
}

fn raid(edit monkey: Monkey, edit stall: Stall) {
  monkey.tick(edit stall, 12 * hour)
  while monkey.errand is :prowling(_) { monkey.tick(edit stall, 0) }
}

test "he passes the nearer fruit for the one that smells stronger, and takes it home" {
  var stall = tempting_stall(), monkey = Monkey()
  expect stall.set_cover(banana_tray, :cloth)
  raid(edit monkey, edit stall)
  expect stall.trays[banana_tray] is none and stall.trays[pear_tray] is not none
  for _ in 0..14 { monkey.tick(edit stall, 0) }
  expect monkey.spot == perch and monkey.thefts == 1
  expect monkey.errand is :eating(loot, _) and loot.kind == :banana
}

test "he settles for the pear when the banana is walled off" {
  var stall = tempting_stall(), monkey = Monkey()
  surround_banana(edit stall, each(Cover.gap, Cover.bag))
  raid(edit monkey, edit stall)
  expect stall.trays[banana_tray] is not none and stall.trays[pear_tray] is none
}

test "he gives up if all the fruit is bagged, even under his feet" {
  var stall = tempting_stall(), monkey = Monkey()
  while monkey.spot != spot_of(banana_tray) { monkey.tick(edit stall, 12 * hour) }
  expect stall.set_cover(banana_tray, :bag) and stall.set_cover(pear_tray, :bag)
  for _ in 0..20 { monkey.tick(edit stall, 0) }
  expect monkey.thefts == 0 and monkey.spot == perch
}

test "if he's walled in, he eats where he is, and goes home once he's let out" {
  var stall = tempting_stall(), monkey = Monkey()
  raid(edit monkey, edit stall)
  surround_banana(edit stall, :gap)
  for _ in 0..40 { monkey.tick(edit stall, 0) }
  expect monkey.spot == spot_of(banana_tray) and monkey.errand is :resting
  surround_banana(edit stall, :bare)
  for _ in 0..14 { monkey.tick(edit stall, 0) }
  expect monkey.spot == perch
}

test "an empty stall has nothing to pick, and a tie doesn't make him dither" {
  var stall = Stall(), monkey = Monkey()
  expect monkey.pick(stall) is none
  expect stall.lay(60, :orange) and stall.lay(71, :orange)
  raid(edit monkey, edit stall)
  expect monkey.thefts == 1
}

// Where he is at each tick of the noon raid, on a stall with just two fruits of one kind and age.
fn prowl_between(one: Tray, other: Tray, kind: Kind, age: Int, breeze: Breeze) -> List<Spot> {
  var stall = Stall(), monkey = Monkey(), trail = List<Spot>()
  for tray in [one, other] { _ = stall.lay(tray, kind) }
  for _ in 0..age { stall.tick(breeze) }
  monkey.tick(edit stall, 12 * hour)
  while monkey.thefts == 0 and trail.size < calendar.day {
    stall.tick(breeze)
    monkey.tick(edit stall, 0)
    trail.push(monkey.spot)
  }

  trail
}

test "he doesn't hop to and fro between two apples whose scents take turns to lead by a unit" {
  expect prowl_between(61, 7, :apple, 1711, 0).size <= 4 * hour
}

test "however close two scents are, he gets a fruit, and doubles back at most once an hour" (
  seed: u32,
) {
  set_time_limit(120s)
  var dice = random.new(seed)
  (one, other) = (dice.below(grid.tray_count), dice.below(grid.tray_count))
  (kind, age, breeze) = (Kind.all[dice.below(4)], dice.below(2400), dice.below(7) - 3)
  trail = prowl_between(one, other, kind, age, breeze)
  var turns = List<Int>()
  for tick in 2..trail.size {
    if trail[tick] == trail[tick - 2] and trail[tick] != trail[tick - 1] { turns.push(tick) }
  }

  expect trail.size < calendar.day
  expect turns.all(turn => turns.all(next => next <= turn or next >= turn + hour))
}

test "he turns at once from a fruit that's bagged, and within the hour for a stronger scent" {
  var stall = tempting_stall(), monkey = Monkey()
  for _ in 0..2 { monkey.tick(edit stall, 12 * hour) }
  expect monkey.chase(stall)?.tray == banana_tray
  var bagged = copy stall
  expect bagged.set_cover(banana_tray, :bag) and monkey.chase(bagged)?.tray == pear_tray

  stall.exchange(banana_tray, 60)
  expect stall.lay(banana_tray, :orange)
  for _ in 0..calendar.day { stall.tick(0) }
  for _ in 0..hour { monkey.tick(edit stall, 0) }
  expect monkey.chase(stall)?.tray == 60
}
