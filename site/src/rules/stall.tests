// The tick at which each tray's fruit first becomes ripe.
fn ripening_times(take stall: Stall, watched: [Tray]) -> List<Int> {
  var times = List.filled(watched.size, 0)
  for tick in 1..3000 {
    stall.tick(0)
    for k, tray in watched {
      if times[k] == 0 and stall.trays[tray]?.stage() == :ripe { times[k] = tick }
    }

    if not times.has(0) { break }
  }

  times
}

fn pear_beside(neighbor: Kind, cover: Cover) -> Int {
  var stall = Stall()
  expect stall.lay(29, :pear) and stall.lay(30, neighbor)
  for tray in 29..=30 { _ = stall.set_cover(tray, cover) }
  ripening_times(stall, [29])[0]
}

test "a banana ripens a pear, sooner under a cloth and soonest in a bag" {
  expect pear_beside(:banana, :bare) < pear_beside(:orange, :bare)
  expect pear_beside(:banana, :cloth) < pear_beside(:banana, :bare)
  expect pear_beside(:banana, :bag) < pear_beside(:banana, :cloth)
}

test "ripeness crosses a bed of pears as a wave" {
  var stall = Stall()
  for tray in 0..tray_count {
    expect stall.lay(tray, if grid.column_of(tray) == 0 { :banana } else { :pear })
  }

  times = ripening_times(stall, [25, 26, 27, 28, 29, 30])
  for k in 1..times.size { expect times[k - 1] + 20 < times[k] }
}

test "fruit can't be laid on other fruit or over a gap, or be moved to one" {
  var stall = Stall()
  expect stall.lay(0, :pear) and stall.set_cover(1, :gap)
  expect not stall.lay(0, :banana) and not stall.lay(1, :banana)
  expect not stall.set_cover(0, :gap)
  stall.exchange(0, 1)
  expect stall.trays[0]?.kind == :pear
  stall.exchange(0, 2)
  expect stall.trays[0] is none and stall.trays[2]?.kind == :pear
}

test "a ribbon goes with its fruit, and the gas and the ripening take no notice of it" {
  var plain = Stall()
  expect plain.lay(29, :banana) and plain.lay(30, :pear)
  var marked = copy plain
  for tray in [29, 31] { marked.set_ribbon(tray, true) }
  plain.exchange(29, 30)
  marked.exchange(29, 30)
  for _ in 0..1000 {
    plain.tick(1)
    marked.tick(1)
  }

  expect grid.all_trays().filter(tray => marked.has_ribbon(tray)) == [30]
  marked.set_ribbon(30, false)
  expect marked == plain
}
