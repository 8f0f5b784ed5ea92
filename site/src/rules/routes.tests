fn covers_with(trays: [Tray], cover: Cover) -> List<Cover> {
  List.filled_by(grid.tray_count, tray => if trays.has(tray) { cover } else { Cover.bare })
}

test "on a bare display, each route is as short as it could be" (from: Spot, to: Spot) {
  distance = (column_of(from) - column_of(to)).abs() + (row_of(from) - row_of(to)).abs()
  expect routes_from(covers_with([], :bare), from)[to].size == distance + 1
}

test "a ring of gaps or bags shuts a tray off, and a ring of cloths doesn't" {
  cover = each(Cover.gap, Cover.bag, Cover.cloth)
  route = routes_from(covers_with([17, 28, 30, 41], cover), 0)[spot_of(29)]
  expect route.is_empty() == (cover != :cloth)
}

test "a route goes down a post to get round a wall" {
  top_row = List.filled_by(grid.columns, column => Tray(column))
  route = routes_from(covers_with(top_row, :bag), 1)[spot_of(12)]
  expect route.map(spot => (column_of(spot), row_of(spot)))
    == [(0, -1), (-1, -1), (-1, 0), (-1, 1), (0, 1)]
}

test "among bags and gaps, no hop would shorten a route" (
  covered: List<(Tray, Cover)>,
  start: Spot,
) {
  var covers = covers_with([], :bare)
  for (tray, cover) in covered { covers[tray] = cover }
  routes = routes_from(covers, start)
  expect routes[start] == [start]
  for from, route in routes {
    if route.is_empty() { continue }
    for to in hops_from(covers, from) { expect routes[to].size <= route.size + 1 }
  }
}
