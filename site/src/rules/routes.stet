// Where the monkey can go. He hops between spots, which are the trays, the beam above them, and
// the post on each side.
import ./drift { Cover }
import ./grid { Tray }

const width = grid.columns + 2
const spot_count = width * (grid.rows + 1)

pub type Spot = Int where 0 <= it < spot_count

// These count as a tray's do, so the beam is row -1 and the left post is column -1.
pub fn column_of(spot: Spot) -> Int { spot % width - 1 }
pub fn row_of(spot: Spot) -> Int { spot / width - 1 }

pub fn spot_of(tray: Tray) -> Spot {
  claim column_of(result) == grid.column_of(tray) and row_of(result) == grid.row_of(tray)

  (grid.row_of(tray) + 1) * width + grid.column_of(tray) + 1
}

// He'd fall through a gap, and a paper bag would rustle and give him away.
fn is_foothold(covers: [Cover], spot: Spot) -> Bool {
  claim if covers.size == grid.tray_count {
    result == every under: Tray { spot_of(under) != spot or covers[under] is not :bag | :gap }
  }

  tray = grid.tray_at(column_of(spot), row_of(spot)) else return true
  covers.get(tray) is some(:bare | :cloth)
}

pub spec fn can_hop(covers: [Cover], from: Spot, to: Spot) -> Bool {
  distance = (column_of(from) - column_of(to)).abs() + (row_of(from) - row_of(to)).abs()
  distance == 1 and is_foothold(covers, to)
}

pub spec fn is_route(covers: [Cover], route: [Spot], from: Spot, to: Spot) -> Bool {
  route.size > 0
    and route[0] == from
    and route[route.size - 1] == to
    and every k in 1..route.size { can_hop(covers, route[k - 1], route[k]) }
}

pub spec fn is_reachable(covers: [Cover], from: Spot, to: Spot) -> Bool {
  any route: List<Spot> { is_route(covers, route, from, to) }
}

fn hops_from(covers: [Cover], from: Spot) -> List<Spot> {
  claim every to: Spot { result.has(to) == can_hop(covers, from, to) }

  var nearby = List<Spot>()
  if from % width > 0 { nearby.push(from - 1) }
  if from % width < width - 1 { nearby.push(from + 1) }
  if from >= width { nearby.push(from - width) }
  if from + width < spot_count { nearby.push(from + width) }
  nearby.filter(spot => is_foothold(covers, spot))
}

// A shortest route to each spot, which is empty if there's no way there.
pub fn routes_from(covers: [Cover], start: Spot) -> List<List<Spot>> {
  claim are_routes(covers, result, start)
  claim every to: Spot { result[to].is_empty() != is_reachable(covers, start, to) }

  var routes = List.filled(spot_count, List<Spot>())
  routes[start] = [start]
  var waiting: List<Spot> = [start]
  while not waiting.is_empty() {
    invariant are_routes(covers, routes, start)
    invariant every spot in waiting { not routes[spot].is_empty() }
    invariant every spot: Spot { waiting.has(spot) or leads_nowhere_new(covers, routes, spot) }
    decreases (unfound(routes), waiting.size)

    from = waiting.remove(0)
    waiting.extend(extend_routes(edit routes, covers, start, from))
  }

  prove every to: Spot {
    every route: List<Spot> {
      if is_route(covers, route, start, to) { not routes[to].is_empty() }
    }
  } by {
    stays_among_found(covers, routes, route, route.size - 1)
  }

  routes
}

// Gives a route to each spot that's one hop on and had none, and returns those spots.
fn extend_routes(
  edit routes: List<List<Spot>>,
  covers: [Cover],
  start: Spot,
  from: Spot,
) -> List<Spot> {
  proved require are_routes(covers, routes, start) and not routes[from].is_empty()
  claim are_routes(covers, routes, start) and leads_nowhere_new(covers, routes, from)
  claim every spot: Spot {
    routes[spot].is_empty() == ((old routes)[spot].is_empty() and not result.has(spot))
  }

  claim result.is_empty() == (unfound(routes) == unfound(old routes))
  claim unfound(routes) <= unfound(old routes)

  route = copy routes[from]
  fresh = hops_from(covers, from).filter(to => routes[to].is_empty())
  for done, to in fresh {
    invariant every spot: Spot {
      routes[spot].is_empty() == ((old routes)[spot].is_empty() and not fresh[..done].has(spot))
    }

    routes[to] = route + [to]
  }

  fresh
}

spec fn unfound(routes: [List<Spot>]) -> Int { routes.count(route => route.is_empty()) }

spec fn are_routes(covers: [Cover], routes: [List<Spot>], start: Spot) -> Bool {
  routes.size == spot_count and not routes[start].is_empty() and every to: Spot {
    routes[to].is_empty() or is_route(covers, routes[to], start, to)
  }
}

spec fn leads_nowhere_new(covers: [Cover], routes: [List<Spot>], from: Spot) -> Bool {
  routes[from].is_empty() or every to: Spot {
    if can_hop(covers, from, to) { not routes[to].is_empty() }
  }
}

// If no hop leads out of the spots that were found, then no number of hops does.
proof fn stays_among_found(covers: [Cover], routes: [List<Spot>], route: [Spot], hops: Int) {
  require routes.size == spot_count and 0 <= hops < route.size and not routes[route[0]].is_empty()
  require every spot: Spot { leads_nowhere_new(covers, routes, spot) }
  require every k in 1..route.size { can_hop(covers, route[k - 1], route[k]) }
  claim not routes[route[hops]].is_empty()

  if hops > 0 { stays_among_found(covers, routes, route, hops - 1) }
}
