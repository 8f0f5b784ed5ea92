import ../testing/visits { visit_at }

test "the picture's breeze blows the way that the day's is chalked up" {
  (date, breeze) = each((1, F32(-1)), (2, F32(1)))
  var visit = Session.empty()
  while visit.market.date() < date { visit.pass(0.3) }
  var scene = Scene(visit)
  for _ in 0..20 { scene.follow(visit, Hand(), none, 0.25) }
  expect (scene.setting.breeze - breeze).abs() < 0.05 and scene.setting.blown * breeze > 3
}

test "in a stall that comes back, sold and stolen fruit starts where it belongs" {
  // There are full baskets at the counter on Monday morning, and a stolen banana on Tuesday.
  visit = visit_at(each(8 * calendar.hour, calendar.day + 13 * calendar.hour + 3))
  var scene = Scene(visit)
  scene.follow(visit, Hand(), none, 0.02)
  carried = scene.places(visit, Hand()).filter(place => not place.is_in_tray)
  expect not carried.is_empty()
  for place in carried {
    expect scene.fruit.loose().any(piece => (piece.at - place.at).length() < 0.01)
  }
}
