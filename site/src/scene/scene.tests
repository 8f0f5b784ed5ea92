test "the picture's breeze blows the way that the day's is chalked up" {
  (date, breeze) = each((1, F32(-1)), (2, F32(1)))
  var visit = Session.empty()
  while visit.market.date() < date { visit.pass(0.3) }
  var scene = Scene(visit)
  for _ in 0..20 { scene.follow(visit, Hand(), none, 0.25) }
  expect (scene.setting.breeze - breeze).abs() < 0.05 and scene.setting.blown * breeze > 3
}
