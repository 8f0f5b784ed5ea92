// How many of 10,000 points in a tray are the color of a freckle.
fn freckled_points(kind: Kind, ripeness: F32) -> Int {
  var count = 0
  for point in 0..10_000 {
    var paint = Paint { pixel: 0.01 }
    Look { kind, ripeness, seed: 7 }.paint(
      edit paint,
      vec2(F32(point % 100), F32(point / 100)) / 100 - 0.5,
    )
    color = paint.color
    if color.a > 0.99 and color.b < color.g < color.r < 0.22 { count += 1 }
  }

  count
}

test "fruit grows brown freckles while it's still for sale, and is browner still once spoiled" {
  kind = each(Kind.all)
  expect freckled_points(kind, 0.8) > freckled_points(kind, 0.5) + 20
  expect freckled_points(kind, 0.95) > freckled_points(kind, 0.8) + 500
}
