fn ticks_to_ripen(kind: Kind, gas: Size) -> Int {
  var fruit = Fruit { id: 0, kind }
  while not fruit.stage().is_for_sale { fruit = fruit.after_tick(gas) }
  fruit.age
}

test "a new fruit hasn't begun to ripen" {
  expect Fruit { id: 0, kind: each(Kind.all) }.ripeness() == 0
}

test "every fruit ripens by age alone, and much sooner in gas" {
  kind = each(Kind.all)
  expect 3 * ticks_to_ripen(kind, 1000) < ticks_to_ripen(kind, 0)
}

test "gas beyond the largest dose makes no difference" {
  expect ticks_to_ripen(:pear, 50_000) == ticks_to_ripen(:pear, largest_dose)
}

test "a fruit passes through every stage in order" {
  var fruit = Fruit { id: 0, kind: each(Kind.all) }, seen = List<Stage>()
  for _ in 0..1000 {
    if seen.last() != fruit.stage() { seen.push(fruit.stage()) }
    fruit = fruit.after_tick(largest_dose)
  }

  expect seen == Stage.all
}

test "a banana gives off more gas as it ripens, and less once it has spoiled" {
  ages: [Size; 4] = [400, 700, 1400, 3000]
  expect ages.map(age => Fruit { id: 0, kind: :banana, age }.gas_given_off()) == [0, 76, 120, 30]
}

test "at their best, bananas give off the most gas, then apples and pears, and oranges none" {
  given = Kind.all.map(kind => {
    var fruit = Fruit { id: 0, kind }
    while fruit.stage() != :best { fruit = fruit.after_tick(0) }
    fruit.gas_given_off()
  })

  expect given == [120, 60, 80, 0]
}
