test "every usual value is one that its slider can reach" {
  (fruit, estimate) = (each(Fruit.all), each(Estimate.all))
  for preserve in fruit.preserves() {
    usual = Estimates { fruit, preserve, adjustments: Map() }.usual(estimate)
    expect estimate.least <= usual <= estimate.most
    expect (usual - estimate.least) % estimate.step == 0
  }
}

test "a jelly has its own recipe" {
  jelly = Estimates { fruit: :apricot, preserve: :jelly, adjustments: Map() }
  expect jelly.recipe() == Recipe { sugar: 750, water: 0, lemon: 30, percent_boiled_off: 30 }
}

test "an adjustment replaces the usual value, within its range" {
  var jam = Estimates { fruit: :apricot, preserve: :jam, adjustments: Map() }
  jam.adjustments[:sugar] = 650
  jam.adjustments[:lemon] = 9000
  expect jam.recipe() == Recipe { sugar: 650, water: 100, lemon: 150, percent_boiled_off: 25 }
}

test "at every stop of the water slider, the guess is at a stop of its own, and never falls" {
  var jelly = Estimates { fruit: each(Fruit.all), preserve: :jelly, adjustments: Map() }
  expect jelly.get(:juice) == jelly.usual(:juice)
  var previous = 0
  for water in 0..=3000 by 50 {
    jelly.adjustments[:simmering_water] = water
    juice = jelly.get(:juice)
    expect previous <= juice <= 1000 + water and juice % Estimate.juice.step == 0
    previous = juice
  }
}
