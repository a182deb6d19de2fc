const pan = Pan { capacity: 6000, fill_percent: 40 }

expect pan.room() == 2400

test "a measured pan is rounded down" {
  // A cylinder that's 24 cm across and 14 cm deep holds 6,333 ml.
  expect capacity_of(240, 140) == 6300
}

test "fruit is simmered in as few lots as fit" {
  expect pan.simmer_lots(3000, 500) == Lots { count: 1, fruit: 3000, water: 1500 }
  expect pan.simmer_lots(3001, 500) == Lots { count: 2, fruit: 1501, water: 750 }
  expect pan.simmer_lots(0, 500).count == 0
}
