type SmallCapacity = Int where 2 <= it <= 9

test "halving a full ring adds up neighbors, wherever its anchor is" {
  var counters = Counters(5)
  counters.reach(each(-3..2))
  for index in -3..2 {
    counters.reach(index)
    counters.add(index, Int(10).pow(index + 3))
  }

  counters.halve()
  expect counters.first == -2 and counters.counts() == [1, 110, 11_000]
  expect counters.slots.sum() == 11_111
}

test "counters agree with a list of indexes" (capacity: SmallCapacity, indexes: List<i8>) {
  var counters = Counters(capacity), model = List<Int>()
  for drawn in indexes {
    halvings = counters.halvings_to_reach(drawn)
    model.push(drawn)
    for _ in 0..halvings {
      expect model.any(high => model.any(low => high - low >= capacity))
      model = model.map(index => index.floor_div(2))
      counters.halve()
    }

    counters.reach(Int(drawn) >> halvings)
    counters.add(Int(drawn) >> halvings, 1)
    expect model.min() == counters.first and model.max() == counters.end - 1
    for index in counters.first - 1..=counters.end {
      expect counters.get(index) == model.count(other => other == index)
    }
  }
}
