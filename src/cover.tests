type Small = Int where 0 <= it <= 9
type Few = List<(Small, Small, Small)> where 1 <= it.size <= 8

test "a run has to fit in every resource at once" {
  usual = Amounts { memory: 10, files: 10, cpu: 10 }
  demands = [usual, usual, Amounts { ..usual, memory: 90 }, Amounts { ..usual, cpu: 20 }]
  expect cheapest(demands, 2) == usual
  expect cheapest(demands, 3) == Amounts { ..usual, cpu: 20 }
  expect cheapest(demands, 4) == Amounts { memory: 90, files: 10, cpu: 20 }
}

test "no limits that cover as many runs are cheaper" (drawn: Few, pick: u8) {
  demands = drawn.map(((memory, files, cpu)) => Amounts { memory, files, cpu })
  count = Int(pick) % demands.size + 1
  prices = Prices.for_usage(demands.map(demand => (demand, Size(1))))
  found = cheapest(demands, count)
  expect demands.count(demand => demand.fits_in(found)) >= count

  for memory in 0..=9 {
    for files in 0..=9 {
      for cpu in 0..=9 {
        other = Amounts { memory, files, cpu }
        if demands.count(demand => demand.fits_in(other)) >= count {
          expect prices.of(found) <= prices.of(other)
        }
      }
    }
  }
}
