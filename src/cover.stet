// Finds the cheapest limits that are enough for a given number of runs. A run has to fit in all
// three resources at once, so a percentile of each one by itself wouldn't do.
import ./amounts { Amount, Amounts, join_all }
import ./prices { Prices }

pub fn cheapest(demands: [Amounts], count: Size) -> Amounts {
  require count <= demands.size
  claim demands.count(demand => demand.fits_in(result)) >= count

  // The search only decides which runs come first, so a mistake in it can't cost any coverage.
  guess = search(demands, count)
  ranked = demands.sorted_by(demand => not demand.fits_in(guess))
  limits = join_all(ranked[..count])

  // None of the first `count` runs is left out.
  proof count_range(ranked[..count], demand => not demand.fits_in(limits))
  limits
}

// Tries each limit on descriptors, of which there are few once they're rounded. Under each, it
// admits runs in order of memory, and keeps the `count` quickest so far in a heap.
fn search(demands: [Amounts], count: Size) -> Amounts {
  prices = Prices.for_usage(demands.map(demand => (demand, Size(1))))
  by_memory = demands.sorted_by(demand => demand.memory)
  var best = join_all(demands)
  for files in Set.of(demands.map(demand => demand.files)) {
    var quickest = Heap<Amount>()
    for demand in by_memory {
      if demand.files > files { continue }
      quickest.push(demand.cpu, (a, b) => a > b)
      if quickest.size > count { quickest.pop((a, b) => a > b) }
      if quickest.size == count and quickest.peek() is some(cpu) {
        candidate = Amounts { memory: demand.memory, files, cpu }
        if prices.of(candidate) < prices.of(best) { best = candidate }
      }
    }
  }

  best
}
