// Puts bytes, descriptors and seconds on one scale, so that a choice of limits has one cost.
import ./amounts { Amounts }

// Each resource is priced so that what all the runs use of it costs the same in total. So the cost
// of some limits goes by the share of them that's wasted, with the three resources counting
// equally.
pub type Prices { memory: F64, files: F64, cpu: F64 }

// Each item is an amount, and how many runs use it.
pub fn Prices.for_usage(usage: [(Amounts, Size)]) -> Prices {
  // These start at 1, so that a resource that nothing uses still has a price.
  var memory = 1.0, files = 1.0, cpu = 1.0
  for (amounts, runs) in usage {
    memory += F64(amounts.memory) * F64(runs)
    files += F64(amounts.files) * F64(runs)
    cpu += F64(amounts.cpu) * F64(runs)
  }

  Prices { memory: 1.0 / memory, files: 1.0 / files, cpu: 1.0 / cpu }
}

pub fn Prices.of(self, amounts: Amounts) -> F64 {
  F64(amounts.memory) * @memory + F64(amounts.files) * @files + F64(amounts.cpu) * @cpu
}
