// Chooses a few classes of limits that fit every job with little waste. It's a local search, which
// splits a class in two wherever that saves most, and then tries merging two and splitting another.
import ./amounts { Amounts, Resource, join_all }
import ./prices { Prices }

// How many of the cheapest merges are tried in each round. That's all of them for eight classes.
const merges_tried = 28

// A job that runs often wastes more in a class that's too large.
pub data Job { need: Amounts, runs: Size }

// Returns the position of the first class that's enough, which is the cheapest on a menu.
pub fn first_fit(classes: [Amounts], need: Amounts) -> Int? {
  classes.find_where(class => need.fits_in(class))
}

fn fits_all(jobs: [Job], classes: [Amounts]) -> Bool {
  jobs.all(job => classes.any(class => job.need.fits_in(class)))
}

// Returns the classes, cheapest first.
pub fn choose(jobs: [Job], most: Int) -> List<Amounts> {
  require most >= 1
  claim result.size <= most
  claim fits_all(jobs, result)

  if jobs.is_empty() { return [] }
  search = Search { jobs, prices: Prices.for_usage(jobs.map(job => (job.need, job.runs))) }

  // This starts with one class for all, and only takes a step that leaves a valid menu.
  var classes: List<Amounts> = [join_all(jobs.map(job => job.need))]
  while search.improve(classes, most) is some(better)
      and better.size <= most
      and fits_all(jobs, better) {
    classes = better
  }

  classes
}

type Search { jobs: [Job], prices: Prices }

// Returns a cheaper menu, if it finds one.
fn Search.improve(self, classes: [Amounts], most: Int) -> List<Amounts>? {
  // If no split saves anything, every job has just what it needs.
  larger = try @split_one(classes)
  if classes.size < most { return larger }

  candidates = @cheapest_merges(classes).filter_map(((first, second)) => {
    var merged = copy classes
    merged[first] = classes[first].join(classes[second])
    merged.remove(second)
    @split_one(@tightened(merged))
  })

  best = try candidates.min_by(candidate => @cost(candidate))
  if @cost(best) < @cost(classes) { best } else { none }
}

// The jobs in each class.
fn Search.members(self, classes: [Amounts]) -> List<List<Job>> {
  var members = List.filled(classes.size, List<Job>())
  for job in @jobs {
    at = first_fit(classes, job.need) else panic("no step of the search leaves a job out")
    members[at].push(job)
  }

  members
}

fn Search.runs_in(self, classes: [Amounts]) -> List<F64> {
  @members(classes).map(jobs => jobs.sum(job => F64(job.runs)))
}

fn Search.cost(self, classes: [Amounts]) -> F64 {
  var total = 0.0
  for at, runs in @runs_in(classes) { total += runs * @prices.of(classes[at]) }
  total
}

// Moves each job to its cheapest class, and shrinks each class to its jobs, until nothing changes.
fn Search.tightened(self, take classes: List<Amounts>) -> List<Amounts> {
  loop {
    // Prices are rounded, so the amounts themselves settle a tie.
    classes.sort_by(class => (@prices.of(class), class.memory, class.files, class.cpu))
    used = @members(classes).filter(jobs => not jobs.is_empty())
    shrunk = used.map(jobs => join_all(jobs.map(job => job.need)))
    if shrunk == classes { return classes }
    classes = shrunk
  }
}

fn Search.cheapest_merges(self, classes: [Amounts]) -> List<(Int, Int)> {
  runs = @runs_in(classes)
  var pairs = List<(Int, Int)>()
  for second in 0..classes.size {
    for first in 0..second { pairs.push((first, second)) }
  }

  pairs.sort_by(((first, second)) => {
    price = @prices.of(classes[first].join(classes[second]))
    runs[first] * (price - @prices.of(classes[first]))
      + runs[second] * (price - @prices.of(classes[second]))
  })

  pairs.truncate(merges_tried)
  pairs
}

data Split { class: Int, low: Amounts, high: Amounts, saving: F64 }

// Splits the class where that saves most. Returns none if nothing can be saved.
fn Search.split_one(self, classes: [Amounts]) -> List<Amounts>? {
  var splits = List<Split>()
  for class, jobs in @members(classes) {
    var orders = Resource.all.map(resource => jobs.sorted_by(job => job.need.get(resource)))
    orders.push(jobs.sorted_by(job => @prices.of(job.need)))
    splits.append(orders.filter_map(order => @best_cut(class, order)))
  }

  best = try splits.max_by(split => split.saving)
  var larger = copy classes
  larger[best.class] = best.low
  larger.push(best.high)
  @tightened(larger)
}

// Finds the best place to cut a class's jobs in two, leaving them in this order.
fn Search.best_cut(self, class: Int, jobs: [Job]) -> Split? {
  var rest = List.filled(jobs.size + 1, Amounts.zero())
  for at in reverse 0..jobs.size { rest[at] = rest[at + 1].join(jobs[at].need) }
  price = @prices.of(rest[0])
  all_runs = jobs.sum(job => F64(job.runs))

  var best: Split? = none
  var low = Amounts.zero(), low_runs = 0.0
  for at in 1..jobs.size {
    low = low.join(jobs[at - 1].need)
    low_runs += F64(jobs[at - 1].runs)
    high = rest[at]
    saving =
      low_runs * (price - @prices.of(low)) + (all_runs - low_runs) * (price - @prices.of(high))
    if saving > (best?.saving else 0.0) { best = Split { class, low, high, saving } }
  }

  best
}
