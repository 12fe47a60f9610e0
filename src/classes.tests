import random
import ./samples { Modest, sized }

fn job(megabytes: Modest, seconds: Modest = 1, runs: Size = 10) -> Job {
  Job { need: sized(megabytes, seconds: seconds), runs }
}

test "jobs of like size share a class" {
  jobs = [job(4000), job(100), job(900), job(110), job(1000), job(3900)]
  expect choose(jobs, 1) == [sized(4000)]
  expect choose(jobs, 3) == [sized(110), sized(1000), sized(4000)]
}

test "a large job and a long one aren't merged" {
  jobs = [job(4000, 10), job(3000, 12), job(100, 900), job(90, 1000)]
  expect choose(jobs, 2) == [sized(100, seconds: 1000), sized(4000, seconds: 12)]
}

test "a job that runs often gets the closer fit" {
  expect choose([job(100, runs: 99), job(200), job(400)], 2) == [sized(100), sized(400)]
  expect choose([job(100), job(200, runs: 99), job(400)], 2) == [sized(200), sized(400)]
}

test "there are no more classes than different needs" {
  expect choose([job(100), job(100), job(200)], 5) == [sized(100), sized(200)]
  expect choose([], 5).is_empty()
}

type Small = Int where 1 <= it <= 6
type Few = List<(Small, Small, Small, Small)> where it.size <= 12

test "every class is used, and is no larger than its jobs need" (drawn: Few, most: Small) {
  jobs =
    drawn.map(((memory, files, cpu, runs)) => Job { need: Amounts { memory, files, cpu }, runs })
  classes = choose(jobs, most)
  for at, class in classes {
    needs = jobs.map(each => each.need).filter(need => first_fit(classes, need) == at)
    expect not needs.is_empty() and join_all(needs) == class
  }

  different = Set.of(jobs.map(each => each.need))
  if different.size <= most { expect Set.of(classes) == different }
}

// Tries every way to put the jobs in three classes.
fn lowest_cost(jobs: [Job], prices: Prices) -> F64 {
  var lowest = F64.infinity()
  for way in 0..3.pow(jobs.size) {
    var limits = [Amounts.zero(); 3], runs = [0.0; 3], digits = way
    for each in jobs {
      limits[digits % 3] = limits[digits % 3].join(each.need)
      runs[digits % 3] += F64(each.runs)
      digits /= 3
    }

    lowest = min(lowest, [0, 1, 2].sum(at => runs[at] * prices.of(limits[at])))
  }

  lowest
}

test "the search comes close to the best menu" {
  var rng = random.new(1), total = 0.0, worst = 0.0
  for _ in 0..200 {
    jobs = List.filled_by(8, _ => {
      Job {
        need: sized(10 << rng.below(9), 64 << rng.below(4), 1 + rng.below(100) * rng.below(100)),
        runs: 5 + rng.below(50),
      }
    })

    prices = Prices.for_usage(jobs.map(each => (each.need, each.runs)))
    ratio = Search { jobs, prices }.cost(choose(jobs, 3)) / lowest_cost(jobs, prices)
    total += ratio
    worst = max(worst, ratio)
  }

  expect total / 200.0 < 1.01
  expect worst < 1.2
}
