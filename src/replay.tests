import ./amounts { Limits, mebibyte }
import ./needs { Policy }
import ./runs { Outcome }
import ./samples { alone, ended, kills, pair, sized, successes }

test "a success fits up to the limit, and no further" {
  expect verdict(alone(ended(:succeeded, 100)), sized(100)) == :fits
  expect verdict(alone(ended(:succeeded, 101)), sized(100)) == :would_fail
}

test "a run that hit a limit fails under that limit, and is unknown under any higher one" {
  run = kills(1, 200)[0]
  expect verdict(run, none) == :would_fail
  expect verdict(run, sized(200)) == :would_fail
  expect verdict(run, sized(201)) == :unknown
  expect verdict(run, sized(100_000)) == :unknown
}

test "no other unfinished run counts as a fit" {
  outcome: Outcome = each(:failed(1), :killed(9), :interrupted, :unmeasured)
  expect verdict(alone(ended(outcome, 50)), sized(100)) == :unknown
  expect verdict(alone(ended(outcome, 150)), sized(100)) == :would_fail
}

test "waste leaves out runs that don't fit, and limits that weren't set" {
  policy = Policy { share: 50, margin: 0, min_runs: 1 }
  menu = Menu { policy, classes: [sized(100)], kinds: Map.of_pairs([("flow", 1)]) }
  limited = Run { ..ended(:succeeded, 80), limits: Limits { memory: 1000 * mebibyte } }
  waste =
    summarize(successes(1, 60) + successes(1, 500) + kills(1, 10) + [alone(limited)], menu).waste
  expect waste[0].as_run.percent() == 92
  expect waste[0].on_menu.percent() == 30
  expect waste[1].as_run.percent() is none
}

test "a pair has to fit in both attempts, unless its kind has no class" {
  first = kills(1, 200)[0].last
  expect verdict(pair(first, ended(:succeeded, 50)), sized(200)) == :would_fail
  expect verdict(pair(first, ended(:succeeded, 50)), sized(201)) == :fits
  expect verdict(pair(first, ended(:succeeded, 202)), sized(201)) == :would_fail
  expect verdict(pair(first, ended(:failed(1), 50)), sized(201)) == :unknown

  expect verdict(pair(first, ended(:succeeded, 50)), none) == :fits
  expect verdict(pair(first, ended(:failed(1), 50)), none) == :unknown
  expect verdict(pair(ended(:failed(1), 50), first), none) == :would_fail
}

test "a pair's waste goes by its higher peak, or by its second attempt's if there's no class" {
  second = Run { ..ended(:succeeded, 50), limits: Limits { memory: 1000 * mebibyte } }
  runs = [pair(kills(1, 100)[0].last, second)]
  policy = Policy { share: 50, margin: 0, min_runs: 1 }
  menu = Menu { policy, classes: [sized(200)], kinds: Map.of_pairs([("flow", 1)]) }

  in_class = summarize(runs, menu).waste[0]
  expect in_class.as_run.percent() == 91 and in_class.on_menu.percent() == 55
  without = summarize(runs, Menu { ..menu, kinds: Map() }).waste[0]
  expect without.as_run.percent() == 95 and without.on_menu.percent() == 95
}

type Small = Int where 1 <= it <= 20
type Name = a | b | c
type Drawn = List<(Name, Small, Bool)> where it.size <= 30

test "no more of a kind's runs would fail on its own menu than the share allows" (
  drawn: Drawn,
  share: needs.Share,
  most_classes: Small,
) {
  history = drawn.flat_map(((name, size, was_killed)) => {
    if was_killed { kills(1, size, name.name) } else { successes(1, size, name.name) }
  })

  grouped = menus.by_kind(history)
  menu = menus.plan(grouped, Policy { share, margin: 0, min_runs: 2 }, most_classes)
  for kind, its_runs in grouped {
    succeeded = its_runs.count(run => run.last.outcome is :succeeded)
    expect menu.kinds.has(kind) == (succeeded >= 2)
    if succeeded < 2 { continue }
    summary = summarize(its_runs, menu)
    expect summary.fit * 100 >= succeeded * share
    expect summary.would_fail * 100 <= (summary.fit + summary.would_fail) * (100 - share)
  }
}
