// The tables that the commands print.
import time
import unicode
import ./amounts { Amounts, Resource }
import ./menus { Menu, RunsByKind }
import ./pairs { CountedRun }
import ./replay { Summary, Waste }
import ./runs { Run }

pub fn timestamp(moment: Moment) -> Text { "{time.date(moment)} {time.time_of_day(moment)}" }

// Lines up words on the left, and the numbers that follow them on the right.
fn layout(rows: [List<Text>], words_on_left: Size) -> Text {
  columns = rows[0].size
  unicode.format_table(rows, List.filled_by(columns, at => if at < words_on_left {
    unicode.Align.left
  } else {
    :right
  }))
}

pub fn history(runs: [Run]) -> Text {
  var rows: List<List<Text>> = [["started (UTC)", "kind", "outcome", "memory", "files", "cpu"]]
  for run in runs {
    var row: List<Text> = [timestamp(run.started), run.kind, run.describe_outcome()]
    for resource in Resource.all {
      peak = resource.show(run.peaks.get(resource))
      limit = run.limits.get(resource)
      row.push(if limit is some(amount) { "{peak} of {resource.show(amount)}" } else { peak })
    }

    rows.push(row)
  }

  layout(rows, words_on_left: 3)
}

fn class_table(menu: Menu) -> Text {
  var rows: List<List<Text>> = [["class", "memory", "files", "cpu"]]
  for at, class in menu.classes {
    var row: List<Text> = ["{at + 1}"]
    row.append(Resource.all.map(resource => resource.show(class.get(resource))))
    rows.push(row)
  }

  layout(rows, words_on_left: 1)
}

fn class_name(menu: Menu, kind: Str) -> Text {
  if menu.kinds.get(kind) is some(number) { "{number}" } else { "keeps its limits" }
}

pub fn plan(menu: Menu, history: RunsByKind) -> Text {
  var rows: List<List<Text>> = [
    ["kind", "class", "succeeded", "hit a limit", "other runs", "retried"],
  ]
  for kind in history.keys().sorted() {
    runs = history[kind]
    successes = runs.count(run => run.is_success())
    hits = runs.count(run => run.is_hit())
    others = runs.size - successes - hits
    retried = runs.count(run => run.first is not none)
    rows.push([kind, class_name(menu, kind), "{successes}", "{hits}", "{others}", "{retried}"])
  }

  policy = menu.policy
  enough = policy.min_runs.with_noun("successful run", "successful runs")
  classes = if menu.classes.is_empty() { "There are no classes yet.\n" } else { class_table(menu) }
  """
    {classes}
    {layout(rows, words_on_left: 2)}
    A class covers at least {policy.share}% of each of its kinds' successful runs, with a margin of {policy.margin}%.
    A kind keeps its existing limits until it has {enough}.

    """
}

fn percent(waste: Waste) -> Text {
  if waste.percent() is some(share) { "{share}%" } else { "-" }
}

fn summary_row(kind: Str, class: Str, summary: Summary) -> List<Text> {
  var row: List<Text> = [kind, class, "{summary.fit}", "{summary.would_fail}", "{summary.unknown}"]
  row.append(
    summary.waste.map(waste => "{percent(waste.as_run)} -> {percent(waste.on_menu).pad_start(4)}")
  )
  row
}

// Says which limits of its class a run goes over.
fn excess(run: CountedRun, class: Amounts?) -> Text {
  limits = class else return "its existing limits are too low"
  over = Resource.all.filter(resource => run.demand().get(resource) > limits.get(resource))
  over
    .map(resource => {
      attempt = run.neediest(resource)
      amount = if attempt.limit_hit(resource) is some(limit) {
        "more than {resource.show(limit)}"
      } else {
        resource.show(attempt.peaks.get(resource))
      }

      "{resource.name}: needs {amount}, gets {resource.show(limits.get(resource))}"
    })
    .join("; ")
}

fn failure_table(failures: [CountedRun], menu: Menu) -> Text {
  if failures.is_empty() { return "No run is known not to fit.\n" }

  var rows: List<List<Text>> = [["started (UTC)", "kind", "outcome", "why it would fail"]]
  for run in failures {
    why = excess(run, menu.limits_for(run.last.kind))
    rows.push([timestamp(run.last.started), run.last.kind, run.last.describe_outcome(), why])
  }

  "{failures.size.with_noun("run", "runs")} would have failed:\n{layout(rows, words_on_left: 4)}"
}

pub fn replayed(menu: Menu, runs: [CountedRun]) -> Text {
  var rows: List<List<Text>> = [
    ["kind", "class", "fit", "would fail", "unknown", "memory waste", "files waste", "cpu waste"],
  ]

  grouped = menus.by_kind(runs)
  for kind in grouped.keys().sorted() {
    rows.push(summary_row(kind, class_name(menu, kind), replay.summarize(grouped[kind], menu)))
  }

  rows.push(summary_row("(all)", "", replay.summarize(runs, menu)))
  """
    {layout(rows, words_on_left: 2)}
    Waste is the share of the limits that went unused, as run -> on this menu, for runs that fit.
    It leaves out runs with no limit. An unknown run ended without showing what it needed.

    {failure_table(replay.failures(runs, menu), menu)}
    """
}
