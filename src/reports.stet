// The tables that the commands print.
import time
import unicode
import ./amounts { Resource }
import ./menus { Menu, RunsByKind }
import ./runs { Run }

fn timestamp(run: Run) -> Text { "{time.date(run.started)} {time.time_of_day(run.started)}" }

// Lines up words on the left, and the numbers that follow them on the right.
fn layout(rows: [List<Text>], words_on_left: Size) -> Text {
  columns = rows[0].size
  unicode.format_table(rows, List.filled_by(columns, at => if at < words_on_left {
    unicode.Align.left
  } else {
    :right
  }))
}

pub fn history(runs: [Run]) -> Text {
  var rows: List<List<Text>> = [["started (UTC)", "kind", "outcome", "memory", "files", "cpu"]]
  for run in runs {
    var row: List<Text> = [timestamp(run), run.kind, run.outcome.describe()]
    for resource in Resource.all {
      peak = resource.show(run.peaks.get(resource))
      limit = run.limits.get(resource)
      row.push(if limit is some(amount) { "{peak} of {resource.show(amount)}" } else { peak })
    }

    rows.push(row)
  }

  layout(rows, words_on_left: 3)
}

fn class_table(menu: Menu) -> Text {
  var rows: List<List<Text>> = [["class", "memory", "files", "cpu"]]
  for at, class in menu.classes {
    var row: List<Text> = ["{at + 1}"]
    row.append(Resource.all.map(resource => resource.show(class.get(resource))))
    rows.push(row)
  }

  layout(rows, words_on_left: 1)
}

fn class_name(menu: Menu, kind: Str) -> Text {
  if menu.kinds.get(kind) is some(number) { "{number}" } else { "keeps its limits" }
}

pub fn plan(menu: Menu, history: RunsByKind) -> Text {
  var rows: List<List<Text>> = [["kind", "class", "succeeded", "hit a limit", "other runs"]]
  for kind in history.keys().sorted() {
    runs = history[kind]
    successes = runs.count(run => run.outcome is :succeeded)
    hits = runs.count(run => run.outcome is :at_limit(_))
    others = runs.size - successes - hits
    rows.push([kind, class_name(menu, kind), "{successes}", "{hits}", "{others}"])
  }

  policy = menu.policy
  enough = policy.min_runs.with_noun("successful run", "successful runs")
  classes = if menu.classes.is_empty() { "There are no classes yet.\n" } else { class_table(menu) }
  """
    {classes}
    {layout(rows, words_on_left: 2)}
    A class covers at least {policy.share}% of each of its kinds' successful runs, with a margin of {policy.margin}%.
    A kind keeps its existing limits until it has {enough}.

    """
}
