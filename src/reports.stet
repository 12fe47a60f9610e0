// The tables that the commands print.
import time
import unicode
import ./amounts { Resource }
import ./runs { Run }

fn timestamp(run: Run) -> Text { "{time.date(run.started)} {time.time_of_day(run.started)}" }

// Lines up words on the left, and the numbers that follow them on the right.
fn layout(rows: [List<Text>], words_on_left: Size) -> Text {
  columns = rows[0].size
  unicode.format_table(rows, List.filled_by(columns, at => if at < words_on_left {
    unicode.Align.left
  } else {
    :right
  }))
}

pub fn history(runs: [Run]) -> Text {
  var rows: List<List<Text>> = [["started (UTC)", "kind", "outcome", "memory", "files", "cpu"]]
  for run in runs {
    var row: List<Text> = [timestamp(run), run.kind, run.outcome.describe()]
    for resource in Resource.all {
      peak = resource.show(run.peaks.get(resource))
      limit = run.limits.get(resource)
      row.push(if limit is some(amount) { "{peak} of {resource.show(amount)}" } else { peak })
    }

    rows.push(row)
  }

  layout(rows, words_on_left: 3)
}
