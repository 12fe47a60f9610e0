// Runs, and edits to saved files, for the tests to share.
import ./amounts { Amounts, Limits, mebibyte }
import ./pairs { CountedRun }
import ./runs { Kind, Outcome, Run }

pub type Modest = Int where 0 <= it <= 100_000

pub fn sized(megabytes: Modest, files: Modest = 64, seconds: Modest = 1) -> Amounts {
  Amounts { memory: megabytes * mebibyte, files, cpu: seconds * 1000 }
}

pub fn ended(outcome: Outcome, megabytes: Modest, kind: Kind = "flow") -> Run {
  peaks = Amounts { memory: megabytes * mebibyte, files: 3, cpu: 100 }
  Run { kind, started: Moment.epoch(), outcome, peaks, limits: Limits {} }
}

pub fn successes(count: Size, megabytes: Modest, kind: Kind = "flow") -> List<CountedRun> {
  List.filled(count, alone(ended(:succeeded, megabytes, kind)))
}

// Runs that hit a limit on memory, and were last seen a little below it.
pub fn kills(count: Size, megabytes: Modest, kind: Kind = "flow") -> List<CountedRun> {
  run = ended(:at_limit([:memory]), megabytes * 9 / 10, kind)
  List.filled(count, alone(Run { ..run, limits: Limits { memory: megabytes * mebibyte } }))
}

pub fn alone(run: Run) -> CountedRun { CountedRun { last: run } }

pub fn pair(first: Run, second: Run) -> CountedRun {
  CountedRun { last: second, first: Frozen.of(first) }
}

// Some JSON, cut around one member whose value is a number.
pub data Member { before: Text, name: Text, after: Text }

// Finds every such member. The JSON has to be ASCII, with no spaces or escapes.
pub fn numbers_in(text: Str) -> List<Member> {
  var found = List<Member>()
  for at in 0..text.size {
    if not (text[at..].starts_with(`":`) and text[at + 2].is_digit()) { continue }
    (before, some(name)) = text[..at].cut_last('"') else panic("a name is in quotes")
    found.push(Member { before, name, after: text[text.skip(at + 2, ascii_set("0123456789"))..] })
  }

  found
}

pub fn Member.set_to(self, value: Str) -> Text { "{@before}\"{@name}\":{value}{@after}" }

pub fn Member.left_out(self) -> Text {
  if @after.strip_prefix(",") is some(rest) { return @before + rest }
  @before.trim_suffix(",") + @after
}
