// These tests run the real main on a simulated machine.
import server/scenarios { CommandResult, check_all_or_nothing, read_file, run_command, write_file }
import ./amounts { Amounts }
import ./samples { numbers_in }

fn with_tool(scene: fn()) { scenarios.run(main, autostart: false, scene) }

fn rightsize(arguments: Str) -> CommandResult { run_command("--history h {arguments}") }

// A line of history, as it's saved.
fn line(kind: Str, outcome: Str, megabytes: Int, files: Int, seconds: Int) -> Text {
  peaks = "\"memory_bytes\":{megabytes << 20},\"files\":{files},\"cpu_ms\":{seconds * 1000}"
  limits = `"memory_bytes":8589934592,"files":4096,"cpu_ms":3600000`
  start = "\"kind\":\"{kind}\",\"started\":\"2027-01-04T09:00:00Z\",\"outcome\":{outcome}"
  "\{{start},\"peaks\":\{{peaks}},\"limits\":\{{limits}}}\n"
}

fn success(kind: Str, megabytes: Int, files: Int = 10, seconds: Int = 10) -> Text {
  line(kind, `"succeeded"`, megabytes, files, seconds)
}

test "history lists every run, or those of one kind" with scenarios {
  with_tool(() => {
    write_file("h", success("flow", 100) + line("surge", `{"at_limit":["cpu"]}`, 50, 4, 3600))
    expect rightsize("history") == CommandResult {
      stdout: """
        started (UTC)        kind   outcome                                 memory       files             cpu
        2027-01-04 09:00:00  flow   succeeded                        100M of 8192M  10 of 4096    10s of 3600s
        2027-01-04 09:00:00  surge  hit its limit on processor time   50M of 8192M   4 of 4096  3600s of 3600s

        """,
    }

    expect rightsize("history flow").stdout.lines().size == 2
  })
}

test "a damaged line is reported, and the rest are read" with scenarios {
  with_tool(() => {
    whole = success("flow", 100)
    write_file("h", "{whole}{whole[..40]}\n{success("flow", -1)}{whole}")
    result = rightsize("history")
    expect result.stdout.lines().size == 3
    expect result.stderr == "rightsize: skipped 2 damaged lines of h, starting at line 2\n"
  })
}

test "a run with a peak left out is damaged, and one with peaks of 0 isn't" with scenarios {
  with_tool(() => {
    start = `{"kind":"flow","started":"2027-01-01T08:00:00.000Z","limits":{},"outcome":`
    whole = start + `"succeeded","peaks":{"memory_bytes":106954752,"files":10,"cpu_ms":200}}` + "\n"
    partial = start + `"succeeded","peaks":{"files":10,"cpu_ms":200}}`
    zeros = start + `{"failed":3},"peaks":{"memory_bytes":0,"files":0,"cpu_ms":0}}`
    write_file("h", "{whole.repeat(4)}{partial}\n{zeros}\n")
    expect rightsize("plan") == CommandResult {
      stdout: """
        There are no classes yet.

        kind  class             succeeded  hit a limit  other runs  retried
        flow  keeps its limits          4            0           1        0

        A class covers at least 95% of each of its kinds' successful runs, with a margin of 20%.
        A kind keeps its existing limits until it has 5 successful runs.

        """,
      stderr: "rightsize: skipped 1 damaged line of h, starting at line 5\n",
    }
  })
}

test "a missing history is an error" with scenarios {
  with_tool(() => {
    expect rightsize("history")
      == CommandResult { exit_code: 1, stderr: "rightsize: \"h\": no such file or folder\n" }
  })
}

fn write_sample_history() {
  write_file("h", concat([
    success("flow", 100).repeat(19),
    success("flow", 700),
    success("age", 90, seconds: 8).repeat(5),
    line("age", `{"failed":1}`, 20, 3, 1),
    success("surge", 2000, 300, 1500).repeat(20),
    line("surge", `{"at_limit":["cpu"]}`, 2000, 300, 3600),
    success("leak", 50).repeat(4),
    line("leak", `{"at_limit":["files"]}`, 50, 4096, 1),
  ]))
}

test "plan prints the menu, and saves it" with scenarios {
  with_tool(() => {
    write_sample_history()
    expect rightsize("plan --classes 2 -o m") == CommandResult {
      stdout: """
        class  memory  files    cpu
        1        120M     64    12s
        2       2400M    512  1800s

        kind   class             succeeded  hit a limit  other runs  retried
        age    1                         5            0           1        0
        flow   1                        20            0           0        0
        leak   keeps its limits          4            1           0        0
        surge  2                        20            1           0        0

        A class covers at least 95% of each of its kinds' successful runs, with a margin of 20%.
        A kind keeps its existing limits until it has 5 successful runs.

        """,
    }

    expect read_file("m")?.replace(" ", "").replace("\n", "")
      == [
        `{"policy":{"share":95,"margin":20,"min_runs":5},"classes":[`,
        `{"memory_bytes":125829120,"files":64,"cpu_ms":12000},`,
        `{"memory_bytes":2516582400,"files":512,"cpu_ms":1800000}],`,
        `"kinds":{"flow":1,"age":1,"surge":2}}`,
      ].join("")
  })
}

test "an empty history has no classes" with scenarios {
  with_tool(() => {
    write_file("h", "")
    expect rightsize("plan").stdout.starts_with("There are no classes yet.")
  })
}

test "plan refuses options that are out of range, and won't overwrite the history" with scenarios {
  with_tool(() => {
    write_file("h", success("flow", 100))
    for options in ["--share 0", "--share 101", "--margin -1", "--classes 0", "--min-runs 0"] {
      expect rightsize("plan {options}").exit_code == 2
    }

    expect rightsize("plan -o ./h")
      == CommandResult { exit_code: 1, stderr: "rightsize: --out is the history itself\n" }
    expect read_file("h") == success("flow", 100)
  })
}

test "whatever fails, the saved menu is the old one or the new one" with scenarios {
  with_tool(() => {
    write_sample_history()
    expect rightsize("plan --classes 1 -o m").exit_code == 0
    check_all_or_nothing("--history h plan -o m")
  })
}

test "replay shows the waste, and each run that would fail" with scenarios {
  with_tool(() => {
    write_sample_history()
    expect rightsize("plan --classes 2 -o m").exit_code == 0
    expect rightsize("replay m") == CommandResult {
      stdout: """
        kind   class             fit  would fail  unknown  memory waste   files waste     cpu waste
        age    1                   5           0        1   99% ->  25%  100% ->  84%  100% ->  33%
        flow   1                  19           1        0   99% ->  17%  100% ->  84%  100% ->  17%
        leak   keeps its limits    4           1        0   99% ->  99%  100% -> 100%  100% -> 100%
        surge  2                  20           1        0   76% ->  17%   93% ->  41%   58% ->  17%
        (all)                     48           3        1   89% ->  49%   97% ->  78%   82% ->  40%

        Waste is the share of the limits that went unused, as run -> on this menu, for runs that fit.
        It leaves out runs with no limit. An unknown run ended without showing what it needed.

        3 runs would have failed:
        started (UTC)        kind   outcome                          why it would fail
        2027-01-04 09:00:00  flow   succeeded                        memory: needs 700M, gets 120M
        2027-01-04 09:00:00  surge  hit its limit on processor time  cpu: needs more than 3600s, gets 1800s
        2027-01-04 09:00:00  leak   hit its limit on descriptors     its existing limits are too low

        """,
    }
  })
}

test "replay lists equal runs once each, in the order that they were recorded" with scenarios {
  with_tool(() => {
    write_file("h", success("flow", 100).repeat(5) + success("age", 100).repeat(5))
    expect rightsize("plan -o m").exit_code == 0

    large = success("flow", 700)
    write_file("h", concat([large, success("age", 900), large, large, success("flow", 300)]))
    expect rightsize("replay m").stdout.ends_with("""
      5 runs would have failed:
      started (UTC)        kind  outcome    why it would fail
      2027-01-04 09:00:00  flow  succeeded  memory: needs 700M, gets 120M
      2027-01-04 09:00:00  age   succeeded  memory: needs 900M, gets 120M
      2027-01-04 09:00:00  flow  succeeded  memory: needs 700M, gets 120M
      2027-01-04 09:00:00  flow  succeeded  memory: needs 700M, gets 120M
      2027-01-04 09:00:00  flow  succeeded  memory: needs 300M, gets 120M

      """)
  })
}

test "replay refuses a menu that names a class it doesn't have" with scenarios {
  with_tool(() => {
    write_sample_history()
    write_file(
      "m",
      `{"policy":{"share":95,"margin":20,"min_runs":5},"classes":[],"kinds":{"flow":1}}`,
    )
    expect rightsize("replay m") == CommandResult {
      exit_code: 1,
      stderr: "rightsize: \"m\" isn't a menu: a kind's class isn't on the menu\n",
    }
  })
}

// Writes a menu that puts flow in the first of these classes.
fn write_menu(classes: Str) {
  policy = `"policy":{"share":95,"margin":20,"min_runs":5}`
  write_file("m", "\{{policy},\"classes\":[{classes}],\"kinds\":\{\"flow\":1}}\n")
}

// Both of the commands that read a menu refuse it, and name this field.
fn expect_menu_refused(field: Str) {
  refusal = rightsize("run --kind flow --menu m --memory 8G -- echo started")
  expect refusal == CommandResult { exit_code: 125, stderr: refusal.stderr }
  expect refusal.stderr.starts_with("rightsize: \"m\" isn't a menu: ")
  expect refusal.stderr.contains(field)
  expect read_file("h") is none

  write_file("h", success("flow", 102))
  expect rightsize("replay m") == CommandResult { ..refusal, exit_code: 1 }
}

test "a menu with a limit left out is refused" with scenarios {
  with_tool(() => {
    write_menu(`{"files":64,"cpu_ms":1000}`)
    expect_menu_refused("memory_bytes")
  })
}

test "a menu with a limit of 0 is refused, even in a class that no kind is in" with scenarios {
  with_tool(() => {
    write_menu(
      `{"memory_bytes":128974848,"files":64,"cpu_ms":1000},`
        + `{"memory_bytes":1073741824,"files":64,"cpu_ms":0}`
    )
    expect_menu_refused("cpu_ms")
  })
}

type Positive = Int where 1 <= it <= 1 << 62
type Classes = List<(Positive, Positive, Positive)> where 1 <= it.size <= 4
type Slip = left_out | null | zero

test "a menu is refused if any limit of any class is missing, null or 0" (
  drawn: Classes,
  pick: Size,
  slip: Slip,
) with scenarios {
  with_tool(() => {
    classes =
      drawn.map(((memory, files, cpu)) => json.encode(Amounts { memory, files, cpu })).join(",")
    write_menu(classes)
    write_file("empty", "")
    expect run_command("--history empty replay m").exit_code == 0

    limit = numbers_in(classes)[pick % (3 * drawn.size)]
    write_menu(match slip {
      :left_out => limit.left_out()
      :null => limit.set_to("null")
      :zero => limit.set_to("0")
    })

    expect_menu_refused(limit.name)
  })
}

test "run doesn't start a job whose menu or history can't be used" with scenarios {
  with_tool(() => {
    expect rightsize("run --kind flow --menu m sim")
      == CommandResult { exit_code: 125, stderr: "rightsize: \"m\": no such file or folder\n" }
    expect run_command("--history nowhere/h run --kind flow sim").exit_code == 125
    for options in ["--memory 0", "--memory lots", "--files 0", "--cpu 10ms"] {
      expect rightsize("run --kind flow {options} sim").exit_code == 2
    }
  })
}

test "peaks of 0 give a menu that can be read, even with no margin" with scenarios {
  with_tool(() => {
    write_file("h", success("idle", 0, 0, 0).repeat(5) + success("flow", 100).repeat(5))
    expect rightsize("plan --margin 0 -o m").stdout.contains("1          1M     64   1s\n")
    expect rightsize("replay m").exit_code == 0
  })
}

test "any menu reads back as it was planned" (runs: List<Run>, policy: Policy) with scenarios {
  with_tool(() => {
    write_file("h", runs.map(run => "{json.encode(run)}\n").join(""))
    options = "--share {policy.share} --margin {policy.margin} --min-runs 1"
    expect rightsize("plan {options} -o m").exit_code == 0
    expect json.try_decode<Menu>(read_file("m") else "")
      == menus.plan(menus.by_kind(pairs.join(runs)), Policy { ..policy, min_runs: 1 }, 3)
  })
}

test "every report can be printed for any history" (runs: List<Run>, policy: Policy) {
  grouped = menus.by_kind(pairs.join(runs))
  menu = menus.plan(grouped, policy, 2)
  expect reports.history(runs).lines().size == runs.size + 1
  expect reports.plan(menu, grouped).ends_with(".\n")
  expect reports.replayed(menu, pairs.join(runs)).contains("(all)")
}

// Two jobs that were retried at the same time, and one whose second attempt never started.
fn write_retried_history() {
  existing = `"limits":{"memory_bytes":1048576000}`
  class = `"limits":{"memory_bytes":125829120,"files":64,"cpu_ms":12000}`
  (succeeded, hit) = (`"succeeded"`, `{"at_limit":["memory"]}`)
  write_file("h", concat([
    attempt("flow", "01T08:00", succeeded, 100, 10, existing),
    attempt("flow", "02T08:00", succeeded, 100, 10, existing),
    attempt("flow", "03T08:00", succeeded, 100, 10, existing),
    attempt("flow", "04T08:00", succeeded, 100, 10, existing),
    attempt("flow", "05T08:00", hit, 115, 4, class + `,"id":"a"`),
    attempt("surge", "05T08:00", hit, 115, 4, class + `,"id":"b"`),
    attempt("surge", "05T08:01", `"interrupted"`, 50, 1, existing + `,"retry_of":"b"`),
    attempt("flow", "05T08:01", succeeded, 116, 10, existing + `,"retry_of":"a"`),
    attempt("surge", "06T08:00", `{"failed":3}`, 20, 1, class + `,"id":"c"`),
  ]))
}

// A line of history from January, which ends with the members in `rest`.
fn attempt(
  kind: Str,
  day_and_time: Str,
  outcome: Str,
  megabytes: Int,
  seconds: Int,
  rest: Str,
) -> Text {
  peaks = "\"memory_bytes\":{megabytes << 20},\"files\":10,\"cpu_ms\":{seconds * 1000}"
  start = "\"kind\":\"{kind}\",\"started\":\"2027-01-{day_and_time}:00.000Z\""
  "\{{start},\"outcome\":{outcome},\"peaks\":\{{peaks}},{rest}}\n"
}

test "history lists both attempts, and marks the second" with scenarios {
  with_tool(() => {
    write_retried_history()
    expect rightsize("history") == CommandResult {
      stdout: """
        started (UTC)        kind   outcome                                memory     files        cpu
        2027-01-01 08:00:00  flow   succeeded                       100M of 1000M        10        10s
        2027-01-02 08:00:00  flow   succeeded                       100M of 1000M        10        10s
        2027-01-03 08:00:00  flow   succeeded                       100M of 1000M        10        10s
        2027-01-04 08:00:00  flow   succeeded                       100M of 1000M        10        10s
        2027-01-05 08:00:00  flow   hit its limit on address space   115M of 120M  10 of 64  4s of 12s
        2027-01-05 08:00:00  surge  hit its limit on address space   115M of 120M  10 of 64  4s of 12s
        2027-01-05 08:01:00  surge  interrupted (retry)              50M of 1000M        10         1s
        2027-01-05 08:01:00  flow   succeeded (retry)               116M of 1000M        10        10s
        2027-01-06 08:00:00  surge  failed with code 3                20M of 120M  10 of 64  1s of 12s

        """,
    }

    write_file("h", attempt("flow", "01T08:00", `"succeeded"`, 1, 1, `"limits":{},"retry_of":"z"`))
    expect rightsize("history").stdout.contains("succeeded (retry)")
  })
}

test "plan counts a pair once, and puts the margin on top of the limit that it hit" with scenarios {
  with_tool(() => {
    write_retried_history()
    expect rightsize("plan --share 80") == CommandResult {
      stdout: """
        class  memory  files  cpu
        1        120M     64  12s

        kind   class             succeeded  hit a limit  other runs  retried
        flow   1                         5            0           0        1
        surge  keeps its limits          0            1           1        1

        A class covers at least 80% of each of its kinds' successful runs, with a margin of 20%.
        A kind keeps its existing limits until it has 5 successful runs.

        """,
    }

    expect rightsize("plan --share 100") == CommandResult {
      stdout: """
        class  memory  files  cpu
        1        145M     64  12s

        kind   class             succeeded  hit a limit  other runs  retried
        flow   1                         5            0           0        1
        surge  keeps its limits          0            1           1        1

        A class covers at least 100% of each of its kinds' successful runs, with a margin of 20%.
        A kind keeps its existing limits until it has 5 successful runs.

        """,
    }
  })
}

test "replay lists a pair once, as its second attempt" with scenarios {
  with_tool(() => {
    write_retried_history()
    write_file("m", concat([
      `{"policy":{"share":95,"margin":20,"min_runs":5},`,
      `"classes":[{"memory_bytes":125829120,"files":64,"cpu_ms":12000}],`,
      `"kinds":{"flow":1,"surge":1}}`,
    ]))

    expect rightsize("replay m") == CommandResult {
      stdout: """
        kind   class  fit  would fail  unknown  memory waste  files waste  cpu waste
        flow   1        4           1        0   90% ->  17%    - ->  84%  - ->  17%
        surge  1        0           1        1     - ->    -    - ->    -  - ->    -
        (all)           4           2        1   90% ->  17%    - ->  84%  - ->  17%

        Waste is the share of the limits that went unused, as run -> on this menu, for runs that fit.
        It leaves out runs with no limit. An unknown run ended without showing what it needed.

        2 runs would have failed:
        started (UTC)        kind   outcome              why it would fail
        2027-01-05 08:01:00  surge  interrupted (retry)  memory: needs more than 120M, gets 120M
        2027-01-05 08:01:00  flow   succeeded (retry)    memory: needs more than 120M, gets 120M

        """,
    }
  })
}

test "each reason comes from the attempt that needed more, or the second in a tie" with scenarios {
  with_tool(() => {
    write_menu(`{"memory_bytes":1048576,"files":64,"cpu_ms":1000}`)
    class = `"limits":{"memory_bytes":104857600,"cpu_ms":4999}`
    write_file("h", concat([
      attempt("flow", "01T08:00", `{"at_limit":["memory","cpu"]}`, 95, 4, class + `,"id":"a"`),
      attempt("flow", "01T08:01", `"succeeded"`, 100, 5, `"limits":{},"retry_of":"a"`),
    ]))

    why = "memory: needs more than 100M, gets 1M; cpu: needs 5s, gets 1s"
    expect rightsize("replay m").stdout.ends_with("succeeded (retry)  {why}\n")
  })
}

// The model of flow was rebuilt on January 5. One of its old runs was the last to end.
const rebuilt_history: List<Text> = [
  `{"kind":"flow","started":"2027-01-01T08:00:00.000Z","outcome":"succeeded","peaks":{"memory_bytes":1048576000,"files":10,"cpu_ms":10000},"limits":{}}`,
  `{"kind":"flow2","started":"2027-01-02T08:00:00.000Z","outcome":"succeeded","peaks":{"memory_bytes":52428800,"files":10,"cpu_ms":10000},"limits":{}}`,
  `{"kind":"flow","started":"2027-01-03T08:00:00.000Z","outcome":{"at_limit":["memory"]},"peaks":{"memory_bytes":2044723200,"files":10,"cpu_ms":10000},"limits":{"memory_bytes":2097152000}}`,
  `{"kind":"flow","started":"2027-01-03T09:00:00.000Z","outc`,
  `{"kind":"flow","started":"2027-01-05T00:00:00.000Z","outcome":"succeeded","peaks":{"memory_bytes":314572800,"files":10,"cpu_ms":10000},"limits":{}}`,
  `{"kind":"flow","started":"2027-01-06T08:00:00.000Z","outcome":"succeeded","peaks":{"memory_bytes":262144000,"files":10,"cpu_ms":10000},"limits":{}}`,
  `{"kind":"flow","started":"2027-01-04T23:59:59.999Z","outcome":{"failed":3},"peaks":{"memory_bytes":943718400,"files":10,"cpu_ms":10000},"limits":{}}`,
]

fn write_rebuilt_history() { write_file("h", rebuilt_history.join("\n") + "\n") }

fn damage_at(number: Int) -> Text {
  "rightsize: skipped 1 damaged line of h, starting at line {number}\n"
}

test "forgotten runs aren't listed, size no class, and don't count as history" with scenarios {
  with_tool(() => {
    write_rebuilt_history()
    expect rightsize("forget flow --before 2027-01-05")
      == CommandResult { stdout: "Forgot 3 runs of flow.\n", stderr: damage_at(4) }
    expect rightsize("forget surge --before 2028-01-01")
      == CommandResult { stdout: "Forgot 0 runs of surge.\n", stderr: damage_at(2) }
    expect read_file("h") == [1, 3, 4, 5].map(at => "{rebuilt_history[at]}\n").join("")
    expect rightsize("history") == CommandResult {
      stdout: """
        started (UTC)        kind   outcome    memory  files  cpu
        2027-01-02 08:00:00  flow2  succeeded     50M     10  10s
        2027-01-05 00:00:00  flow   succeeded    300M     10  10s
        2027-01-06 08:00:00  flow   succeeded    250M     10  10s

        """,
      stderr: damage_at(2),
    }

    expect rightsize("plan --min-runs 2") == CommandResult {
      stdout: """
        class  memory  files  cpu
        1        360M     64  12s

        kind   class             succeeded  hit a limit  other runs  retried
        flow   1                         2            0           0        0
        flow2  keeps its limits          1            0           0        0

        A class covers at least 95% of each of its kinds' successful runs, with a margin of 20%.
        A kind keeps its existing limits until it has 2 successful runs.

        """,
      stderr: damage_at(2),
    }

    expect rightsize("forget flow --before '2027-01-06 08:00:00'")
      == CommandResult { stdout: "Forgot 1 run of flow.\n", stderr: damage_at(2) }
    expect rightsize("plan --min-runs 2") == CommandResult {
      stdout: """
        There are no classes yet.

        kind   class             succeeded  hit a limit  other runs  retried
        flow   keeps its limits          1            0           0        0
        flow2  keeps its limits          1            0           0        0

        A class covers at least 95% of each of its kinds' successful runs, with a margin of 20%.
        A kind keeps its existing limits until it has 2 successful runs.

        """,
      stderr: damage_at(2),
    }
  })
}

test "forget changes nothing without a kind and a real day or time" with scenarios {
  with_tool(() => {
    write_rebuilt_history()
    before = read_file("h")
    for arguments in [
      "",
      "flow",
      "flow --before",
      "--before 2028-01-01",
      "' ' --before 2028-01-01",
    ] {
      expect rightsize("forget {arguments}") is CommandResult { exit_code: 2, stdout: "", .. }
    }

    for day in ["2027-02-30", "2027-02-29", "2027-13-01", "2027-1-5", "yesterday", ""] {
      expect rightsize("forget flow --before '{day}'")
        is CommandResult { exit_code: 2, stdout: "", .. }
    }

    for rest in [
      " ", " 24:00:00", " 14:60:00", " 23:59:60", " 14:30", " 14:30:00+02:00", "T14:30:00",
    ] {
      expect rightsize("forget flow --before '2027-01-05{rest}'").exit_code == 2
    }

    expect read_file("h") == before
  })
}

test "any start that history shows can be given as WHEN" (run: Run) {
  // It's shown to the millisecond, and within the years 0 to 9999.
  shown = Moment.from_ms(run.started.ms().clamp(time.min_millis, time.max_millis))
  expect When.read(reports.timestamp(run.started)) == When { moment: shown }
}

test "forget fails on a history that's missing, or that it can't save" with scenarios {
  with_tool(() => {
    expect run_command("--history absent forget flow --before 2027-01-05")
      == CommandResult { exit_code: 1, stderr: "rightsize: \"absent\": no such file or folder\n" }
    expect read_file("absent") is none

    write_rebuilt_history()
    before = read_file("h")
    scenarios.main_host().edit_disk(disk => { disk.free_bytes = 0 })
    expect rightsize("forget flow --before 2027-01-05")
      == CommandResult { exit_code: 1, stderr: "rightsize: \"h\": the disk is full\n" }
    expect read_file("h") == before
  })
}

test "forget prints one line, whatever the kind is called" with scenarios {
  with_tool(() => {
    write_file("h", success(`north\nzone é`, 100))
    expect rightsize("forget 'north\nzone é' --before 9999-12-31")
      == CommandResult { stdout: "Forgot 1 run of north\u{fffd}zone é.\n" }
    expect read_file("h") == ""
  })
}

test "forget never leaves a second attempt to hide the limit that its first hit" with scenarios {
  with_tool(() => {
    write_retried_history()
    expect rightsize("forget flow --before '2027-01-05 08:00:30'").stdout
      == "Forgot 4 runs of flow.\n"
    expect rightsize("plan --min-runs 1 -o m").stdout.contains("1        145M")

    menu = read_file("m")
    expect rightsize("forget flow --before 2027-01-06").stdout == "Forgot 1 run of flow.\n"
    expect read_file("m") == menu
    expect rightsize("replay m").stdout.lines()[1].starts_with("surge")
  })
}

test "whatever fails, forget takes all of the runs or none" with scenarios {
  with_tool(() => {
    write_rebuilt_history()
    check_all_or_nothing("--history h forget flow --before 2027-01-05")
  })
}

test "forget takes turns with another forget, and with a plan" with scenarios {
  other = each("forget flow2 --before 2027-01-05", "forget flow --before 2027-01-06", "plan")
  with_tool(() => {
    write_rebuilt_history()
    scenarios.check_concurrent("--history h forget flow --before 2027-01-05", "--history h {other}")
  })
}
