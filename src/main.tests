// These tests run the real main on a simulated machine.
import server/scenarios { CommandResult, run_command, write_file }

fn with_tool(scene: fn()) { scenarios.run(main, autostart: false, scene) }

fn rightsize(arguments: Str) -> CommandResult { run_command("--history h {arguments}") }

// A line of history, as it's saved.
fn line(kind: Str, outcome: Str, megabytes: Int, files: Int, seconds: Int) -> Text {
  peaks = "\"memory_bytes\":{megabytes << 20},\"files\":{files},\"cpu_ms\":{seconds * 1000}"
  limits = `"memory_bytes":8589934592,"files":4096,"cpu_ms":3600000`
  start = "\"kind\":\"{kind}\",\"started\":\"2027-01-04T09:00:00Z\",\"outcome\":{outcome}"
  "\{{start},\"peaks\":\{{peaks}},\"limits\":\{{limits}}}\n"
}

fn success(kind: Str, megabytes: Int, files: Int = 10, seconds: Int = 10) -> Text {
  line(kind, `"succeeded"`, megabytes, files, seconds)
}

test "history lists every run, or those of one kind" with scenarios {
  with_tool(() => {
    write_file("h", success("flow", 100) + line("surge", `{"at_limit":["cpu"]}`, 50, 4, 3600))
    expect rightsize("history") == CommandResult {
      stdout: """
        started (UTC)        kind   outcome                                 memory       files             cpu
        2027-01-04 09:00:00  flow   succeeded                        100M of 8192M  10 of 4096    10s of 3600s
        2027-01-04 09:00:00  surge  hit its limit on processor time   50M of 8192M   4 of 4096  3600s of 3600s

        """,
    }

    expect rightsize("history flow").stdout.lines().size == 2
  })
}

test "a damaged line is reported, and the rest are read" with scenarios {
  with_tool(() => {
    whole = success("flow", 100)
    write_file("h", "{whole}{whole[..40]}\n{success("flow", -1)}{whole}")
    result = rightsize("history")
    expect result.stdout.lines().size == 3
    expect result.stderr == "rightsize: skipped 2 damaged lines of h, starting at line 2\n"
  })
}

test "a missing history is an error" with scenarios {
  with_tool(() => {
    expect rightsize("history")
      == CommandResult { exit_code: 1, stderr: "rightsize: \"h\": no such file or folder\n" }
  })
}
