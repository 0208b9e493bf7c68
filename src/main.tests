// These tests run the real main on a simulated machine.
import server/scenarios {
  CommandResult, read_file, remove_file, run_command, start_command, wait, write_file,
}
import ./example_site { balance, rate, watch_once, with_billed_site }
import ./machine { send, status }
import ./samples { billing_json }
import ./traced_site { send_day, with_site }

test "check lists the jobs, or says what's wrong with jobs.json" with scenarios {
  with_site(() => {
    expect run_command("check") == CommandResult { stdout: "rate\nbalance\n" }

    write_file("jobs.json", billing_json.replace(`["rate"]`, "[]"))
    expect run_command("check") == CommandResult {
      exit_code: 2,
      stderr: "sameday: jobs.json: job rate: its command is empty\n",
    }

    remove_file("jobs.json")
    expect run_command("check")
      == CommandResult { exit_code: 2, stderr: "sameday: jobs.json: no such file or folder\n" }
  })
}

test "history lists each run, and the stored files that it read and wrote" with scenarios {
  with_site(() => {
    for day in [22, 23] { send_day(day, "a") }
    _ = run_command("watch --once")
    send("calls", "2027-02-23", "fixed", revision: 2)
    _ = run_command("watch --once")

    // Each path is replaced by the record in its file.
    lines = run_command("history balance 2027-02-23").stdout.lines().map(line => {
      ["", "", role, path] = line.split(' ').list() else return Text(line)
      "{role} {(read_file(path) else panic("it's in the store")).lines()[1]}"
    })

    expect lines == [
      "run 1, started 2027-03-01 09:02 UTC, succeeded",
      "input (a+r+t)",
      "previous ((a+r+t))",
      "output (((a+r+t))+(a+r+t))",
      "run 2, started 2027-03-01 09:04 UTC, succeeded",
      "input (fixed+r+t)",
      "previous ((a+r+t))",
      "output (((a+r+t))+(fixed+r+t))",
    ]
    expect run_command("history balance 2027-02-24")
      == CommandResult { exit_code: 1, stderr: "sameday: that job has no runs for 2027-02-24\n" }
  })
}

// Each line of rate's history for a date: how a run ended, or the role of one of its files.
fn outline_of_history(date: Str) -> List<Text> {
  run_command("history rate {date}").stdout
    .lines()
    .map(line => { Text(line.cut_text(" UTC, ").1 else line.trim().cut(' ').0) })
}

test "history shows a rerun that's under way, and then that it was interrupted" with scenarios {
  with_billed_site([rate, balance], () => {
    send("calls", "2027-01-05", 1)
    expect watch_once().size == 2
    write_file("slow", "")
    send("calls", "2027-01-05", 2, revision: 2)
    watcher = start_command("watch")
    wait(5s)
    success: List<Text> = ["succeeded", "input", "input", "output"]
    expect outline_of_history("2027-01-05") == success + ["hasn't ended", "input", "input"]

    watcher.signal(:kill)
    _ = watcher.wait_for_exit(1s)
    expect status()
      .contains("2027-01-05 ready to rerun with calls, tariff of 2026-12-15, but no roaming\n")
    _ = watch_once()
    expect outline_of_history("2027-01-05")
      == success + ["was interrupted", "input", "input"] + success
  })
}

test "an unknown time zone or a missing jobs.json is a wrong setting" with scenarios {
  with_billed_site([rate, balance], () => {
    for command in ["status", "check", "watch --once", "close 2027-01-04"] {
      result = run_command("TZ=Nowhere/Land {command}")
      expect result.exit_code == 2 and result.stderr.contains("Nowhere/Land")
    }

    remove_file("jobs.json")
    expect run_command("history rate 2026-12-30")
      == CommandResult { exit_code: 2, stderr: "sameday: jobs.json: no such file or folder\n" }
  })
}
