// These tests run the real main on a simulated machine.
import server/scenarios { CommandResult, read_file, remove_file, run_command, write_file }
import ./machine { send }
import ./samples { billing_json }
import ./traced_site { send_day, with_site }

test "check lists the jobs, or says what's wrong with jobs.json" with scenarios {
  with_site(() => {
    expect run_command("check") == CommandResult { stdout: "rate\nbalance\n" }

    write_file("jobs.json", billing_json.replace(`["rate"]`, "[]"))
    expect run_command("check") == CommandResult {
      exit_code: 2,
      stderr: "sameday: jobs.json: job rate: its command is empty\n",
    }

    remove_file("jobs.json")
    expect run_command("check")
      == CommandResult { exit_code: 2, stderr: "sameday: jobs.json: no such file or folder\n" }
  })
}

test "history lists each run, and the stored files that it read and wrote" with scenarios {
  with_site(() => {
    for day in [22, 23] { send_day(day, "a") }
    _ = run_command("watch --once")
    send("calls", "2027-02-23", "fixed", revision: 2)
    _ = run_command("watch --once")

    // Each path is replaced by the record in its file.
    lines = run_command("history balance 2027-02-23").stdout.lines().map(line => {
      ["", "", role, path] = line.split(' ').list() else return Text(line)
      "{role} {(read_file(path) else panic("it's in the store")).lines()[1]}"
    })

    expect lines == [
      "run 1, started 2027-03-01 09:02 UTC, succeeded",
      "input (a+r+t)",
      "previous ((a+r+t))",
      "output (((a+r+t))+(a+r+t))",
      "run 2, started 2027-03-01 09:04 UTC, succeeded",
      "input (fixed+r+t)",
      "previous ((a+r+t))",
      "output (((a+r+t))+(fixed+r+t))",
    ]
    expect run_command("history balance 2027-02-24")
      == CommandResult { exit_code: 1, stderr: "sameday: that job has no runs for 2027-02-24\n" }
  })
}
