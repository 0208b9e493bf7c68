// These tests run the real main on a simulated machine.
import server/scenarios { CommandResult, remove_file, run_command, write_file }
import ./samples { billing_json }
import ./site { with_site }

test "check lists the jobs, or says what's wrong with jobs.json" with scenarios {
  with_site(() => {
    expect run_command("check") == CommandResult { stdout: "rate\nbalance\n" }

    write_file("jobs.json", billing_json.replace(`["rate"]`, "[]"))
    expect run_command("check") == CommandResult {
      exit_code: 2,
      stderr: "sameday: jobs.json: job rate: its command is empty\n",
    }

    remove_file("jobs.json")
    expect run_command("check")
      == CommandResult { exit_code: 2, stderr: "sameday: jobs.json: no such file or folder\n" }
  })
}
