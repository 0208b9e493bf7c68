import server/scenarios { run_command }
import ./example { balance, new_runs, rate, send, watch_once, with_billed_site, write_jobs }
import ./site { files_at }

with scenarios

fn later_balance() -> Text { balance.replace("2026-12-30", "2026-12-31") }

// Both commands have to refuse jobs.json, and name just these jobs and days.
fn expect_refusal(disturbed: [Str]) {
  for command in ["watch --once", "check"] {
    result = run_command(command)
    expect new_runs() == [] and result.exit_code == 2 and result.stdout == ""
    named = result.stderr.lines().filter_map(line => line.strip_prefix("sameday: jobs.json: job "))
    expect named.sorted() == disturbed
  }
}

test "an edit that would bill days again is refused until it's undone" {
  with_billed_site([rate, balance], () => {
    write_jobs([rate, later_balance()])
    send("calls", "2027-01-05", 1)
    for _ in 0..2 {
      expect_refusal(["balance: the edit disturbs 3 days, from 2026-12-30"])
    }

    expect files_at("inbox/").size == 1

    write_jobs([rate, balance])
    expect watch_once() == ["rate 2027-01-05 5", "balance 2027-01-05 105"]
  })
}
