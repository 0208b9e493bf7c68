import server/scenarios { CommandResult, run_command }
import ./example { balance, status, watch_once, rate, with_new_site }

fn daily_balance() -> Text { balance.replace(`"calendar": "office",`, "") }

fn refusal(date: Str) -> CommandResult {
  problem = "job balance: it requires rated for {date}, but rate doesn't run for that date"
  CommandResult { exit_code: 2, stderr: "sameday: jobs.json: {problem}\n" }
}

test "check refuses a job that would wait for good, and the status says why" with scenarios {
  with_new_site([rate, daily_balance()], () => {
    expect run_command("check") == refusal("2027-01-09")
    expect watch_once().size == 5
    expect status().contains(
      "2027-01-01 waiting for rated from the job rate, but rate doesn't run for that date\n"
    )
    expect status().contains("2027-01-05 waiting for rated from the job rate; its own result")
  })
}
