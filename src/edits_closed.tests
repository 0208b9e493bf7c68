// Edits of jobs.json while some dates are closed, and as they're reopened.
import sim
import server/scenarios { CommandResult, remove_file, run_command, start_command, wait, write_file }
import ./edits_helpers {
  added, balance_disturbed, close, expect_refusal, later_balance, rate_disturbed, reopen,
  taken_away,
}
import ./example_site {
  balance, convert, new_runs, rate, watch_once, with_billed_site, with_new_site, write_jobs,
}
import ./machine { files_at, send, status }

with scenarios

// A job whose output nobody reads.
fn new_job(first_date: Str) -> Text {
  convert.replace("2026-12-30", first_date).replace("roaming", "unread")
}

fn rate_with_fees() -> Text { rate.replace(`"calls": {}`, `"calls": {}, "fees": {}`) }

test "an edit that takes a closed day away or adds one is refused, even if it's accepted" {
  (flags, is_remembered) = (each("", "--accept"), each(true, false))
  with_billed_site([rate, balance], () => {
    close("2027-01-04")
    if not is_remembered { remove_file("state/jobs.json") }
    send("calls", "2027-01-05", 1)
    write_jobs([rate, balance], "2026-12-31")
    expect_refusal([taken_away("balance", "2026-12-31"), taken_away("rate", "2026-12-31")], flags)
    write_jobs([rate])
    expect_refusal([taken_away("balance", "2026-12-30")], flags)
    write_jobs([rate, balance, new_job("2027-01-04")])
    expect_refusal([added("convert", "2027-01-04")], flags)
    expect status().contains("2027-01-04 waiting for the books to be reopened")
    expect files_at("inbox/").size == 1

    write_jobs([rate, balance, new_job("2027-01-05")])
    expect run_command("check").exit_code == 0 and watch_once().size == 3
  })
}

test "any other edit leaves closed days standing, until they're reopened" {
  with_billed_site([rate, balance], () => {
    close("2027-01-04")
    write_jobs([rate_with_fees(), balance])
    expect run_command("check").exit_code == 0 and watch_once() == []
    expect status().contains("rate: 3 days done") and status().contains("balance: 3 days done")
    expect status().contains("2027-01-05 waiting for calls; fees")

    reopen("2027-01-04")
    expect status().contains("2027-01-04 waiting for fees")
    expect run_command("check").exit_code == 0 and watch_once() == []
  })
}

test "reopen says when it accepts an edit" {
  with_billed_site([rate, balance], () => {
    close("2027-01-04")
    write_jobs([rate_with_fees(), balance])
    expect run_command("reopen 2027-01-04") == CommandResult {
      stdout: "The books are closed through 2027-01-03.\n",
      stderr: "this accepts the edit of jobs.json, which the next watcher will use\n",
    }
  })
}

test "reopening accepts such an edit before any watcher has started with it, and no other" {
  with_billed_site([rate, balance], () => {
    close("2027-01-04")
    write_jobs([rate_with_fees(), balance])
    for date in ["2027-01-04", "2026-12-30"] { reopen(date) }
    write_jobs([rate_with_fees().replace("fees", "dues"), balance])
    expect_refusal([balance_disturbed, rate_disturbed])
    write_jobs([rate_with_fees(), balance])
    expect run_command("check").exit_code == 0 and watch_once() == []

    // It isn't accepted a second time.
    write_jobs([rate, balance])
    expect_refusal([rate_disturbed])
    expect watch_once("--accept") == []
    write_jobs([rate_with_fees(), balance])
    expect_refusal([balance_disturbed, rate_disturbed])
  })
}

test "reopening doesn't accept an edit for the days that an earlier watcher goes on to do" {
  with_billed_site([rate, balance], () => {
    close("2027-01-04")
    watcher = start_command("watch")
    wait(1s)
    write_jobs([rate_with_fees(), balance])
    reopen("2026-12-30")
    send("calls", "2027-01-05", 1)
    wait(1s)
    watcher.signal(:term)
    expect watcher.wait_for_exit(5s) == 0 and new_runs().size == 2
    expect_refusal([
      "balance: the edit disturbs 1 day, from 2027-01-05",
      "rate: the edit disturbs 1 day, from 2027-01-05",
    ])
  })
}

test "an edit that took a closed day away needs the flag once that day is reopened" {
  with_billed_site([rate, balance], () => {
    close("2027-01-04")
    write_jobs([rate, later_balance()])
    reopen("2026-12-30")
    expect_refusal([balance_disturbed])
    expect watch_once("--accept") == ["balance 2026-12-31 35", "balance 2027-01-04 50"]
  })
}

test "an edit still needs the flag for the open days that it disturbs" {
  with_billed_site([rate, balance], () => {
    close("2026-12-31")
    write_jobs([rate_with_fees(), balance])
    expect_refusal([
      "balance: the edit disturbs 1 day, from 2027-01-04",
      "rate: the edit disturbs 1 day, from 2027-01-04",
    ])

    reopen("2026-12-30")
    expect_refusal([balance_disturbed, rate_disturbed])
  })
}

test "check doesn't say that today will wait for good, if it's closed" {
  daily = [rate, balance].map(
    job => job.replace(`"calendar": "office",`, "").replace("2026-12-30", "2027-01-09")
  )
  with_new_site([daily[0], daily[1]], () => {
    send("calls", "2027-01-09", 1)
    expect watch_once().size == 2
    maker = new_job("2027-01-10").replace(`"calendar": "office",`, "")
    write_jobs([daily[0].replace(`"calls": {}`, `"calls": {}, "unread": {}`), daily[1], maker])
    expect run_command("check").stderr.contains("it requires unread for 2027-01-09")
    close("2027-01-09")
    expect run_command("check").exit_code == 0
  })
}

test "a watcher with a new job and a closing of its first date never both go ahead" {
  set_time_limit(120s)
  operation = each(1..=160)
  with_billed_site([rate, balance], () => {
    write_jobs([rate, balance, new_job("2027-01-04")])
    write_file("slow", "")
    (watcher, closed) = sim.pause_at_file_operation(
      operation,
      2s,
      () => run_command("watch --once"),
      _ => run_command("close 2027-01-04"),
    )

    is_closed = closed?.exit_code == 0
    if operation == 1 { expect is_closed }
    if operation == 160 { expect not is_closed }
    expect watcher.exit_code == if is_closed { 2 } else { 0 }
    expect new_runs().is_empty() == is_closed
  })
}
