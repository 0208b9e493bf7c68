// Edits of the outputs of a job that needs the previous day.
import server/scenarios { run_command }
import ./edits_helpers { close, expect_refusal, feeds_in_history, outputs_changed, reopen }
import ./example_site { balance, rate, watch_once, with_billed_site, with_new_site, write_jobs }
import ./machine { files_at, send }

with scenarios

fn balance_making(outputs: Str) -> Text {
  balance.replace(`["balance"]`, `["owing"]`).replace(`["balances"]`, outputs)
}

type Total = balances | owed | summary

// What jobs.json may say of the job that keeps the running totals.
data Totals { first: Total, others: List<Total>, needs_previous_day: Bool }

fn Totals.write(self) {
  feeds = Set.of([@first] + @others).keys().map(total => "\"{total.name}\"")
  write_jobs([rate, balance_making("[{feeds.join(",")}]").replace("true", "{@needs_previous_day}")])
}

test "renaming the output of a job that needs the previous day needs the flag, closed or not" {
  books = each("open", "closed", "reopened")
  with_billed_site([rate, balance], () => {
    if books != "open" { close("2027-01-04") }
    write_jobs([rate, balance_making(`["owed"]`)])
    if books == "reopened" { reopen("2026-12-30") }
    send("calls", "2027-01-05", 1)
    expect_refusal([outputs_changed("balances, owed")])
    expect files_at("inbox/").size == 1

    expect watch_once("--accept") == ["rate 2027-01-05 5", "owing 2027-01-05 105"]
    expect files_at("state/files/owed/") == ["HDR|owed|2027-01-05|1\n105\nTRL|1\n"]
    expect run_command("check").exit_code == 0
  })
}

test "adding an output needs the flag only if its job needs the previous day" {
  with_billed_site([rate, balance], () => {
    write_jobs([rate, balance_making(`["balances", "summary"]`)])
    expect_refusal([outputs_changed("summary")])
    write_jobs([rate.replace(`["rated"]`, `["rated", "summary"]`), balance])
    expect run_command("check").exit_code == 0 and watch_once() == []
  })
}

test "renaming an output needs no flag if its job has never succeeded" {
  with_new_site([rate, balance], () => {
    send("calls", "2026-12-30", -1)
    expect watch_once() == ["rate 2026-12-31 35", "rate 2027-01-04 15"]
    write_jobs([rate, balance_making(`["owed"]`)])
    expect run_command("check").exit_code == 0 and watch_once() == []
  })
}

test "no edit has a running total dropped, or begun from nothing, unless it's accepted" (
  before: Totals,
  after: Totals,
) {
  set_time_limit(120s)
  with_new_site([rate, balance], () => {
    before.write()
    expect watch_once().size == 6
    close("2027-01-04")  // So no day that has run can object.
    after.write()
    send("calls", "2027-01-05", 1)
    is_refused = run_command("watch --once").exit_code == 2
    if is_refused { expect watch_once("--accept").size == 2 }

    is_carried_on = feeds_in_history("output", "balance", "2027-01-04")
      == feeds_in_history("output", "balance", "2027-01-05")
    has_total = before.needs_previous_day or after.needs_previous_day
    expect is_refused == (has_total and not is_carried_on)
    if after.needs_previous_day {
      expect feeds_in_history("previous", "balance", "2027-01-05")
        == feeds_in_history("output", "balance", "2027-01-04")
    }
  })
}
