// What the tests of edits share.
import server/scenarios { run_command }
import ./example_site { balance, new_runs }

pub fn later_balance() -> Text { balance.replace("2026-12-30", "2026-12-31") }

pub fn independent_balance() -> Text { balance.replace("true", "false") }

// What `watch` and `check` say of a job when they refuse an edit.
pub const balance_disturbed = "balance: the edit disturbs 3 days, from 2026-12-30"
pub const rate_disturbed = "rate: the edit disturbs 3 days, from 2026-12-30"

pub fn taken_away(job: Str, date: Str) -> Text {
  "{job}: the edit takes away a day on {date}, which is closed"
}

pub fn added(job: Str, date: Str) -> Text {
  "{job}: the edit adds a day on {date}, which is closed"
}

pub fn outputs_changed(feeds: Str, job: Str = "balance") -> Text {
  "{job}: it needs the previous day, and the edit changes its outputs: {feeds}"
}

pub fn named_jobs(errors: Str) -> List<Text> {
  errors.lines()
    .filter_map(line => Text(try line.strip_prefix("sameday: jobs.json: job ")))
    .sorted()
}

// Both commands have to refuse jobs.json, and name just these jobs and days.
pub fn expect_refusal(disturbed: [Str], flags: Str = "") {
  for command in ["watch --once {flags}", "check"] {
    result = run_command(command)
    expect new_runs() == [] and result.exit_code == 2 and result.stdout == ""
    var named = named_jobs(result.stderr)
    if command == "check" {
      named.retain(line => not line.ends_with("doesn't run for that date"))
    }

    expect named == disturbed.map(line => Text(line))
  }
}

pub fn close(date: Str) { expect run_command("close {date}").exit_code == 0 }

pub fn reopen(date: Str) { expect run_command("reopen {date}").exit_code == 0 }

// The feeds that `history` lists in this role for a job's day.
pub fn feeds_in_history(role: Str, job: Str, date: Str) -> Set<Text> {
  lines = run_command("history {job} {date}").stdout.lines()
  Set.of(
    lines.filter_map(line => Text((try line.strip_prefix("  {role} state/files/")).cut('/').0))
  )
}
