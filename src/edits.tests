import server/scenarios { run_command }
import ./example {
  balance, convert, new_runs, rate, retired, send, status, watch_once, with_billed_site, write_jobs,
}
import ./site { files_at }

with scenarios

fn later_balance() -> Text { balance.replace("2026-12-30", "2026-12-31") }

// Both commands have to refuse jobs.json, and name just these jobs and days.
fn expect_refusal(disturbed: [Str]) {
  for command in ["watch --once", "check"] {
    result = run_command(command)
    expect new_runs() == [] and result.exit_code == 2 and result.stdout == ""
    named = result.stderr.lines().filter_map(line => line.strip_prefix("sameday: jobs.json: job "))
    expect named.sorted() == disturbed
  }
}

test "an edit that would bill days again is refused until it's undone" {
  with_billed_site([rate, balance], () => {
    write_jobs([rate, later_balance()])
    send("calls", "2027-01-05", 1)
    for _ in 0..2 {
      expect_refusal(["balance: the edit disturbs 3 days, from 2026-12-30"])
    }

    expect files_at("inbox/").size == 1

    write_jobs([rate, balance])
    expect watch_once() == ["rate 2027-01-05 5", "balance 2027-01-05 105"]
  })
}

// The next test draws edits of three jobs, and judges each by the status before it and after.

table Target | entry: Str {
  converting | convert
  rating     | rate
  balancing  | balance
}

table When   | date: Str {
  before_all | "2026-12-29"
  first      | "2026-12-30"
  second     | "2026-12-31"
  third      | "2027-01-04"
  after_all  | "2027-01-05"
}

type Change =
  | first_date(When)
  | last_date(When)
  | new_input(is_optional: Bool, from: When)
  | new_name
  | new_output_name
  | no_calendar
  | removed

// Each edit is made to the jobs that the site began with, so it also undoes the one before.
data Edit { target: Target, change: Change, holiday: When? }

fn changed(job: Str, change: Change) -> Text? {
  match change {
    :first_date(when) => job.replace("2026-12-30", when.date)
    :last_date(when) => retired(job, max(when.date, "2026-12-30"))
    :new_input(is_optional, from) => {
      rule = "\"fees\": \{\"optional\": {is_optional}, \"from\": \"{from.date}\"}"
      job.replace(`"inputs": {`, "\"inputs\": \{{rule},")
    }
    :new_name => "\"new-{job.trim_start().trim_prefix(`"`)}"
    :new_output_name => job.replace(`"outputs": ["`, `"outputs": ["new-`)
    :no_calendar => job.replace(`"calendar": "office",`, "")
    :removed => none
  }
}

fn Edit.write(self) {
  jobs = Target.all.filter_map(each => {
    if each == @target { changed(each.entry, @change) } else { Text(each.entry) }
  })

  write_jobs(jobs.map(job => job[..]), @holiday?.date)
}

// Each job's days that are done. There are at most three, so the status lists them all.
fn done_days() -> Map<Text, List<Text>> {
  var days = Map<Text, List<Text>>(), job = ""
  for line in status().lines() {
    if line.ends_with(" done") { job = line.cut(':').0 }
    if line.words().list() is [date, "done", ..] { days.get_or_insert(job, []).push(date) }
  }

  days
}

type Edits = List<Edit> where it.size <= 4

test "an edit is refused just if a day that's done would no longer be" (edits: Edits) {
  set_time_limit(120s)
  with_billed_site([convert, rate, balance], () => {
    var before = done_days()
    for attempt in edits {
      attempt.write()
      after = done_days()
      disturbed = before.filter_map((job, days) => {
        lost = days.filter(date => after.get(job)?.has(date) != true)
        "{job}: the edit disturbs {lost.size.with_noun("day", "days")}, from {try lost.first()}"
      })

      if disturbed.is_empty() {
        for run in watch_once() {
          [job, date, _] = run.words().list() else panic("that's not a run")
          expect before.get(job)?.has(date) != true
        }

        before = done_days()
      } else {
        expect_refusal(disturbed.sorted().map(line => line[..]))
      }
    }
  })
}
