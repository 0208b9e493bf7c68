// Finds the days that an edit of jobs.json disturbs.
// Those are done under the remembered file and aren't done by the same run under the new
// one, or have ever succeeded and would be gone, or redone on other terms. Closed days can't be
// disturbed, added or taken away. An edit can also break a running total, by changing its outputs.
import io
import time { Date }
import ./books { Books }
import ./config { Config }
import ./config_file
import ./former_makers { PlanOrder }
import ./jobs { Job }
import ./journal
import ./ledger { JobDay, Ledger }
import ./plan
import ./remembered
import ./schedule { Day, Schedule }
import ./terms

// Call this before days are reopened. If jobs.json has an edit that needs no flag while they're
// closed, it then needs none for any day that has run so far, as if a watcher had started with it.
pub fn accept_for_reopening(books: Books) {
  claim before io.save(_, _, _) { last objections(_, _) returned lines and lines.is_empty() }
  claim before io.save(_, _, _) {
    last closed_objections(_, _) returned lines and lines.is_empty()
  }

  edited = config_file.read()
  original = remembered.read() else return
  if original.text == edited.text { return }
  last_date = last_date_run(journal.read()) else return
  if closed_objections(edited, books).is_empty() and objections(edited, books).is_empty() {
    remembered.accept(edited, through: last_date)
    Log.line("this accepts the edit of jobs.json, which the next watcher will use")
  }
}

fn last_date_run(ledger: Ledger) -> Date? { ledger.runs.map((day, _) => day.date).max() }

// Says why this config can't be used with these books, even if it's accepted.
pub fn closed_objections(config: Config, books: Books) -> List<Text> {
  var first_dates = Map<Text, Date>()
  for day in misfits(config, books) {
    first_dates[day.job] = min(first_dates.get(day.job) else day.date, day.date)
  }

  var lines = first_dates.map((job, date) => {
    change = if books.runs.has(JobDay { job, date }) { "takes away" } else { "adds" }
    "job {job}: the edit {change} a day on {date}, which is closed"
  })

  if not lines.is_empty() {
    lines.push("a closed date's days are fixed. Undo the edit, or `reopen` those dates first")
  }

  lines
}

// Returns the closed days that the config lacks, and each job's first new day on a closed date.
fn misfits(config: Config, books: Books) -> List<JobDay> {
  claim result.is_empty()
    == ((every day, _ in books.runs { config.job(day.job) is some(job) and job.runs_on(day.date) })
      and every job in config.jobs { has_no_new_day(job, books) })

  books.runs.keys().filter(day => config.job(day.job)?.runs_on(day.date) != true)
    + config.jobs.filter_map(job => JobDay { job: job.name, date: try first_new_day(job, books) })
}

spec fn has_no_new_day(job: Job, books: Books) -> Bool {
  every date: Date {
    if books.is_closed(date) and job.runs_on(date) {
      books.runs.has(JobDay { job: job.name, date })
    }
  }
}

fn first_new_day(job: Job, books: Books) -> Date? {
  claim (result is none) == has_no_new_day(job, books)

  dates = job.first_date.through(try books.through)
  copy dates.first_where(
    date => job.runs_on(date) and not books.runs.has(JobDay { job: job.name, date })
  )
}

// Says why this config can't take the remembered one's place unasked. It changes nothing.
pub fn objections(edited: Config, books: Books) -> List<Text> {
  original = remembered.read() else return []
  if original.text == edited.text { return [] }

  // The runs of a watcher that's stopped for this edit may never end.
  now = Clock.now()
  var ledger = journal.read()
  ledger.interrupt_runs(now)

  // The plans cover every day that has run, even if the clock has since been set back.
  last_date = last_date_run(ledger) else return []
  before = plan.schedules(original, ledger, books, last_date, now)
  after = plan.schedules(edited, ledger, books, last_date, now)
  both = Versions { original: PlanOrder(original, ledger), edited: PlanOrder(edited, ledger) }

  accepted = remembered.accepted_through(edited)
  var lines = before.filter_map(schedule => {
    var dates = disturbed_dates(schedule, after, both, ledger)
    if accepted is some(through) { dates.retain(date => date > through) }
    first = try dates.first()
    "job {schedule.job.name}: the edit disturbs {dates.size.with_noun("day", "days")}, from {first}"
  })

  if not lines.is_empty() {
    lines.push("those days have been done. Undo the edit, or use `watch --accept` to go ahead")
  }

  lines + output_objections(original, edited, ledger)
}

// The next day would get the previous day's outputs under their old names, even a closed day's.
fn output_objections(original: Config, edited: Config, ledger: Ledger) -> List<Text> {
  claim result.is_empty() == every before in original.jobs {
    if edited.job(before.name) is some(after)
        and (before.needs_previous_day or after.needs_previous_day)
        and any day, runs in ledger.runs { day.job == before.name and runs.has_any_success() } {
      (every feed in before.outputs { after.outputs.has(feed) })
        and every feed in after.outputs { before.outputs.has(feed) }
    }
  }

  var lines = original.jobs.filter_map(before => {
    after = try edited.job(before.name)
    if not before.needs_previous_day and not after.needs_previous_day { return none }
    feeds = before.outputs.filter(feed => not after.outputs.has(feed))
      + after.outputs.filter(feed => not before.outputs.has(feed))
    if feeds.is_empty() or not ledger.has_any_success(before.name) { return none }
    "job {before.name}: it needs the previous day, and the edit changes its outputs: {feeds.join(", ")}"
  })

  if not lines.is_empty() {
    lines.push("the next day would get the old outputs. Undo the edit, or use `watch --accept`")
  }

  lines
}

// Both files' jobs, in the order that they're planned.
data Versions { original: PlanOrder, edited: PlanOrder }

fn Versions.keep_terms(self, job: Str, date: Date, ledger: Ledger) -> Bool {
  terms.of(job, date, @original, ledger) == terms.of(job, date, @edited, ledger)
}

// The day is as it was if it's done by the same run. One that isn't done has to stay a day, on the
// same terms, but only if it has ever succeeded. A closed one is left to `closed_objections`.
spec fn is_disturbed(job: Text, day: Day, after: [Day], both: Versions, ledger: Ledger) -> Bool {
  if day.is_closed { return false }
  if day.standing is :done(run, _, _) {
    not any other in after { other.date == day.date and other.counted_run() == run }
  } else {
    ledger.runs_of(JobDay { job, date: day.date }).has_any_success()
      and not (after.any(other => other.date == day.date)
        and both.keep_terms(job, day.date, ledger))
  }
}

// A job that's gone has no days.
spec fn days_of(job: Text, all: [Schedule]) -> [Day] {
  if all.first_where(each => each.job.name == job) is some(same_job) { same_job.days } else { [] }
}

fn disturbed_dates(
  before: Schedule,
  after: [Schedule],
  both: Versions,
  ledger: Ledger,
) -> List<Date> {
  claim every day in before.days {
    if is_disturbed(before.job.name, day, days_of(before.job.name, after), both, ledger) {
      result.has(day.date)
    }
  }

  claim every date in result {
    any day in before.days {
      day.date == date
        and is_disturbed(before.job.name, day, days_of(before.job.name, after), both, ledger)
    }
  }

  days = after.first_where(each => each.job.name == before.job.name)?.days else []
  dates = Set.of(days.map(day => day.date))
  results = Set.of(days.map(day => (day.date, day.counted_run())))

  // Without these steps, the proof takes a long search.
  prove identical(days, days_of(before.job.name, after))
  prove every date: Date { dates.has(date) == days.any(other => other.date == date) }
  prove every date: Date {
    every run: Int {
      results.has((date, run))
        == any other in days { other.date == date and other.counted_run() == run }
    }
  }

  before.days.filter_map(day => {
    if day.is_closed { return none }
    is_kept = if day.counted_run() is some(run) {
      results.has((day.date, run))
    } else {
      not ledger.runs_of(JobDay { job: before.job.name, date: day.date }).has_any_success()
        or dates.has(day.date) and both.keep_terms(before.job.name, day.date, ledger)
    }

    if is_kept { none } else { day.date }
  })
}
