// The three checks of an edit of jobs.json. They read no file, and only say what they've found.
//
// - `misfits` finds the days on closed dates that it adds or takes away.
// - `disturbed_days` finds the open days that are done and would no longer be done by the same run,
//   and those that have ever succeeded and would be gone, or redone on other terms.
// - `changed_outputs` finds the running totals that it would break.
import time { Date }
import ./books { Books }
import ./config { Config }
import ./former_makers { PlanOrder }
import ./jobs { Job }
import ./ledger { JobDay, Ledger }
import ./plan
import ./schedule { Day, Schedule }
import ./terms

pub data DisturbedDays { job: Text, count: Int, first: Date }

// The feeds that an edit adds to a job's outputs, or takes out of them.
pub data ChangedOutputs { job: Text, feeds: List<Text> }

// Returns the closed days that the config lacks, and each job's first new day on a closed date.
pub fn misfits(config: Config, books: Books) -> List<JobDay> {
  claim result.is_empty()
    == ((every day, _ in books.runs { config.job(day.job) is some(job) and job.runs_on(day.date) })
      and every job in config.jobs { has_no_new_day(job, books) })

  books.runs.keys().filter(day => config.job(day.job)?.runs_on(day.date) != true)
    + config.jobs.filter_map(job => JobDay { job: job.name, date: try first_new_day(job, books) })
}

spec fn has_no_new_day(job: Job, books: Books) -> Bool {
  every date: Date {
    if books.is_closed(date) and job.runs_on(date) {
      books.runs.has(JobDay { job: job.name, date })
    }
  }
}

fn first_new_day(job: Job, books: Books) -> Date? {
  claim (result is none) == has_no_new_day(job, books)

  dates = job.first_date.through(try books.through)
  copy dates.first_where(
    date => job.runs_on(date) and not books.runs.has(JobDay { job: job.name, date })
  )
}

// Both files' jobs, in the order that they're planned.
data BothOrders { original: PlanOrder, edited: PlanOrder }

fn BothOrders.keep_terms(self, job: Str, date: Date, ledger: Ledger) -> Bool {
  terms.of(job, date, @original, ledger) == terms.of(job, date, @edited, ledger)
}

// Returns each job's disturbed days after `accepted_through`, by comparing a plan under each file.
pub fn disturbed_days(
  original: Config,
  edited: Config,
  ledger: Ledger,
  books: Books,
  accepted_through: Date?,
  now: Moment,
) -> List<DisturbedDays> {
  // The plans cover every day that has run, even if the clock has since been set back.
  last_date = ledger.last_date_run() else return []
  before = plan.schedules(original, ledger, books, last_date, now)
  after = plan.schedules(edited, ledger, books, last_date, now)
  both = BothOrders { original: PlanOrder(original, ledger), edited: PlanOrder(edited, ledger) }
  before.filter_map(schedule => {
    var dates = disturbed_dates(schedule, after, both, ledger)
    if accepted_through is some(through) { dates.retain(date => date > through) }
    DisturbedDays { job: schedule.job.name, count: dates.size, first: try dates.first() }
  })
}

// The day is as it was if it's done by the same run. One that isn't done has to stay a day, on the
// same terms, but only if it has ever succeeded. A closed one is left to `misfits`.
spec fn is_disturbed(job: Text, day: Day, after: [Day], both: BothOrders, ledger: Ledger) -> Bool {
  if day.is_closed { return false }
  if day.standing is :done(run, _, _) {
    not any other in after { other.date == day.date and other.counted_run() == run }
  } else {
    ledger.runs_of(JobDay { job, date: day.date }).has_any_success()
      and not (after.any(other => other.date == day.date)
        and both.keep_terms(job, day.date, ledger))
  }
}

// A job that's gone has no days.
spec fn days_of(job: Text, all: [Schedule]) -> [Day] {
  if all.first_where(each => each.job.name == job) is some(same_job) { same_job.days } else { [] }
}

fn disturbed_dates(
  before: Schedule,
  after: [Schedule],
  both: BothOrders,
  ledger: Ledger,
) -> List<Date> {
  claim every day in before.days {
    if is_disturbed(before.job.name, day, days_of(before.job.name, after), both, ledger) {
      result.has(day.date)
    }
  }

  claim every date in result {
    any day in before.days {
      day.date == date
        and is_disturbed(before.job.name, day, days_of(before.job.name, after), both, ledger)
    }
  }

  days = after.first_where(each => each.job.name == before.job.name)?.days else []
  dates = Set.of(days.map(day => day.date))
  results = Set.of(days.map(day => (day.date, day.counted_run())))

  // Without these steps, the proof takes a long search.
  prove identical(days, days_of(before.job.name, after))
  prove every date: Date { dates.has(date) == days.any(other => other.date == date) }
  prove every date: Date {
    every run: Int {
      results.has((date, run))
        == any other in days { other.date == date and other.counted_run() == run }
    }
  }

  before.days.filter_map(day => {
    if day.is_closed { return none }
    is_kept = if day.counted_run() is some(run) {
      results.has((day.date, run))
    } else {
      not ledger.runs_of(JobDay { job: before.job.name, date: day.date }).has_any_success()
        or dates.has(day.date) and both.keep_terms(before.job.name, day.date, ledger)
    }

    if is_kept { none } else { day.date }
  })
}

// The next day would get the previous day's outputs under their old names, even a closed day's.
pub fn changed_outputs(original: Config, edited: Config, ledger: Ledger) -> List<ChangedOutputs> {
  claim result.is_empty() == every before in original.jobs {
    if edited.job(before.name) is some(after)
        and (before.needs_previous_day or after.needs_previous_day)
        and any day, runs in ledger.runs { day.job == before.name and runs.has_any_success() } {
      (every feed in before.outputs { after.outputs.has(feed) })
        and every feed in after.outputs { before.outputs.has(feed) }
    }
  }

  original.jobs.filter_map(before => {
    after = try edited.job(before.name)
    if not before.needs_previous_day and not after.needs_previous_day { return none }
    feeds = before.outputs.filter(feed => not after.outputs.has(feed))
      + after.outputs.filter(feed => not before.outputs.has(feed))
    if feeds.is_empty() or not ledger.has_any_success(before.name) { return none }
    ChangedOutputs { job: before.name, feeds }
  })
}
