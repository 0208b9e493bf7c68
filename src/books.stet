// Which dates are closed, and the run that each closed day stands by.
import bytes { Bytes }
import time { Date }
import ./ledger { JobDay }
import ./schedule { Schedule }

// Every date up to `through` is closed. `runs` has the number of each closed day's run.
pub type Books { pub readonly through: Date? = none, pub readonly runs: Map<JobDay, Int> = Map() }

pub Books is Bytes { is_saved = true }

// The first day of each job that keeps a date from being closed.
pub data Unfinished { days: List<JobDay> }

pub fn Books.new() -> Books { Books {} }

pub fn Books.is_closed(self, date: Date) -> Bool { @through is some(through) and date <= through }

pub fn Books.summary(self) -> Text {
  through = @through else return "No date is closed."
  "The books are closed through {through}."
}

spec fn is_done_by(plan: [Schedule], job: Text, date: Date, run: Int) -> Bool {
  any each in plan {
    each.job.name == job and any day in each.days { day.date == date and day.counted_run() == run }
  }
}

// The plan has every job's days through this date, and may have later ones.
spec fn reaches(plan: [Schedule], date: Date) -> Bool {
  every each in plan { each.end > date.day_number() }
}

pub spec fn is_done_through(plan: [Schedule], date: Date) -> Bool {
  every each in plan {
    every day in each.days {
      if day.date <= date { day.standing is :done(_, _, _) }
    }
  }
}

// Each day that's closed now, and wasn't before, has the run that it's done by.
pub spec fn has_runs_of(plan: [Schedule], before: Books, after: Books) -> Bool {
  every each in plan {
    every day in each.days {
      if after.is_closed(day.date) and not before.is_closed(day.date) {
        after.runs.get(JobDay { job: each.job.name, date: day.date }) is some(run)
          and is_done_by(plan, each.job.name, day.date, run)
      }
    }
  }
}

// No date has been opened, and a day that was closed already keeps its run.
pub spec fn keeps_closed_days(before: Books, after: Books) -> Bool {
  (every date: Date {
    if before.is_closed(date) { after.is_closed(date) }
  })
    and every day, run in before.runs {
      if before.is_closed(day.date) { after.runs.get(day) == run }
    }
}

// Closes an open date and every earlier one.
pub fn Books.close(edit self, date: Date, plan: [Schedule]) {
  require not @is_closed(date)
  proved require reaches(plan, date)

  // It's closed just if every job's days through it are done, and otherwise nothing changes.
  claim succeeds == is_done_through(plan, date)
  claim if succeeds { @through == date } else { identical(self, old self) }
  claim keeps_closed_days(old self, self)

  // Each day that this closes is given the run that it's done by.
  claim if succeeds { has_runs_of(plan, old self, self) }

  unfinished = first_unfinished_days(plan).filter(day => day.date <= date)
  if not unfinished.is_empty() { fail Unfinished { days: unfinished } }
  for each in plan {
    for day in each.days {
      if @is_closed(day.date) or day.date > date { continue }
      run = day.counted_run() else panic("every day is done")
      @runs[JobDay { job: each.job.name, date: day.date }] = run
    }
  }

  @through = date
}

// Closes as many dates as can be closed, up to `limit`.
pub fn Books.close_up_to(edit self, limit: Date, plan: [Schedule]) {
  proved require reaches(plan, limit)

  claim every date: Date {
    @is_closed(date)
      == ((old self).is_closed(date) or date <= limit and is_done_through(plan, date))
  }

  claim has_runs_of(plan, old self, self) and keeps_closed_days(old self, self)

  date = last_done_date(plan, limit) else return
  if @is_closed(date) { return }
  @close(date, plan) catch _ { panic("every day through that date is done") }
}

// Returns the latest date up to `limit` that every job is done through.
fn last_done_date(plan: [Schedule], limit: Date) -> Date? {
  claim every date: Date {
    (result is some(through) and date <= through) == (date <= limit and is_done_through(plan, date))
  }

  first = first_unfinished_days(plan).map(day => day.date).min() else return limit
  if first > limit { limit } else { first.plus_days(-1) }
}

fn first_unfinished_days(plan: [Schedule]) -> List<JobDay> {
  claim every date: Date {
    is_done_through(plan, date) == every day in result { day.date > date }
  }

  plan.filter_map(each => {
    day = try each.days.first_where(day => day.standing is not :done(_, _, _))
    JobDay { job: each.job.name, date: day.date }
  })
}

// Opens this date and every later one.
pub fn Books.reopen(edit self, date: Date) {
  claim every other: Date {
    @is_closed(other) == ((old self).is_closed(other) and other < date)
  }

  // The days that stay closed keep their runs, and the others are forgotten.
  claim if (old self).is_closed(date) {
    every day, _ in @runs { @is_closed(day.date) }
  }

  claim every day, run in old @runs {
    if @is_closed(day.date) { @runs.get(day) == run }
  }

  if not @is_closed(date) { return }
  @runs.retain((day, _) => day.date < date)
  @through = date.plus_days(-1)
}
