// Which dates are closed, and the run that each closed day stands by.
import bytes { Bytes }
import time { Date }
import ./ledger { JobDay }
import ./schedule { Schedule }

// Every date up to `through` is closed. `runs` has the number of each closed day's run.
pub type Books { pub readonly through: Date? = none, pub readonly runs: Map<JobDay, Int> = Map() }

pub Books is Bytes { is_saved = true }

// The first day of each job that keeps a date from being closed.
pub data Unfinished { days: List<JobDay> }

pub fn Books.new() -> Books { Books {} }

pub fn Books.is_closed(self, date: Date) -> Bool {
  @through is some(through) and date.day_number() <= through.day_number()
}

pub fn Books.summary(self) -> Text {
  through = @through else return "No date is closed."
  "The books are closed through {through}."
}

spec fn is_done_by(plan: [Schedule], job: Text, date: Date, run: Int) -> Bool {
  any each in plan {
    each.job.name == job and any day in each.days { day.date == date and day.counted_run() == run }
  }
}

// Closes an open date and every earlier one. The plan has to reach just as far as that date.
pub fn Books.close(edit self, date: Date, plan: [Schedule]) {
  require not @is_closed(date)
  proved require every each in plan {
    each.end == max(each.job.first_date.day_number(), date.day_number() + 1)
  }

  // It's closed just if every job's days are done, and otherwise nothing changes.
  claim succeeds == every each in plan {
    every day in each.days { day.standing is :done(_, _, _) }
  }

  claim if succeeds { @through == date } else { identical(self, old self) }

  // Each day that this closes is given the run that it's done by.
  claim if succeeds {
    every each in plan {
      every day in each.days {
        (old self).is_closed(day.date)
          or @runs.get(JobDay { job: each.job.name, date: day.date }) is some(run)
            and is_done_by(plan, each.job.name, day.date, run)
      }
    }
  }

  // A day that was closed already keeps its run.
  claim every day, run in old @runs {
    if (old self).is_closed(day.date) { @runs.get(day) == run }
  }

  unfinished = plan.filter_map(each => {
    day = try each.days.first_where(day => day.standing is not :done(_, _, _))
    JobDay { job: each.job.name, date: day.date }
  })

  if not unfinished.is_empty() { fail Unfinished { days: unfinished } }
  for each in plan {
    for day in each.days {
      if @is_closed(day.date) { continue }
      run = day.counted_run() else panic("every day is done")
      @runs[JobDay { job: each.job.name, date: day.date }] = run
    }
  }

  @through = date
}

// Opens this date and every later one.
pub fn Books.reopen(edit self, date: Date) {
  claim every other: Date {
    @is_closed(other) == ((old self).is_closed(other) and other.day_number() < date.day_number())
  }

  // The days that stay closed keep their runs, and the others are forgotten.
  claim if (old self).is_closed(date) {
    every day, _ in @runs { @is_closed(day.date) }
  }

  claim every day, run in old @runs {
    if @is_closed(day.date) { @runs.get(day) == run }
  }

  if not @is_closed(date) { return }
  @runs.retain((day, _) => day.date.day_number() < date.day_number())
  @through = date.plus_days(-1)
}
