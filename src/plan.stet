// Works out every job's schedule from the ledger, and which runs to start next. Nothing here is
// saved, so a plan can't go stale.
import time { Date }
import ./config { Config }
import ./ledger { JobDay, Ledger }
import ./matching { Shelf }
import ./runs { Inputs }
import ./schedule { Schedule }

pub data Work { day: JobDay, inputs: Inputs }

// Goes through the dates up to today, and through the jobs in dependency order on each.
pub fn schedules(config: Config, ledger: Ledger, today: Date, now: Moment) -> List<Schedule> {
  var all = config.jobs.map(job => Schedule.new(job))
  first_date = config.jobs.map(job => job.first_date).min() else return all

  var shelf = Map<Text, matching.Offer>()
  var unshelved = ledger.deliveries.keys().sorted_by(((_, date)) => -date.day_number())
  for date in first_date.through(today) {
    while unshelved.last() is some((feed, file_date)) and file_date <= date {
      file = ledger.newest(feed, file_date) else panic("the ledger lists only what has come")
      shelf[feed] = :present(file.version, file.at)
      _ = unshelved.pop()
    }

    for edit schedule in all {
      schedule.add_date(date, shelf, ledger, now)
      schedule.offer_outputs(date, edit shelf)
    }
  }

  all
}

pub spec fn is_ready(all: [Schedule], work: Work) -> Bool {
  any schedule in all {
    schedule.job.name == work.day.job
      and schedule.days.any(
        day => day.date == work.day.date and day.standing == :ready(work.inputs)
      )
  }
}

// Returns the earliest ready day of each job that isn't busy, with the earliest dates first.
pub fn next_work(all: [Schedule], busy: [JobDay]) -> List<Work> {
  claim every work in result { is_ready(all, work) }
  claim every work in result { not busy.any(day => day.job == work.day.job) }

  // No job sits idle while it has a day that's ready, or takes a later day first.
  claim every schedule in all {
    every day in schedule.days {
      if day.standing is :ready(_) and not busy.any(other => other.job == schedule.job.name) {
        any work in result {
          work.day.job == schedule.job.name and work.day.date.day_number() <= day.date.day_number()
        }
      }
    }
  }

  var found = List<Work>()
  for schedule in all {
    job = schedule.job.name
    if busy.any(day => day.job == job) { continue }
    if schedule.days.first_where(day => day.standing is :ready(_)) is some(day)
        and day.standing is :ready(inputs) {
      found.push(Work { day: JobDay { job, date: day.date }, inputs })
    }
  }

  found.sort_by(work => work.day.date)
  found
}
