// Works out every job's schedule from the ledger, and which runs to start next. Nothing here is
// saved, so a plan can't go stale.
import time { Date }
import ./config { Config }
import ./ledger { JobDay, Ledger }
import ./matching { Shelf }
import ./runs { Inputs }
import ./schedule { Schedule }

pub data Work { day: JobDay, inputs: Inputs }

pub spec fn agrees_with_ledger(each: Schedule, ledger: Ledger) -> Bool {
  schedule.follows_previous_days(each, ledger) and every day in each.days {
    schedule.agrees_with(ledger.runs_of(JobDay { job: each.job.name, date: day.date }), day)
  }
}

// Goes through the dates up to today, and through the jobs in dependency order on each.
pub fn schedules(config: Config, ledger: Ledger, today: Date, now: Moment) -> List<Schedule> {
  // Every job is planned as far as today, and no further.
  claim result.size == config.jobs.size
  claim every at, each in result {
    identical(each.job, config.jobs[at])
      and each.end == max(each.job.first_date.day_number(), today.day_number() + 1)
  }

  // Each day stands as the ledger's runs say.
  claim every each in result { agrees_with_ledger(each, ledger) }

  var all = config.jobs.map(job => Schedule.new(job))
  first_date = config.jobs.map(job => job.first_date).min() else return all

  var shelf = Map<Text, matching.Offer>()
  var unshelved = ledger.deliveries.keys().sorted_by(((_, date)) => -date.day_number())
  for passed, date in first_date.through(today) {
    invariant all.size == config.jobs.size
    invariant every at, each in all {
      identical(each.job, config.jobs[at])
        and each.end == max(each.job.first_date.day_number(), first_date.day_number() + passed)
    }

    invariant every each in all { agrees_with_ledger(each, ledger) }

    while unshelved.last() is some((feed, file_date)) and file_date <= date {
      file = ledger.newest(feed, file_date) else panic("the ledger lists only what has come")
      shelf[feed] = :present(file.version, file.at)
      _ = unshelved.pop()
    }

    for next in 0..all.size {
      invariant all.size == config.jobs.size
      invariant every at, each in all {
        identical(each.job, config.jobs[at])
          and each.end == max(
            each.job.first_date.day_number(),
            date.day_number() + if at < next { 1 } else { 0 },
          )
      }

      invariant every each in all { agrees_with_ledger(each, ledger) }

      all[next].add_date(date, shelf, ledger, now)
      all[next].offer_outputs(date, edit shelf)
    }
  }

  all
}

pub spec fn is_ready(all: [Schedule], work: Work) -> Bool {
  any schedule in all {
    schedule.job.name == work.day.job
      and schedule.days.any(
        day => day.date == work.day.date and day.standing == :ready(work.inputs)
      )
  }
}

// Returns the earliest ready day of each job that isn't busy, with the earliest dates first.
pub fn next_work(all: [Schedule], busy: [JobDay]) -> List<Work> {
  claim every work in result { is_ready(all, work) }
  claim every work in result { not busy.any(day => day.job == work.day.job) }

  // No job sits idle while it has a day that's ready, or takes a later day first.
  claim every schedule in all {
    every day in schedule.days {
      if day.standing is :ready(_) and not busy.any(other => other.job == schedule.job.name) {
        any work in result {
          work.day.job == schedule.job.name and work.day.date.day_number() <= day.date.day_number()
        }
      }
    }
  }

  var found = List<Work>()
  for schedule in all {
    job = schedule.job.name
    if busy.any(day => day.job == job) { continue }
    if schedule.days.first_where(day => day.standing is :ready(_)) is some(day)
        and day.standing is :ready(inputs) {
      found.push(Work { day: JobDay { job, date: day.date }, inputs })
    }
  }

  found.sort_by(work => work.day.date)
  found
}
