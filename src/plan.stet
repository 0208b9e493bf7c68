// Works out every job's schedule from the ledger, and which runs to start next. Nothing here is
// saved, so a plan can't go stale.
part plan_proof, former_makers_proof

import time { Date }
import ./books { Books }
import ./config { Config }
import ./former_makers { PlanOrder }
import ./freshness
import ./jobs { Job }
import ./ledger { JobDay, Ledger }
import ./matching { Offer, Shelf }
import ./runs { Inputs, Version }
import ./schedule { Day, Schedule }

pub data Work { day: JobDay, inputs: Inputs }

pub spec fn agrees_with_ledger(each: Schedule, ledger: Ledger) -> Bool {
  schedule.follows_previous_days(each, ledger) and every day in each.days {
    schedule.agrees_with(ledger.runs_of(JobDay { job: each.job.name, date: day.date }), day)
  }
}

pub spec fn agrees_with_books(each: Schedule, ledger: Ledger, books: Books) -> Bool {
  every day in each.days { schedule.keeps_to_books(each.job, day, ledger, books) }
}

// Says where every job stands on each of its days, with a job after those that it reads from.
pub fn schedules(
  config: Config,
  ledger: Ledger,
  books: Books,
  today: Date,
  now: Moment,
) -> List<Schedule> {
  // Every job is planned as far as today, and no further.
  claim is_permutation(result.map(each => each.job), config.jobs)
  claim every each in result {
    each.end == max(each.job.first_date.day_number(), today.day_number() + 1)
  }

  // Each day stands as the ledger's runs say.
  claim every each in result { agrees_with_ledger(each, ledger) }

  // A closed day stands as the books say, and is never ready.
  claim every each in result { agrees_with_books(each, ledger, books) }

  // No open day is ready or done without the newest files that have come from outside.
  claim every reader in result { freshness.has_newest_deliveries(reader, config, ledger) }

  // Nor without the newest outputs of other jobs, nor while one that it could use is in doubt.
  claim every reader in result {
    every maker in result { freshness.has_newest_outputs(reader, maker, ledger) }
  }

  // Nor by passing over what a job made before that feed was taken out of its outputs.
  claim every later, reader in result {
    every at, maker in result {
      freshness.skips_no_old_output(reader, maker, at < later, config, ledger)
    }
  }

  // And it has no other files, such as an older revision, or an output that another run or another
  // job has replaced.
  claim every reader in result {
    freshness.has_only_current_files(reader, result, config, ledger)
  }

  ordered = PlanOrder(config, ledger).config
  all = plan_in_order(ordered, ledger, books, today, now)
  proof order_picks_no_maker(all, ordered, config, ledger)
  prove identical(all.map(each => each.job), ordered.jobs)
  prove every job in ordered.jobs {
    any other in config.jobs { identical(other, job) }
  }

  all
}

// Goes through the dates up to today, and through the jobs in the config's order on each.
fn plan_in_order(
  config: Config,
  ledger: Ledger,
  books: Books,
  today: Date,
  now: Moment,
) -> List<Schedule> {
  claim has_reached(result, config, today.day_number() + 1, 0)
    and is_sound(result, config, ledger, books)

  var all = config.jobs.map(job => Schedule.new(job))
  var shelf = Map<Text, Offer>()
  proof no_days_skip_nothing(shelf, all, config, ledger)
  first_date = config.jobs.map(job => job.first_date).min() else return all

  var unshelved = ledger.deliveries.keys().sorted_by(((_, date)) => -date.day_number())
  for passed, date in first_date.through(today) {
    invariant has_reached(all, config, first_date.day_number() + passed, 0)
    invariant ends_before(shelf, first_date.day_number() + passed)
    invariant is_latest_first(unshelved) and is_behind(shelf, unshelved, ledger)
    invariant misses_no_delivery(shelf, unshelved, config, ledger)
    invariant is_sound(all, config, ledger, books) and is_stocked(shelf, all, config, ledger)

    spec earlier = shelf
    shelve_deliveries(edit shelf, edit unshelved, date, ledger)

    // A file from outside pushes aside only what's of an earlier date.
    prove every maker in all { has_outputs(shelf, maker) } by {
      still_covered(earlier, shelf, maker)
    }

    proof old_outputs_stay(earlier, shelf, all, config, ledger)

    for next in 0..all.size {
      invariant has_reached(all, config, date.day_number(), next)
      invariant ends_before(shelf, date.day_number() + 1)
      invariant has_deliveries(shelf, date.day_number() + 1, config, ledger)
      invariant is_sound(all, config, ledger, books) and is_stocked(shelf, all, config, ledger)

      plan_day(edit all, next, date, edit shelf, config, ledger, books, now)
    }
  }

  all
}

// Plans one job for one date, and offers its outputs to the jobs after it.
fn plan_day(
  edit all: List<Schedule>,
  next: Int,
  date: Date,
  edit shelf: Shelf,
  config: Config,
  ledger: Ledger,
  books: Books,
  now: Moment,
) {
  proved require 0 <= next < all.size and has_reached(all, config, date.day_number(), next)
  proved require ends_before(shelf, date.day_number() + 1)
  proved require has_deliveries(shelf, date.day_number() + 1, config, ledger)
  proved require is_sound(all, config, ledger, books) and is_stocked(shelf, all, config, ledger)

  claim has_reached(all, config, date.day_number(), next + 1)
  claim ends_before(shelf, date.day_number() + 1)
  claim has_deliveries(shelf, date.day_number() + 1, config, ledger)
  claim is_sound(all, config, ledger, books) and is_stocked(shelf, all, config, ledger)

  all[next].add_date(date, shelf, config, ledger, books, now)
  spec planned = all[next]
  prove freshness.has_newest_deliveries(planned, config, ledger)

  proof files_stay_current(old all, all, next, date, config, ledger)
  prove offers_only_current_files(shelf, all, config, ledger)
  prove freshness.has_only_current_files(planned, all, config, ledger)

  // The new day was matched against a shelf that had every job's outputs.
  prove every maker in old all { freshness.has_newest_outputs(planned, maker, ledger) } by {
    reader_may_grow((old all)[next], planned, maker, date, shelf, ledger)
  }

  // No job that reads this one's outputs has got as far as this date.
  prove every at, reader in all { freshness.has_newest_outputs(reader, planned, ledger) } by {
    jobs_are_apart(config, at, next)
    maker_may_grow(reader, (old all)[next], planned, date, ledger)
  }

  proof old_outputs_stay_heeded(shelf, old all, all, next, date, config, ledger)

  all[next].offer_outputs(date, edit shelf, config, ledger)
  prove is_restocked(old shelf, shelf, planned.job, date)
  prove every at, maker in old all { has_outputs(shelf, maker) } by {
    jobs_are_apart(config, at, next)
    outputs_stay(old shelf, shelf, planned.job, date, maker)
  }

  prove has_outputs(shelf, planned)
  proof old_outputs_stay(old shelf, shelf, old all, config, ledger)
  proof old_outputs_are_added(shelf, old all, all, next, date, config, ledger)
}

// Moves the newest revision of each file up to this date from `unshelved` to the shelf.
fn shelve_deliveries(
  edit shelf: Shelf,
  edit unshelved: List<(Text, Date)>,
  date: Date,
  ledger: Ledger,
) {
  proved require is_latest_first(unshelved) and is_behind(shelf, unshelved, ledger)
  proved require ends_before(shelf, date.day_number() + 1)

  claim ends_before(shelf, date.day_number() + 1)
  claim unshelved.is_prefix_of(old unshelved)
  claim every (_, file_date) in unshelved { file_date.day_number() > date.day_number() }
  claim every (feed, file_date) in (old unshelved)[unshelved.size..] {
    has_delivery(shelf, ledger, feed, file_date)
  }

  claim every feed, offer in old shelf { covers(shelf, feed, offer) }
  claim every feed, offer in shelf {
    (old shelf).get(feed) == offer
      or offer is :present(version, _) and ledger.newest(feed, version.date)?.version == version
  }

  while unshelved.last() is some((feed, file_date)) and file_date <= date {
    invariant ends_before(shelf, date.day_number() + 1)
    invariant unshelved.is_prefix_of(old unshelved) and is_behind(shelf, unshelved, ledger)
    invariant every (each, each_date) in (old unshelved)[unshelved.size..] {
      has_delivery(shelf, ledger, each, each_date)
    }

    invariant every each, offer in old shelf { covers(shelf, each, offer) }

    file = ledger.newest(feed, file_date) else panic("the ledger lists only what has come")
    shelf[feed] = :present(file.version, file.at)
    _ = unshelved.pop()
  }
}

pub spec fn is_ready(all: [Schedule], work: Work) -> Bool {
  any schedule in all {
    schedule.job.name == work.day.job
      and schedule.days.any(
        day => day.date == work.day.date and day.standing == :ready(work.inputs)
      )
  }
}

// Returns the earliest ready day of each job that isn't busy, with the earliest dates first.
pub fn next_work(all: [Schedule], busy: [JobDay]) -> List<Work> {
  claim every work in result { is_ready(all, work) }
  claim every work in result { not busy.any(day => day.job == work.day.job) }

  // No job sits idle while it has a day that's ready, or takes a later day first.
  claim every schedule in all {
    every day in schedule.days {
      if day.standing is :ready(_) and not busy.any(other => other.job == schedule.job.name) {
        any work in result {
          work.day.job == schedule.job.name and work.day.date <= day.date
        }
      }
    }
  }

  var found = List<Work>()
  for schedule in all {
    job = schedule.job.name
    if busy.any(day => day.job == job) { continue }
    if schedule.days.first_where(day => day.standing is :ready(_)) is some(day)
        and day.standing is :ready(inputs) {
      found.push(Work { day: JobDay { job, date: day.date }, inputs })
    }
  }

  found.sort_by(work => work.day.date)
  found
}
