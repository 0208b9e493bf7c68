// What's true of the shelf while a plan is being made. This proof counts in day numbers, as
// `Schedule.end` does, and compares dates that way too, since mixing the two makes it much slower.
part of plan

// What `schedules` claims, of the days that have been planned so far.
spec fn is_sound(all: [Schedule], config: Config, ledger: Ledger, books: Books) -> Bool {
  heeds_old_outputs(all, config, ledger) and every reader in all {
    agrees_with_ledger(reader, ledger)
      and agrees_with_books(reader, ledger, books)
      and freshness.has_newest_deliveries(reader, config, ledger)
      and freshness.has_only_current_files(reader, all, config, ledger)
      and every maker in all { freshness.has_newest_outputs(reader, maker, ledger) }
  }
}

spec fn is_stocked(shelf: Shelf, all: [Schedule], config: Config, ledger: Ledger) -> Bool {
  offers_only_current_files(shelf, all, config, ledger)
    and has_old_outputs(shelf, all, config, ledger)
    and every maker in all { has_outputs(shelf, maker) }
}

// The shelf has this offer for the feed, or one of a later date.
spec fn covers(shelf: Shelf, feed: Text, offer: Offer) -> Bool {
  shelf.get(feed) is some(latest)
    and (latest.date().day_number() > offer.date().day_number() or latest == offer)
}

spec fn ends_before(shelf: Shelf, day_number: Int) -> Bool {
  every _, offer in shelf { offer.date().day_number() < day_number }
}

spec fn has_delivery(shelf: Shelf, ledger: Ledger, feed: Text, date: Date) -> Bool {
  ledger.newest(feed, date) is some(file) and covers(shelf, feed, :present(file.version, file.at))
}

spec fn has_deliveries(shelf: Shelf, end: Int, config: Config, ledger: Ledger) -> Bool {
  every (feed, date), _ in ledger.deliveries {
    if freshness.comes_from_outside(config, feed) and date.day_number() < end {
      has_delivery(shelf, ledger, feed, date)
    }
  }
}

// Each file from outside is on the shelf, has given way to a later one, or is still to be shelved.
spec fn misses_no_delivery(
  shelf: Shelf,
  unshelved: [(Text, Date)],
  config: Config,
  ledger: Ledger,
) -> Bool {
  every (feed, date), _ in ledger.deliveries {
    if freshness.comes_from_outside(config, feed) {
      unshelved.has((feed, date)) or has_delivery(shelf, ledger, feed, date)
    }
  }
}

spec fn is_latest_first(unshelved: [(Text, Date)]) -> Bool {
  every later in 0..unshelved.size {
    every earlier in 0..later {
      unshelved[earlier].1.day_number() >= unshelved[later].1.day_number()
    }
  }
}

// Shelving these files would push aside only offers of earlier dates.
spec fn is_behind(shelf: Shelf, unshelved: [(Text, Date)], ledger: Ledger) -> Bool {
  every (feed, date) in unshelved {
    ledger.newest(feed, date) is some(file)
      and if shelf.get(feed) is some(offer) {
        offer.date().day_number() < date.day_number() or offer == :present(file.version, file.at)
      }
  }
}

// Every job is planned up to this day number, and those before `next` for that day too.
spec fn has_reached(all: [Schedule], config: Config, day_number: Int, next: Int) -> Bool {
  all.size == config.jobs.size and every at, each in all {
    identical(each.job, config.jobs[at])
      and each.end == max(
        each.job.first_date.day_number(),
        if at < next { day_number + 1 } else { day_number },
      )
  }
}

// The shelf has each output that's due, or word that it's coming, unless it has a later one.
spec fn has_outputs(shelf: Shelf, maker: Schedule) -> Bool {
  every made in maker.days {
    every feed in maker.job.outputs {
      if freshness.is_due(made, feed) { covers(shelf, feed, offer_of(maker.job, made, feed)) }
    }
  }
}

spec fn offer_of(job: Job, made: Day, feed: Text) -> Offer {
  if made.standing is :done(_, outputs, at) and outputs.get(feed) is some(version) {
    :present(version, at)
  } else {
    :coming(made.date, job.name)
  }
}

// The schedule is as it was, but for a day of this date that it may have gained.
spec fn has_grown(before: Schedule, after: Schedule, date: Date) -> Bool {
  identical(after.job, before.job)
    and before.days.size <= after.days.size <= before.days.size + 1
    and (every at, day in before.days { identical(after.days[at], day) })
    and every at in before.days.size..after.days.size { after.days[at].date == date }
}

// The jobs are as they were, but for a day of this date that the one at `next` may have gained.
spec fn has_one_grown(before: [Schedule], after: [Schedule], next: Int, date: Date) -> Bool {
  0 <= next < before.size
    and after.size == before.size
    and has_grown(before[next], after[next], date)
    and every at, each in before { at == next or identical(after[at], each) }
}

// If the schedule has a new day that's ready or done, its files are the shelf's.
spec fn takes_from(
  shelf: Shelf,
  before: Schedule,
  after: Schedule,
  date: Date,
  ledger: Ledger,
) -> Bool {
  every at in before.days.size..after.days.size {
    if schedule.inputs_of(after.job, after.days[at], ledger) is some(inputs) {
      matching.is_taken_from(shelf, after.job, date, inputs.files)
    }
  }
}

// A new day whose files come from the shelf passes over none of the outputs that it covers.
proof fn reader_may_grow(
  before: Schedule,
  after: Schedule,
  maker: Schedule,
  date: Date,
  shelf: Shelf,
  ledger: Ledger,
) {
  require has_grown(before, after, date) and freshness.has_newest_outputs(before, maker, ledger)
  require has_outputs(shelf, maker) and ends_before(shelf, date.day_number() + 1)
  require takes_from(shelf, before, after, date, ledger)

  claim freshness.has_newest_outputs(after, maker, ledger)
}

// A new day's outputs can't have been missed by a job that doesn't read them, or isn't there yet.
proof fn maker_may_grow(
  reader: Schedule,
  before: Schedule,
  after: Schedule,
  date: Date,
  ledger: Ledger,
) {
  require has_grown(before, after, date) and freshness.has_newest_outputs(reader, before, ledger)
  require after.job.outputs.all(feed => not reader.job.inputs.has(feed))
    or every day in reader.days { day.date.day_number() < date.day_number() }

  claim freshness.has_newest_outputs(reader, after, ledger)
}

// What the config's check says of two of its jobs.
proof fn jobs_are_apart(config: Config, at: Int, other: Int) {
  require 0 <= at < config.jobs.size and 0 <= other < config.jobs.size

  claim every feed in config.jobs[other].outputs {
    (at > other or not config.jobs[at].inputs.has(feed))
      and (at == other or not config.jobs[at].outputs.has(feed))
  }
}

// The job has put its outputs for this date on the shelf, where nothing is of a later date.
spec fn is_restocked(before: Shelf, after: Shelf, job: Job, date: Date) -> Bool {
  every feed, offer in before {
    offer.date().day_number() <= date.day_number()
      and after.get(feed) is some(latest)
      and (latest == offer
        or latest.date() == date
          and (job.outputs.has(feed) or offer.date().day_number() < date.day_number()))
  }
}

// One job's outputs hide no other job's of the same date, and only its own of earlier ones.
proof fn outputs_stay(before: Shelf, after: Shelf, job: Job, date: Date, maker: Schedule) {
  require is_restocked(before, after, job, date) and has_outputs(before, maker)
  require maker.job.outputs.all(feed => not job.outputs.has(feed))
    or every day in maker.days { day.date.day_number() < date.day_number() }

  claim has_outputs(after, maker)
}

spec fn offers_only_current_files(
  shelf: Shelf,
  all: [Schedule],
  config: Config,
  ledger: Ledger,
) -> Bool {
  every feed, offer in shelf {
    if offer is :present(version, _) { freshness.is_current(feed, version, all, config, ledger) }
  }
}

// A day that's done stays done as more days are planned.
proof fn files_stay_current(
  before: [Schedule],
  after: [Schedule],
  next: Int,
  date: Date,
  config: Config,
  ledger: Ledger,
) {
  require has_one_grown(before, after, next, date)

  claim every feed: Text {
    every version: Version {
      if freshness.is_current(feed, version, before, config, ledger) {
        freshness.is_current(feed, version, after, config, ledger)
      }
    }
  }
}

proof fn still_covered(before: Shelf, after: Shelf, maker: Schedule) {
  require has_outputs(before, maker) and every feed, offer in before { covers(after, feed, offer) }

  claim has_outputs(after, maker)
}
