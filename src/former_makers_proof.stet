// Why no day passes over a former maker's old output while a plan is being made.
part of plan

// What `schedules` claims of old outputs, for the days that have been planned so far.
spec fn heeds_old_outputs(all: [Schedule], config: Config, ledger: Ledger) -> Bool {
  opaque
  every later, reader in all {
    every at, maker in all {
      freshness.skips_no_old_output(reader, maker, at < later, config, ledger)
    }
  }
}

// For each old output that's due, the shelf has an offer of its date or a later one.
spec fn has_old_outputs(shelf: Shelf, all: [Schedule], config: Config, ledger: Ledger) -> Bool {
  opaque
  every maker in all { has_old_outputs_of(shelf, maker, config, ledger) }
}

spec fn has_old_outputs_of(shelf: Shelf, maker: Schedule, config: Config, ledger: Ledger) -> Bool {
  every made in maker.days {
    every feed: Text {
      if freshness.is_old_and_due(maker.job, made, feed, config, ledger) {
        shelf.get(feed) is some(offer) and offer.date().day_number() >= made.date.day_number()
      }
    }
  }
}

// The shelf has lost no feed, and has gone back to an earlier date for none.
spec fn has_moved_on(before: Shelf, after: Shelf) -> Bool {
  every feed, offer in before {
    after.get(feed) is some(latest) and latest.date().day_number() >= offer.date().day_number()
  }
}

proof fn no_days_skip_nothing(shelf: Shelf, all: [Schedule], config: Config, ledger: Ledger) {
  require every each in all { each.days.is_empty() }

  claim heeds_old_outputs(all, config, ledger) and has_old_outputs(shelf, all, config, ledger)
}

proof fn old_outputs_stay(
  before: Shelf,
  after: Shelf,
  all: [Schedule],
  config: Config,
  ledger: Ledger,
) {
  require has_old_outputs(before, all, config, ledger) and has_moved_on(before, after)

  claim has_old_outputs(after, all, config, ledger)
}

proof fn old_outputs_are_added(
  shelf: Shelf,
  before: [Schedule],
  after: [Schedule],
  next: Int,
  date: Date,
  config: Config,
  ledger: Ledger,
) {
  require has_one_grown(before, after, next, date)
    and has_old_outputs(shelf, before, config, ledger)
  require every at in before[next].days.size..after[next].days.size {
    every feed: Text {
      if freshness.is_old_and_due(after[next].job, after[next].days[at], feed, config, ledger) {
        shelf.get(feed)?.date() == date
      }
    }
  }

  claim has_old_outputs(shelf, after, config, ledger)
}

proof fn old_outputs_stay_heeded(
  shelf: Shelf,
  before: [Schedule],
  after: [Schedule],
  next: Int,
  date: Date,
  config: Config,
  ledger: Ledger,
) {
  require has_one_grown(before, after, next, date)
    and has_reached(before, config, date.day_number(), next)
  require heeds_old_outputs(before, config, ledger)
    and has_old_outputs(shelf, before, config, ledger)
  require ends_before(shelf, date.day_number() + 1)
    and takes_from(shelf, before[next], after[next], date, ledger)

  claim heeds_old_outputs(after, config, ledger)

  prove every at, maker in before {
    freshness.skips_no_old_output(after[next], maker, at < next, config, ledger)
  } by {
    reader_heeds_old_outputs(
      before[next],
      after[next],
      maker,
      at < next,
      date,
      shelf,
      config,
      ledger,
    )
  }

  // The new day's old outputs aren't due to a job that was planned before it, or isn't there yet.
  prove every at, reader in after {
    freshness.skips_no_old_output(reader, after[next], next < at, config, ledger)
  }
}

// A new day whose files come from the shelf passes over none of the old outputs that it covers.
proof fn reader_heeds_old_outputs(
  before: Schedule,
  after: Schedule,
  maker: Schedule,
  is_maker_first: Bool,
  date: Date,
  shelf: Shelf,
  config: Config,
  ledger: Ledger,
) {
  require has_grown(before, after, date) and takes_from(shelf, before, after, date, ledger)
  require freshness.skips_no_old_output(before, maker, is_maker_first, config, ledger)
  require has_old_outputs_of(shelf, maker, config, ledger)
    and ends_before(shelf, date.day_number() + 1)

  claim freshness.skips_no_old_output(after, maker, is_maker_first, config, ledger)

  prove every at in before.days.size..after.days.size {
    if schedule.inputs_of(after.job, after.days[at], ledger) is some(inputs) {
      every made in maker.days {
        every feed: Text {
          if freshness.is_old_and_due(maker.job, made, feed, config, ledger) {
            freshness.has_as_late(after.job, date, inputs.files, feed, made.date)
          }
        }
      }
    }
  }
}

// Whose old output counts doesn't depend on the order of the jobs.
proof fn order_picks_no_maker(all: [Schedule], ordered: Config, config: Config, ledger: Ledger) {
  require is_permutation(ordered.jobs, config.jobs) and heeds_old_outputs(all, ordered, ledger)
  require every reader in all {
    freshness.has_only_current_files(reader, all, ordered, ledger)
  }

  claim every later, reader in all {
    every at, maker in all {
      freshness.skips_no_old_output(reader, maker, at < later, config, ledger)
    }
  }

  claim every reader in all {
    freshness.has_only_current_files(reader, all, config, ledger)
  }

  same_makers(ordered, config, ledger)
}

proof fn same_makers(ordered: Config, config: Config, ledger: Ledger) {
  require is_permutation(ordered.jobs, config.jobs)

  claim every feed: Text {
    every date: Date {
      every job: Text {
        former_makers.is_latest(job, feed, date, ordered, ledger)
          == former_makers.is_latest(job, feed, date, config, ledger)
      }
    }
  }

  prove every feed: Text {
    every date: Date {
      every job: Text {
        former_makers.has_old_output(job, feed, date, ordered, ledger)
          == former_makers.has_old_output(job, feed, date, config, ledger)
      }
    }
  }
}
