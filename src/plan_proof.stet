// What's true of the shelf while a plan is being made.
part of plan

// The shelf has this offer for the feed, or one of a later date.
spec fn covers(shelf: Shelf, feed: Text, offer: Offer) -> Bool {
  shelf.get(feed) is some(latest)
    and (latest.date().day_number() > offer.date().day_number() or latest == offer)
}

spec fn ends_before(shelf: Shelf, day_number: Int) -> Bool {
  every _, offer in shelf { offer.date().day_number() < day_number }
}

spec fn has_delivery(shelf: Shelf, ledger: Ledger, feed: Text, date: Date) -> Bool {
  ledger.newest(feed, date) is some(file) and covers(shelf, feed, :present(file.version, file.at))
}

spec fn has_deliveries(shelf: Shelf, end: Int, config: Config, ledger: Ledger) -> Bool {
  every (feed, date), _ in ledger.deliveries {
    if freshness.comes_from_outside(config, feed) and date.day_number() < end {
      has_delivery(shelf, ledger, feed, date)
    }
  }
}

// Each file from outside is on the shelf, has given way to a later one, or is still to be shelved.
spec fn misses_no_delivery(
  shelf: Shelf,
  unshelved: [(Text, Date)],
  config: Config,
  ledger: Ledger,
) -> Bool {
  every (feed, date), _ in ledger.deliveries {
    if freshness.comes_from_outside(config, feed) {
      unshelved.has((feed, date)) or has_delivery(shelf, ledger, feed, date)
    }
  }
}

spec fn is_latest_first(unshelved: [(Text, Date)]) -> Bool {
  every later in 0..unshelved.size {
    every earlier in 0..later {
      unshelved[earlier].1.day_number() >= unshelved[later].1.day_number()
    }
  }
}

// Shelving these files would push aside only offers of earlier dates.
spec fn is_behind(shelf: Shelf, unshelved: [(Text, Date)], ledger: Ledger) -> Bool {
  every (feed, date) in unshelved {
    ledger.newest(feed, date) is some(file)
      and if shelf.get(feed) is some(offer) {
        offer.date().day_number() < date.day_number() or offer == :present(file.version, file.at)
      }
  }
}

// Every job is planned up to this day number, and those before `next` for that day too.
spec fn has_reached(all: [Schedule], config: Config, day_number: Int, next: Int) -> Bool {
  all.size == config.jobs.size and every at, each in all {
    identical(each.job, config.jobs[at])
      and each.end == max(
        each.job.first_date.day_number(),
        if at < next { day_number + 1 } else { day_number },
      )
  }
}
