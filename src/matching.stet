// Picks the files for one job on one business date, or says what's missing.
import time { Date }
import ./jobs { Job, Minutes }
import ./runs { Files, Version }

// What a feed has for some date. `coming` is an output that this job is making, or that's in doubt.
pub type Offer = present(version: Version, since: Moment) | coming(date: Date, job: Text)

// Each feed's latest offer, up to the date that's being planned.
pub type Shelf = Map<Text, Offer>

pub type Wait =
  | file(feed: Text)                           // a required file hasn't come
  | output(feed: Text, date: Date, job: Text)  // another job has to finish first
  | late_file(feed: Text, until: Moment)       // the job can start without it, but not yet
  | any_file                                   // nothing is required, but nothing has come either
  | previous_day(date: Date)
  | reopening  // the date is closed, but the books have no run of this day's

// The job may start on `files` once `waits` is empty.
pub data Match { files: Files = Map(), waits: List<Wait> = [] }

// Every file is of the business date, or is no older than its rule allows.
pub spec fn has_right_dates(job: Job, date: Date, files: Files) -> Bool {
  every feed, version in files {
    job.inputs.get(feed) is some(need)
      and date.day_number() - need.carry_days <= version.date.day_number() <= date.day_number()
  }
}

pub spec fn has_required_files(job: Job, date: Date, files: Files) -> Bool {
  every feed, need in job.inputs {
    if need.applies_on(date) and not need.optional { files.has(feed) }
  }
}

// The files all come from the shelf, and it offers nothing else that the job could use or await.
pub spec fn is_taken_from(shelf: Shelf, job: Job, date: Date, files: Files) -> Bool {
  (every feed, version in files {
    shelf.get(feed) is some(:present(offered, _)) and offered == version
  })
    and every feed, need in job.inputs {
      if need.applies_on(date)
          and shelf.get(feed) is some(offer)
          and need.accepts(offer.date(), date) {
        offer is :present(version, _) and files.get(feed) == version
      }
    }
}

// Pins each feed's latest file, if its rule accepts it.
pub fn match_files(job: Job, date: Date, shelf: Shelf) -> Match {
  claim has_right_dates(job, date, result.files)
  claim if result.waits.is_empty() { has_required_files(job, date, result.files) }

  claim if result.waits.is_empty() { is_taken_from(shelf, job, date, result.files) }

  // Nothing on the shelf that the job could use is passed over, even if it's optional.
  claim every feed, need in job.inputs {
    if need.applies_on(date)
        and shelf.get(feed) is some(offer)
        and need.accepts(offer.date(), date) {
      match offer {
        :present(version, _) => result.files.get(feed) == version
        :coming(_, _) => not result.waits.is_empty()
      }
    }
  }

  // It waits only if a required file is missing, or a file that it could use is being made.
  claim if not result.waits.is_empty() {
    any feed, need in job.inputs {
      need.applies_on(date) and match shelf.get(feed) {
        some(offer) if need.accepts(offer.date(), date) => offer is :coming(_, _)
        else => not need.optional
      }
    }
  }

  var found = Match {}
  for feed, need in job.inputs {
    if not need.applies_on(date) { continue }
    match shelf.get(feed) {
      some(:present(version, _)) if need.accepts(version.date, date) => found.files[feed] = version
      some(:coming(made_for, maker)) if need.accepts(made_for, date) =>
        found.waits.push(:output(feed, made_for, maker))
      else => if not need.optional { found.waits.push(:file(feed)) }
    }
  }

  found
}

spec fn has_own_file(shelf: Shelf, feed: Str, date: Date) -> Bool {
  shelf.get(feed) is some(:present(version, _)) and version.date == date
}

pub spec fn has_any_own_file(job: Job, date: Date, shelf: Shelf) -> Bool {
  any feed, need in job.inputs { need.applies_on(date) and has_own_file(shelf, feed, date) }
}

// None of the job's files for this date has come in the last so many minutes.
spec fn has_been_quiet(job: Job, date: Date, shelf: Shelf, now: Moment, minutes: Minutes) -> Bool {
  every feed, need in job.inputs {
    if need.applies_on(date)
        and shelf.get(feed) is some(:present(version, since))
        and version.date == date {
      since + 1m * minutes <= now
    }
  }
}

// Returns what a job whose required files are all there should still wait for. It never starts on
// old files alone, and gives a late file its `wait_minutes`, counted from the day's latest arrival.
pub fn late_files(job: Job, date: Date, shelf: Shelf, now: Moment) -> List<Wait> {
  claim if result.is_empty() { has_any_own_file(job, date, shelf) }

  // Once one of the day's own files has come, it waits just while some rule's minutes haven't run
  // out.
  claim if has_any_own_file(job, date, shelf) {
    result.is_empty() == every feed, need in job.inputs {
      if need.applies_on(date) and need.wait_minutes > 0 and not has_own_file(shelf, feed, date) {
        has_been_quiet(job, date, shelf, now, need.wait_minutes)
      }
    }
  }

  latest = latest_arrival(job, date, shelf) else return [:any_file]
  var waits = List<Wait>()
  for feed, need in job.inputs {
    if not need.applies_on(date) { continue }
    until = latest + 1m * need.wait_minutes
    if need.wait_minutes > 0 and now < until and arrival(shelf, feed, date) is none {
      waits.push(:late_file(feed, until))
    }
  }

  waits
}

fn latest_arrival(job: Job, date: Date, shelf: Shelf) -> Moment? {
  claim every feed, need in job.inputs {
    if need.applies_on(date) and arrival(shelf, feed, date) is some(since) {
      result is some(latest) and since <= latest
    }
  }

  claim if result is some(latest) {
    any feed, need in job.inputs {
      need.applies_on(date) and arrival(shelf, feed, date) == latest
    }
  }

  job.inputs
    .filter_map((feed, need) => if need.applies_on(date) {
      arrival(shelf, feed, date)
    } else {
      none
    })
    .max()
}

// Returns when the feed's file for this very date came.
fn arrival(shelf: Shelf, feed: Str, date: Date) -> Moment? {
  some(:present(version, since)) = shelf.get(feed) else return none
  if version.date == date { since } else { none }
}

pub fn Offer.date(self) -> Date {
  match self {
    :present(version, _) => version.date
    :coming(date, _) => date
  }
}
