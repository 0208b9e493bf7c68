// Says what it means for an open day's files to be the newest ones. Only claims use this, and it's
// written in terms of the ledger and the finished plan, so it doesn't depend on the shelf.
import time { Date }
import ./config { Config }
import ./former_makers
import ./jobs { Job }
import ./ledger { Ledger }
import ./runs { Files, Version }
import ./schedule { Day, Schedule }

// If the job's rule would accept a file of this feed and date, it has that version or a later
// date's. With no version, only a later date's will do.
pub spec fn keeps_up(
  job: Job,
  date: Date,
  files: Files,
  feed: Text,
  file_date: Date,
  version: Version?,
) -> Bool {
  if job.inputs.get(feed) is some(need)
      and need.applies_on(date)
      and need.accepts(file_date, date) {
    files.get(feed) is some(used) and (used.date > file_date or used == version)
  } else {
    true
  }
}

pub spec fn comes_from_outside(config: Config, feed: Text) -> Bool {
  every job in config.jobs { not job.outputs.has(feed) }
}

// No day that's ready or done has passed over a file from outside, or its highest revision.
pub spec fn has_newest_deliveries(reader: Schedule, config: Config, ledger: Ledger) -> Bool {
  every day in reader.days {
    if schedule.inputs_of(reader.job, day, ledger) is some(inputs) {
      every (feed, date), _ in ledger.deliveries {
        if comes_from_outside(config, feed) and ledger.newest(feed, date) is some(file) {
          keeps_up(reader.job, day.date, inputs.files, feed, date, file.version)
        }
      }
    }
  }
}

// No day of the reader's that's ready or done has passed over an output of the maker's, or gone
// ahead of one that's expected. An output is expected if it's on its way, or a correction has put
// it in doubt.
pub spec fn has_newest_outputs(reader: Schedule, maker: Schedule, ledger: Ledger) -> Bool {
  every day in reader.days {
    if schedule.inputs_of(reader.job, day, ledger) is some(inputs) {
      every made in maker.days {
        every feed in maker.job.outputs {
          if is_due(made, feed) {
            keeps_up(reader.job, day.date, inputs.files, feed, made.date, output_of(made, feed))
          }
        }
      }
    }
  }
}

// Only a day that's done has outputs, whatever its earlier runs made.
pub spec fn output_of(made: Day, feed: Text) -> Version? {
  if made.standing is :done(_, outputs, _) { outputs.get(feed) } else { none }
}

pub spec fn is_due(made: Day, feed: Text) -> Bool {
  if made.standing is :done(_, outputs, _) { outputs.has(feed) } else { made.is_expected }
}

// The job no longer makes this feed, and its old output for this day stands or is in doubt.
pub spec fn is_old_and_due(
  job: Job,
  made: Day,
  feed: Text,
  config: Config,
  ledger: Ledger,
) -> Bool {
  former_makers.is_latest(job.name, feed, made.date, config, ledger) and is_due(made, feed)
}

// No day of the reader's that's ready or done has gone without such an output, or fallen back on an
// earlier date's file. One of its own date counts only if the maker is planned first.
pub spec fn skips_no_old_output(
  reader: Schedule,
  maker: Schedule,
  is_maker_first: Bool,
  config: Config,
  ledger: Ledger,
) -> Bool {
  every day in reader.days {
    if schedule.inputs_of(reader.job, day, ledger) is some(inputs) {
      every made in maker.days {
        every feed: Text {
          if is_old_and_due(maker.job, made, feed, config, ledger)
              and (is_maker_first or made.date < day.date) {
            has_as_late(reader.job, day.date, inputs.files, feed, made.date)
          }
        }
      }
    }
  }
}

// If the job's rule would accept a file of this feed and date, it has one of that date or later.
pub spec fn has_as_late(job: Job, date: Date, files: Files, feed: Text, file_date: Date) -> Bool {
  if job.inputs.get(feed) is some(need)
      and need.applies_on(date)
      and need.accepts(file_date, date) {
    files.get(feed) is some(used) and used.date >= file_date
  } else {
    true
  }
}

// The job makes this feed, or it's the latest of those that used to, and made it for this date.
pub spec fn is_maker_that_counts(
  job: Job,
  feed: Text,
  date: Date,
  config: Config,
  ledger: Ledger,
) -> Bool {
  job.outputs.has(feed) or former_makers.is_latest(job.name, feed, date, config, ledger)
}

// It's the highest revision of a file from outside, or an output of a day that's done, which no
// other job has replaced.
pub spec fn is_current(
  feed: Text,
  version: Version,
  all: [Schedule],
  config: Config,
  ledger: Ledger,
) -> Bool {
  ledger.newest(feed, version.date)?.version == version or any maker in all {
    is_maker_that_counts(maker.job, feed, version.date, config, ledger)
      and any made in maker.days { output_of(made, feed) == version }
  }
}

pub spec fn has_only_current_files(
  reader: Schedule,
  all: [Schedule],
  config: Config,
  ledger: Ledger,
) -> Bool {
  every day in reader.days {
    if schedule.inputs_of(reader.job, day, ledger) is some(inputs) {
      every feed, version in inputs.files { is_current(feed, version, all, config, ledger) }
    }
  }
}
