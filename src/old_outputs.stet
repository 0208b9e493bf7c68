// A job's old outputs stand after their feed is taken out of its `outputs`. This says whose count.
import time { Date }
import ./config { Config }
import ./ledger { JobDay, Ledger }

// The job has made this feed for one of its days, and no longer lists it.
pub fn has_one(job: Text, feed: Text, date: Date, config: Config, ledger: Ledger) -> Bool {
  config.jobs.any(each => each.name == job and each.runs_on(date) and not each.outputs.has(feed))
    and ledger.runs_of(JobDay { job, date }).all.any(run => run.has_made(feed))
}

// No other job that has one made the feed more recently.
pub spec fn is_latest(job: Text, feed: Text, date: Date, config: Config, ledger: Ledger) -> Bool {
  opaque
  has_one(job, feed, date, config, ledger)
    and ledger.makers.get(feed) is some(latest_first)
    and any at, name in latest_first {
      name == job and every earlier in 0..at {
        not has_one(latest_first[earlier], feed, date, config, ledger)
      }
    }
}

// Returns the one former maker whose old output of this feed and date counts. The others' have been
// replaced, so they don't come back if a rerun leaves this one without it.
pub fn maker(feed: Text, date: Date, config: Config, ledger: Ledger) -> Text? {
  claim every job: Text {
    (result == job) == is_latest(job, feed, date, config, ledger)
  }

  copy ledger.makers.get(feed)?.first_where(job => has_one(job, feed, date, config, ledger))
}
