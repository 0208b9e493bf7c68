// A job's old outputs stand after their feed is taken out of its `outputs`. This says whose they
// are.
import time { Date }
import ./config { Config }
import ./ledger { JobDay, Ledger }

// Returns the one former maker whose old output of this feed and date counts, which is the latest.
// The others' have been replaced, so they don't come back if a rerun leaves this one without it.
pub fn maker(config: Config, ledger: Ledger, feed: Str, date: Date) -> Text? {
  names = try ledger.makers.get(feed)
  copy names.first_where(name => {
    config.job(name) is some(job)
      and not job.outputs.has(feed)
      and job.runs_on(date)
      and ledger.runs_of(JobDay { job: name, date }).all.any(run => run.has_made(feed))
  })
}
