// Remembers the jobs.json that the watcher last started with, and finds the days that an edit of it
// disturbs. Those are done under the remembered file, and aren't under the new one.
import error
import io
import time { Date }
import ./config { Config }
import ./journal
import ./plan
import ./schedule { Schedule }

const remembered_file: Path = "state/jobs.json"

pub fn remember(config: Config) {
  // It's the text that was parsed, whatever jobs.json holds by now, and it survives a power cut.
  claim if succeeds { io.save returned _ }
  claim before io.save(_, text, is_durable) { text == config.source and is_durable }

  io.save(remembered_file, config.source)
}

// Says why this config can't take the remembered one's place unasked. It changes nothing.
pub fn objections(edited: Config) -> List<Text> {
  source = io.read(remembered_file) catch io.Error { reason: :missing, .. } { return [] }
  if source == edited.source { return [] }
  remembered = config.parse(source) catch _ {
    fail error.other("state/jobs.json is damaged, so only `watch --accept` can replace it")
  }

  // The runs of a watcher that's stopped for this edit may never end.
  now = Clock.now()
  var ledger = journal.read()
  ledger.interrupt_runs(now)

  // The plans cover every day that has run, even if the clock has since been set back.
  last_date = ledger.runs.map((day, _) => day.date).max() else return []
  before = plan.schedules(remembered, ledger, last_date, now)
  after = plan.schedules(edited, ledger, last_date, now)
  var lines = before.filter_map(schedule => {
    dates = disturbed_dates(schedule, after)
    first = try dates.first()
    "job {schedule.job.name}: the edit disturbs {dates.size.with_noun("day", "days")}, from {first}"
  })

  if not lines.is_empty() {
    lines.push("those days are done. Undo the edit, or use `watch --accept` to rerun or drop them")
  }

  lines
}

spec fn has_done(schedule: Schedule, date: Date) -> Bool {
  any day in schedule.days { day.date == date and day.standing is :done(_, _, _) }
}

fn disturbed_dates(before: Schedule, after: [Schedule]) -> List<Date> {
  // A day that was done is left out only if it's still done, for the same job.
  claim every day in before.days {
    if day.standing is :done(_, _, _) and not result.has(day.date) {
      any schedule in after {
        schedule.job.name == before.job.name and has_done(schedule, day.date)
      }
    }
  }

  claim every date in result { has_done(before, date) }

  same_job = after.first_where(schedule => schedule.job.name == before.job.name)
    else return done_dates(before)
  still_done = Set.of(done_dates(same_job))
  done_dates(before).filter(date => not still_done.has(date))
}

fn done_dates(schedule: Schedule) -> List<Date> {
  schedule.days.filter_map(day => if day.standing is :done(_, _, _) { day.date } else { none })
}
