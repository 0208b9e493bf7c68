// What jobs.json says that a day can be given, whichever files have come.
import time { Date }
import ./config { Config }
import ./former_makers { PlanOrder }
import ./jobs { Job, Need }
import ./ledger { JobDay, Ledger }

// The rule for one feed, and the days of other jobs whose outputs could meet it.
data InputTerms {
  optional: Bool,
  carry_days: Size,
  outputs: List<JobDay>,
  old_outputs: List<JobDay>,
}

pub data Terms { inputs: Map<Text, InputTerms>, previous_day: Date? }

// Returns none if there's no such day.
pub fn of(name: Str, date: Date, order: PlanOrder, ledger: Ledger) -> Terms? {
  job = try order.config.job(name)
  if not job.runs_on(date) { return none }

  var inputs = Map<Text, InputTerms>()
  for feed, need in job.inputs {
    if not need.applies_on(date) { continue }
    inputs[feed] = InputTerms {
      optional: need.optional,
      carry_days: need.carry_days,
      outputs: outputs_for(feed, need, date, order.config),
      old_outputs: order.old_outputs_for(job, feed, date, ledger),
    }
  }

  Terms { inputs, previous_day: previous_day(job, date) }
}

fn outputs_for(feed: Str, need: Need, date: Date, config: Config) -> List<JobDay> {
  maker = config.maker_of(feed) else return []
  maker.days_accepted_by(need, date).map(made => JobDay { job: maker.name, date: made })
}

fn previous_day(job: Job, date: Date) -> Date? {
  if job.needs_previous_day { job.latest_day(try date.plus_days(-1)) } else { none }
}
