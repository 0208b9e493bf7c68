// What jobs.json says that a day can be given, whichever files have come.
import time { Date }
import ./config { Config }
import ./jobs { Job }
import ./ledger { Ledger }
import ./old_outputs

data Rule { optional: Bool, carry_days: Size }

// A job that makes a feed for a date, or whose old output of it counts.
data Maker { feed: Text, date: Date, job: Text, is_former: Bool }

pub data Terms { rules: Map<Text, Rule>, makers: Set<Maker>, previous_day: Date? }

// Returns none if there's no such day. The config's jobs have to be in the order of the plan.
pub fn of(name: Str, date: Date, config: Config, ledger: Ledger) -> Terms? {
  position = try config.jobs.find_where(job => job.name == name and job.runs_on(date))
  job = config.jobs[position]
  var terms = Terms { rules: Map(), makers: Set(), previous_day: previous_day(job, date) }
  for feed, need in job.inputs {
    if not need.applies_on(date) { continue }
    terms.rules[feed] = Rule { optional: need.optional, carry_days: need.carry_days }
    for at, maker in config.jobs {
      is_former = not maker.outputs.has(feed)
      if is_former and ledger.makers.get(feed)?.has(maker.name) != true { continue }
      oldest = max(maker.first_date, date.plus_days(-need.carry_days) else maker.first_date)
      for made in oldest.through(date) {
        counts = if is_former {
          old_outputs.maker(feed, made, config, ledger) == maker.name
            and (at < position or made < date)
        } else {
          maker.runs_on(made)
        }

        if counts {
          terms.makers.add(Maker { feed, date: made, job: maker.name, is_former })
        }
      }
    }
  }

  terms
}

fn previous_day(job: Job, date: Date) -> Date? {
  if job.needs_previous_day { job.latest_day(try date.plus_days(-1)) } else { none }
}
