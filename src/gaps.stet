// Finds gaps. A gap is a day on which a job requires an output that can never come, because the
// job that makes it has no day that the rule would accept.
import time { Date }
import ./config { Config }
import ./jobs { Job, Need }

// Names the first gap from the date `earliest` on, for each job and feed that has one.
pub fn objections(config: Config, earliest: Date) -> List<Text> {
  config.jobs.flat_map(reader => reader.inputs.filter_map((feed, need) => {
    maker = try config.maker_of(feed)
    date = try first_gap(reader, need, maker, earliest)
    "job {reader.name}: it requires {feed} for {date}, but {reason(maker)}"
  }))
}

pub fn reason(maker: Job) -> Text { "{maker.name} doesn't run for that date" }

pub fn is_gap(reader: Job, need: Need, maker: Job, date: Date) -> Bool {
  claim result
    == (reader.runs_on(date)
      and need.applies_on(date)
      and not need.optional
      and every made: Date { not (maker.runs_on(made) and need.accepts(made, date)) })

  reader.runs_on(date)
    and need.applies_on(date)
    and not need.optional
    and not (maker.latest_day(date) is some(made) and need.accepts(made, date))
}

// A gap could be centuries away, so this doesn't try every date. The day a week before the first
// gap wasn't one, and only these turning points can make one week differ from the last.
fn first_gap(reader: Job, need: Need, maker: Job, earliest: Date) -> Date? {
  var of_reader: List<Date> = [earliest, reader.first_date] + reader.calendar.holidays.keys()
  if need.from is some(from) { of_reader.push(from) }
  var of_maker = maker.calendar.holidays.keys()
  if maker.last_date is some(last) { of_maker.push(last) }

  // A day that the maker misses isn't felt until its earlier output is too old to carry over.
  candidates = of_reader.flat_map(date => within_a_week(date, 0))
    + of_maker.flat_map(date => within_a_week(date, need.carry_days))
  candidates.filter(date => date >= earliest and is_gap(reader, need, maker, date)).min()
}

// The dates up to a week either side of `days_later` days after `date`.
fn within_a_week(date: Date, days_later: Size) -> List<Date> {
  List.filled_by(15, at => days_later + at - 7).filter_map(days => date.plus_days(days))
}
