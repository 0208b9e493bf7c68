// A job, and what it needs before it may start.
import json { Json }
import time { Date }
import ./calendar { Calendar }

// The name of a job or a feed. Names become file names, so they're kept plain.
pub type Name = Text where is_name(it), "must be 1 to 100 letters, digits, _ or -"

pub type Minutes = u32

pub fn is_name(text: Str) -> Bool {
  1 <= text.size <= 100 and text.bytes.all(c => c.is_letter() or c.is_digit() or c is '_' | '-')
}

// A job's rule for one feed, which is a series of files with one for each business date.
pub data Need {
  optional: Bool = false,
  // A file may be up to this many calendar days older than the business date.
  carry_days: Size = 0,
  // How long to wait for the day's own file, before going without it or carrying one over.
  wait_minutes: Minutes = 0,
  // The business dates that the rule covers, so that a job's inputs can change without touching
  // the days that it has already run.
  from: Date? = none,
  until: Date? = none,
}

pub Need is Json

pub fn Need.applies_on(self, date: Date) -> Bool {
  claim result
    == not (@from is some(from) and date < from or @until is some(until) and date > until)

  time.days_between(@from else date, date) >= 0 and time.days_between(date, @until else date) >= 0
}

// Whether a file dated `file_date` is good for a run on `date`.
pub fn Need.accepts(self, file_date: Date, date: Date) -> Bool {
  claim result == (date.day_number() - @carry_days <= file_date.day_number() <= date.day_number())

  0 <= time.days_between(file_date, date) <= @carry_days
}

pub data Job {
  name: Name,
  command: List<Text>,
  first_date: Date,
  last_date: Date? = none,
  calendar: Calendar = Calendar {},
  inputs: Map<Text, Need>,
  outputs: List<Text> = [],
  needs_previous_day: Bool = false,
  time_limit: Duration = forever,
}

pub fn Job.is_retired_on(self, date: Date) -> Bool { @last_date is some(last) and date > last }

pub fn Job.runs_on(self, date: Date) -> Bool {
  // A job works on every date from its first to its last, apart from its holidays and closed
  // weekdays.
  claim result
    == (@first_date <= date <= (@last_date else date)
      and not @calendar.holidays.has(date)
      and @calendar.closed_on.all(weekday => Int(weekday) + 1 != date.weekday()))

  time.days_between(@first_date, date) >= 0
    and not @is_retired_on(date)
    and @calendar.is_business_day(date)
}

// Returns the job's latest business day that's no later than this date.
pub fn Job.latest_day(self, up_to: Date) -> Date? {
  claim if result is some(latest) { @runs_on(latest) and latest <= up_to }

  claim every other: Date {
    if @runs_on(other) and other <= up_to { result is some(latest) and other <= latest }
  }

  var date = if @last_date is some(last) and @is_retired_on(up_to) { last } else { up_to }
  while date >= @first_date {
    if @runs_on(date) { return date }
    date = try date.plus_days(-1)
  }

  none
}

// Returns the job's business days whose outputs a reader's rule accepts for a run on `date`.
pub fn Job.days_accepted_by(self, need: Need, date: Date) -> List<Date> {
  oldest = max(@first_date, date.plus_days(-need.carry_days) else @first_date)
  var days = oldest.through(date)
  days.retain(day => @runs_on(day))
  days
}

// Whether the job has a business day on which it could be given this file.
pub fn Job.can_use(self, feed: Str, file_date: Date) -> Bool {
  need = @inputs.get(feed) else return false
  var date = max(file_date, max(@first_date, need.from else file_date))
  while need.accepts(file_date, date) and need.applies_on(date) and not @is_retired_on(date) {
    if @runs_on(date) { return true }
    date = date.plus_days(1) else return false
  }

  false
}
