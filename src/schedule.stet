// Where one job stands on each of its business days.
import time { Date }
import ./books { Books }
import ./config { Config }
import ./former_makers
import ./freshness
import ./jobs { Job }
import ./ledger { Delivery, JobDay, Ledger }
import ./matching { Shelf, Wait }
import ./runs { Ending, Files, Inputs, Runs }

// `failed` and `done` are about the inputs that the day should have now. So a correction needs no
// handling of its own: it changes those inputs, and the day is ready again.
pub type Standing =
  | waiting(List<Wait>)
  | ready(Inputs)
  | running
  | failed(run: Int, reason: Text)
  | done(run: Int, outputs: Files, at: Moment)

pub data Day {
  date: Date,
  standing: Standing,
  // Whether jobs that could go without this day's outputs should wait for them anyway, because
  // they're on their way, or have been used before and are now in doubt.
  is_expected: Bool,
  is_closed: Bool = false,
  // The files from outside that a closed day would be given now, and that its run didn't have.
  held: List<Delivery> = [],
}

// Returns the number of the run that the day is done by.
pub fn Day.counted_run(self) -> Int? {
  if @standing is :done(run, _, _) { run } else { none }
}

// `days` covers the dates before the day number `end`, which may be past the last Date there is.
pub type Schedule { pub readonly job: Job, pub readonly days: List<Day>, pub readonly end: Int }
  // It lists just the job's business days, in order, and skips none.
  claim every day in @days { @job.runs_on(day.date) and day.date.day_number() < @end }
  claim every later in 0..@days.size {
    every earlier in 0..later { @days[earlier].date < @days[later].date }
  }
  claim every date: Date {
    if @job.runs_on(date) and date.day_number() < @end {
      any day in @days { day.date == date }
    }
  }

  // It has no day after the job's last date, so nothing is ever ready for one.
  claim every day in @days {
    if @job.last_date is some(last) { day.date <= last }
  }

  // A day is ready only with all its required files, and none of a wrong date.
  claim every day in @days {
    if day.standing is :ready(inputs) {
      matching.has_right_dates(@job, day.date, inputs.files)
        and matching.has_required_files(@job, day.date, inputs.files)
    }
  }

  // A day's outputs are of its own date.
  claim every day in @days {
    if day.standing is :done(_, outputs, _) {
      every _, version in outputs { version.date == day.date }
    }
  }

  // A job that needs the previous day gets that day's result, and any other job gets none.
  claim every at, day in @days {
    if day.standing is :ready(inputs) {
      if @job.needs_previous_day and at > 0 {
        @days[at - 1].standing is :done(_, outputs, _) and inputs.previous == outputs
      } else {
        inputs.previous.is_empty()
      }
    }
  }

  // Such a job never gets ahead of any open day that's unfinished, or has to be run again.
  claim every later in 0..@days.size {
    if @job.needs_previous_day and @days[later].standing is :ready(_) | :done(_, _, _) {
      every earlier in 0..later {
        @days[earlier].is_closed or @days[earlier].standing is :done(_, _, _)
      }
    }
  }

// What an open day is about to be run on or, if it's done, what its result was made from.
pub spec fn inputs_of(job: Job, day: Day, ledger: Ledger) -> Inputs? {
  if day.is_closed { return none }
  match day.standing {
    :ready(inputs) => inputs
    :done(run, _, _) =>
      ledger.runs_of(JobDay { job: job.name, date: day.date }).all.get(run - 1)?.inputs
    else => none
  }
}

// A day is done only by a success that's on record, and ready only if its inputs have had none.
// Once it has had any success, other jobs always wait for it.
pub spec fn agrees_with(runs: Runs, day: Day) -> Bool {
  (day.is_expected or not runs.all.any(run => run.has_succeeded())) and match day.standing {
    :ready(inputs) => every run in runs.all { not (run.has_succeeded() and run.inputs == inputs) }
    :done(number, outputs, _) => runs.all.get(number - 1)?.ending?.outcome == :succeeded(outputs)
    else => true
  }
}

// A closed day is done by the run that the books name, so long as the ledger has that success.
// Whatever else has happened, it's never ready, or done by another run.
pub spec fn keeps_to_books(job: Job, day: Day, ledger: Ledger, books: Books) -> Bool {
  job_day = JobDay { job: job.name, date: day.date }
  day.is_closed == books.is_closed(day.date)
    and if day.is_closed {
      if books.runs.get(job_day) is some(number)
          and number >= 1
          and ledger.runs_of(job_day).all.get(number - 1) is some(run)
          and run.has_succeeded() {
        day.counted_run() == number
      } else {
        day.standing is :waiting(_)
      }
    } else {
      true
    }
}

// A job that needs the previous day has that day's result, in each open day that's ready or done.
pub spec fn follows_previous_days(schedule: Schedule, ledger: Ledger) -> Bool {
  every at in 1..schedule.days.size {
    if schedule.job.needs_previous_day
        and inputs_of(schedule.job, schedule.days[at], ledger) is some(inputs) {
      schedule.days[at - 1].standing is :done(_, outputs, _) and inputs.previous == outputs
    }
  }
}

pub fn Schedule.new(job: Job) -> Schedule {
  Schedule { job, days: [], end: job.first_date.day_number() }
}

// Call this for each date in turn, with the shelf as of that date.
pub fn Schedule.add_date(
  edit self,
  date: Date,
  shelf: Shelf,
  config: Config,
  ledger: Ledger,
  books: Books,
  now: Moment,
) {
  require date.day_number() <= @end
  proved require every day in @days { day.is_closed == books.is_closed(day.date) }

  claim identical(@job, old @job) and @end == max(old @end, date.day_number() + 1)
  claim @days.size <= old @days.size + 1 and identical(@days[..old @days.size], old @days)

  // The new day stands as the ledger says, and any files that it rests on are the shelf's.
  claim if @days.size > old @days.size and @days.last() is some(day) {
    day.date == date
      and agrees_with(ledger.runs_of(JobDay { job: @job.name, date }), day)
      and keeps_to_books(@job, day, ledger, books)
      and if inputs_of(@job, day, ledger) is some(inputs) {
        matching.is_taken_from(shelf, @job, date, inputs.files)
      }
  }

  claim if follows_previous_days(old self, ledger) { follows_previous_days(self, ledger) }

  if date.day_number() < @end { return }
  if @job.runs_on(date) {
    job_day = JobDay { job: @job.name, date }
    runs = ledger.runs_of(job_day)
    if books.is_closed(date) {
      @days.push(closed_day(@job, date, shelf, ledger, runs, books.runs.get(job_day)))
    } else {
      previous = if @job.needs_previous_day { @days.last() } else { none }
      standing = standing_of(@job, date, previous, shelf, config, runs, now)
      is_expected = runs.has_any_success() or is_on_its_way(standing, previous)
      @days.push(Day { date, standing, is_expected })
    }
  }

  @end += 1
}

// Puts the job's outputs for the date that was just added on the shelf, for the jobs after it.
pub fn Schedule.offer_outputs(self, date: Date, edit shelf: Shelf, config: Config, ledger: Ledger) {
  // It adds only offers of this date, and replaces one of this date only if it makes that feed.
  claim every feed, _ in old shelf { shelf.has(feed) }
  claim every feed, offer in shelf {
    (old shelf).get(feed) == offer
      or offer.date() == date and (@job.outputs.has(feed) or (old shelf).get(feed)?.date() != date)
  }

  // It offers no file but the outputs of a day that's done, and none that another job has replaced.
  claim every feed, offer in shelf {
    if offer is :present(version, _) and (old shelf).get(feed) != offer {
      @days.last()?.standing is some(:done(_, outputs, _))
        and outputs.get(feed) == version
        and freshness.is_maker_that_counts(@job, feed, date, config, ledger)
    }
  }

  // A day that's done offers its outputs, and one that's expected says that they're coming.
  claim if @days.last() is some(day) and day.date == date {
    every feed in @job.outputs {
      if day.standing is :done(_, outputs, at) {
        if outputs.get(feed) is some(version) { shelf.get(feed) == :present(version, at) }
      } else {
        if day.is_expected { shelf.get(feed) == :coming(date, @job.name) }
      }
    }
  }

  // If its old output counts, the shelf is left with some offer of that feed for this date.
  claim if @days.last() is some(day) and day.date == date {
    every feed: Text {
      if freshness.is_old_and_due(@job, day, feed, config, ledger) {
        shelf.get(feed)?.date() == date
      }
    }
  }

  day = @days.last() else return
  if day.date != date { return }
  if day.standing is :done(_, outputs, at) {
    for feed, version in outputs {
      invariant every each, made in outputs {
        if not _rest.has(each) and @job.outputs.has(each) { shelf.get(each) == :present(made, at) }
      }

      invariant every each, _ in outputs {
        if not _rest.has(each) and former_makers.is_latest(@job.name, each, date, config, ledger) {
          shelf.get(each)?.date() == date
        }
      }

      if former_makers.may_offer_output(@job, feed, date, shelf, config, ledger) {
        shelf[feed] = :present(version, at)
      }
    }
  } else if day.is_expected {
    // Any of the day's successes may stand again, with feeds that the job no longer makes.
    feeds = @job.outputs + ledger.runs_of(JobDay { job: @job.name, date }).feeds_made()
    for passed, feed in feeds {
      invariant every each in feeds[..passed] {
        if @job.outputs.has(each) { shelf.get(each) == :coming(date, @job.name) }
      }

      invariant every each in feeds[..passed] {
        if former_makers.is_latest(@job.name, each, date, config, ledger) {
          shelf.get(each)?.date() == date
        }
      }

      if former_makers.may_offer_output(@job, feed, date, shelf, config, ledger) {
        shelf[feed] = :coming(date, @job.name)
      }
    }
  }
}

// It's done by the run with this number, whatever files there are now. It lacks that run only under
// an edit that's refused, or if the ledger has lost it.
fn closed_day(job: Job, date: Date, shelf: Shelf, ledger: Ledger, runs: Runs, number: Int?) -> Day {
  var day = Day { date, standing: :waiting([:reopening]), is_expected: true, is_closed: true }
  if number is some(run)
      and 1 <= run <= runs.all.size
      and runs.all[run - 1].ending is some(Ending { outcome: :succeeded(outputs), at }) {
    day.standing = :done(run, outputs, at)
    offered = matching.match_files(job, date, shelf).files
    day.held = new_deliveries(offered, runs.all[run - 1].inputs.files, ledger)
  }

  day
}

// Returns the offered files that came from outside, apart from those that a run already had.
fn new_deliveries(offered: Files, had: Files, ledger: Ledger) -> List<Delivery> {
  offered.filter_map((feed, version) => {
    if had.get(feed) == version { return none }
    file = try ledger.newest(feed, version.date)
    if file.version == version { copy file } else { none }
  })
}

fn standing_of(
  job: Job,
  date: Date,
  previous: read Day?,
  shelf: Shelf,
  config: Config,
  runs: Runs,
  now: Moment,
) -> Standing {
  claim if result is :ready(inputs) {
    every run in runs.all { not (run.has_succeeded() and run.inputs == inputs) }
  }

  claim if result is :ready(inputs) {
    matching.has_right_dates(job, date, inputs.files)
      and matching.has_required_files(job, date, inputs.files)
  }

  if runs.is_running() { return :running }

  var found = matching.match_files(job, date, shelf)
  if found.waits.is_empty() {
    found.waits = matching.late_files(job, date, shelf, now)

    // Once a day has run, a correction doesn't start the wait for a late file again. And a retired
    // job's output isn't late, since it will never come.
    found.waits.retain(wait => {
      :late_file(feed, _) = wait else return true
      runs.all.is_empty() and config.maker_of(feed)?.is_retired_on(date) != true
    })
  }

  var inputs = Inputs { files: take found.files }
  if previous is some(day) {
    if day.standing is :done(_, outputs, _) {
      inputs.previous = outputs
    } else {
      found.waits.push(:previous_day(day.date))
    }
  }

  if not found.waits.is_empty() { return :waiting(found.waits) }
  for at, run in runs.all {
    if run.inputs != inputs { continue }
    if run.ending is some(Ending { outcome: :succeeded(outputs), at: ended }) {
      return :done(at + 1, outputs, ended)
    }

    if run.open_failure() is some(reason) { return :failed(at + 1, reason) }
  }

  :ready(inputs)
}

// Whether the day will be run without anything more having to come from outside.
fn is_on_its_way(standing: Standing, previous: read Day?) -> Bool {
  match standing {
    :ready(_) | :running | :done(_, _, _) => true
    :failed(_, _) => false
    :waiting(waits) => waits.all(wait => match wait {
      :output(_, _, _) | :late_file(_, _) => true
      :file(_) | :any_file | :reopening => false
      :previous_day(_) => previous?.is_expected == true
    })
  }
}
