// All that the watcher remembers: which files came, and which runs were made. It changes only by
// events, so replaying the saved events rebuilds it.
import bytes { Bytes }
import system
import time { Date }
import ./envelope { Revision }
import ./runs { Ending, Files, Inputs, Runs, Version }

// A file that came from outside. `name` is what it was called in the inbox.
pub data Delivery { feed: Text, version: Version, revision: Revision, name: Text, at: Moment }

pub data JobDay { job: Text, date: Date }

pub data RunId { day: JobDay, number: Int }

pub fn RunId.label(self) -> LogLine { system.unquoted_line("{@day.job} {@day.date} run {@number}") }

pub type Event =
  | delivered(Delivery)
  | started(day: JobDay, inputs: Inputs, at: Moment)
  | ended(day: JobDay, ending: Ending)
  | retried(RunId)

pub Event is Bytes { is_saved = true }

pub type Ledger {
  // By feed and business date, in the order that they came.
  pub readonly deliveries: Map<(Text, Date), List<Delivery>> = Map(),
  pub readonly runs: Map<JobDay, Runs> = Map(),
  // The jobs that have made each feed, with the latest to do so first, for src/former_makers.stet.
  pub readonly makers: Map<Text, List<Text>> = Map(),
}
  // Every file is kept under its own business date, whether it came from outside or from a run.
  claim every (_, date), files in @deliveries {
    not files.is_empty() and files.all(file => file.version.date == date)
  }
  claim every day, runs in @runs {
    every run in runs.all {
      if run.ending is some(ending) { ending.outcome.is_for(day.date) }
    }
  }

pub fn Ledger.new() -> Ledger { Ledger {} }

const no_runs = Runs.new()

pub fn Ledger.runs_of(self, day: JobDay) -> read Runs { @runs.get(day) else no_runs }

pub fn Ledger.has_any_success(self, job: Str) -> Bool {
  @runs.any((day, runs) => day.job == job and runs.has_any_success())
}

pub fn Ledger.last_date_run(self) -> Date? { @runs.map((day, _) => day.date).max() }

// Returns the delivery that counts. That's the highest revision, whenever it came.
pub fn Ledger.newest(self, feed: Str, date: Date) -> read Delivery? {
  claim if result is some(newest) { newest.version.date == date }
  claim (result is none) == (@deliveries.get((feed, date))?.is_empty() else true)
  claim if result is some(newest) and @deliveries.get((feed, date)) is some(all) {
    all.has(newest) and all.all(other => other.revision <= newest.revision)
  }

  @deliveries.get((feed, date))?.max_by(delivery => delivery.revision)
}

pub fn Ledger.revision(self, feed: Str, date: Date, revision: Int) -> read Delivery? {
  @deliveries.get((feed, date))?.first_where(delivery => delivery.revision == revision)
}

pub fn Ledger.running(self) -> List<JobDay> {
  @runs.filter_map((day, runs) => if runs.is_running() { copy day } else { none })
}

pub fn Ledger.allows(self, event: Event) -> Bool {
  match event {
    :delivered(file) => @revision(file.feed, file.version.date, file.revision) is none
    :started(day, inputs, _) => @runs_of(day).may_start(inputs)
    :ended(day, ending) => @runs_of(day).is_running() and ending.outcome.is_for(day.date)
    :retried(run) => @runs_of(run.day).may_retry(run.number)
  }
}

pub fn Ledger.apply(edit self, event: Event) {
  require @allows(event)

  // A file goes on record, and no event takes one off.
  claim if event is :delivered(file) {
    @deliveries.get((file.feed, file.version.date)) is some(files) and files.has(file)
  }

  claim every key, before in old @deliveries {
    @deliveries.get(key) is some(files) and before.is_prefix_of(files)
  }

  // A run goes on record with just the inputs that it's given.
  claim if event is :started(day, inputs, _) {
    @runs_of(day).is_running() and @runs_of(day).all.last()?.inputs == inputs
  }

  // A success goes on record, and no event takes one off.
  claim if event is :ended(day, ending) { @runs_of(day).all.last()?.ending == ending }
  claim every day, before in old @runs {
    every at, run in before.all {
      if run.has_succeeded() { @runs_of(day).all.get(at) == run }
    }
  }

  match event {
    :delivered(file) => @deliveries.get_or_insert((file.feed, file.version.date), []).push(file)
    :started(day, inputs, at) => @runs.get_or_insert(day, Runs.new()).start(inputs, at)
    :ended(day, ending) => {
      @runs[day].end(ending)
      if ending.outcome is :succeeded(outputs) { note_maker(edit @makers, day.job, outputs) }
    }
    :retried(run) => @runs[run.day].retry(run.number)
  }
}

// Ends the unfinished runs as the next watcher will, in a ledger that's only being read.
pub fn Ledger.interrupt_runs(edit self, now: Moment) {
  for day in @running() {
    // allow(slow-guard): for an ending, the check looks only at the day's last run.
    @apply(:ended(day, Ending { outcome: :interrupted, at: now }))
  }
}

fn note_maker(edit makers: Map<Text, List<Text>>, job: Str, outputs: Files) {
  for feed, _ in outputs {
    edit jobs = makers.get_or_insert(feed, [])
    jobs.retain(other => other != job)
    jobs.insert(0, job)
  }
}
