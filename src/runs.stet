// The runs of one job for one business date.
import time { Date }

// Identifies one of a feed's files by its business date and the digest of its records.
pub data Version { date: Date, digest: Text }

// A file for each of several feeds.
pub type Files = Map<Text, Version>

// All that a run is given. `previous` is the job's own result for the previous business day.
pub data Inputs { files: Files, previous: Files = Map() }

pub type Outcome = succeeded(outputs: Files) | failed(reason: Text) | interrupted

pub fn Outcome.describe(self) -> Text {
  match self {
    :succeeded(_) => "succeeded"
    :failed(reason) => "failed: {reason}"
    :interrupted => "was interrupted"
  }
}

// Whether any outputs are all of this business date.
pub fn Outcome.is_for(self, date: Date) -> Bool {
  :succeeded(outputs) = self else return true
  outputs.all((_, version) => version.date == date)
}

pub data Ending { outcome: Outcome, at: Moment }

pub data Run { inputs: Inputs, started: Moment, ending: Ending? = none, is_retried: Bool = false }

pub fn Run.has_succeeded(self) -> Bool { @ending is some(Ending { outcome: :succeeded(_), .. }) }

pub fn Run.has_made(self, feed: Str) -> Bool {
  @ending is some(Ending { outcome: :succeeded(outputs), .. }) and outputs.has(feed)
}

// Returns why the run failed, unless it didn't or someone has asked for another try.
pub fn Run.open_failure(self) -> Str? {
  some(Ending { outcome: :failed(reason), .. }) = @ending else return none
  if @is_retried { none } else { reason }
}

// Runs are numbered from 1, so run n is `all[n - 1]`.
pub type Runs { pub readonly all: List<Run> = [] }
  // A set of inputs that has succeeded is never run again.
  claim every later in 0..@all.size {
    every earlier in 0..later {
      not (@all[earlier].has_succeeded() and @all[earlier].inputs == @all[later].inputs)
    }
  }

  // A run starts only once the one before it has ended.
  claim every at in 0..@all.size - 1 { @all[at].ending is not none }

  // A success is never forgotten or changed.
  claim every method {
    every at, run in (old self).all {
      if run.has_succeeded() { at < @all.size and @all[at] == run }
    }
  }

pub fn Runs.new() -> Runs { Runs {} }

pub fn Runs.is_running(self) -> Bool { @all.last() is some(run) and run.ending is none }

pub fn Runs.has_any_success(self) -> Bool { @all.any(run => run.has_succeeded()) }

// Returns the feeds of each success's outputs.
pub fn Runs.feeds_made(self) -> List<Text> {
  claim every feed: Text {
    if @all.any(run => run.has_made(feed)) { result.has(feed) }
  }

  @all.flat_map(run => {
    some(Ending { outcome: :succeeded(outputs), .. }) = run.ending else return []
    outputs.keys()
  })
}

pub fn Runs.may_start(self, inputs: Inputs) -> Bool {
  not @is_running() and not @all.any(run => run.has_succeeded() and run.inputs == inputs)
}

pub fn Runs.start(edit self, inputs: Inputs, at: Moment) {
  proved require @may_start(inputs)

  @all.push(Run { inputs, started: at })
}

pub fn Runs.end(edit self, ending: Ending) {
  proved require @is_running()

  @all[@all.size - 1].ending = ending
}

pub fn Runs.may_retry(self, number: Int) -> Bool {
  1 <= number <= @all.size and @all[number - 1].open_failure() is not none
}

pub fn Runs.retry(edit self, number: Int) {
  proved require @may_retry(number)

  @all[number - 1].is_retried = true
}
