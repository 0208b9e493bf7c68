// Reads jobs.json, and checks that its jobs fit together.
import graph
import json { Json }
import time { Date }
import ./calendar { Calendar }
import ./jobs { Job, Need }

// The plan's proof relies on the order of the jobs, so that's checked once they've been sorted.
pub type Config {
  pub readonly jobs: List<Job>,
  pub readonly max_running: Size,
  pub readonly close_after_days: Days?,
  pub readonly text: List<u8>,  // the jobs.json that it was read from
} where fit_together(@jobs)

// No feed is made by two jobs, and each job comes after those whose outputs it reads.
fn fit_together(jobs: [Job]) -> Bool {
  claim result == every at, job in jobs {
    every other in 0..jobs.size {
      every feed in job.outputs {
        (other > at or not jobs[other].inputs.has(feed))
          and (other == at or not jobs[other].outputs.has(feed))
      }
    }
  }

  for at, job in jobs {
    for other in 0..jobs.size {
      for feed in job.outputs {
        if other <= at and jobs[other].inputs.has(feed) { return false }
        if other != at and jobs[other].outputs.has(feed) { return false }
      }
    }
  }

  true
}

pub data Invalid { message: Text }

// The file is valid, but would do harm. Each line is a message.
pub data Objections { lines: List<Text> }

// The upper bound is a u32's, as for `wait_minutes`. It's there so that any value fits a Size, and
// as minutes, a Duration.
type AtLeastOne = Int where 1 <= it <= 4_294_967_295

type Days = Int where it >= 1

// The file, as the operator writes it.
data ConfigFile {
  max_running: AtLeastOne = 4,
  close_after_days: Days? = none,
  calendars: Map<Text, Calendar> = Map(),
  jobs: Map<Text, JobEntry>,
}

data JobEntry {
  command: List<Text>,
  first_date: Date,
  last_date: Date? = none,
  calendar: Text? = none,
  inputs: Map<Text, Need>,
  outputs: List<Text> = [],
  needs_previous_day: Bool = false,
  time_limit_minutes: AtLeastOne? = none,
}

ConfigFile is Json { null_is_none = false }

pub fn parse(text: [u8]) -> Config {
  file = json.decode_strict<ConfigFile>(text) catch e { fail Invalid { message: "{e}" } }
  for name, calendar in file.calendars {
    if calendar.is_always_closed() { fail Invalid { message: "calendar {name} is never open" } }
  }

  all_jobs = file.jobs.map((name, entry) => read_job(name, entry, file.calendars))
  Config {
    jobs: in_dependency_order(all_jobs),
    max_running: file.max_running,
    close_after_days: file.close_after_days,
    text: text,
  }
}

pub fn Config.job(self, name: Str) -> read Job? { @jobs.first_where(job => job.name == name) }

// Returns the job that writes this feed, or none if its files come from outside.
pub fn Config.maker_of(self, feed: Str) -> read Job? {
  @jobs.first_where(job => job.outputs.has(feed))
}

// Returns it with its jobs in this order, which has to keep each after those that it reads from.
pub fn Config.reordered(self, names: [Text]) -> Config {
  claim is_permutation(result.jobs, @jobs)

  Config { ..self, jobs: @jobs.sorted_by(job => names.find(job.name) else panic("each is named")) }
}

fn read_job(name: Str, entry: JobEntry, calendars: Map<Text, Calendar>) -> Job {
  for word in [Text(name)] + entry.inputs.keys() + entry.outputs {
    if not jobs.is_name(word) {
      fail invalid_job(name, "{json.quote(word)} isn't 1 to 100 letters, digits, _ or -")
    }
  }

  if entry.command.is_empty() { fail invalid_job(name, "its command is empty") }
  if entry.inputs.is_empty() { fail invalid_job(name, "it has no inputs") }
  if entry.needs_previous_day and entry.outputs.is_empty() {
    fail invalid_job(name, "it needs the previous day's result, but has no outputs")
  }

  if entry.last_date is some(last) and last < entry.first_date {
    fail invalid_job(name, "its last_date is before its first_date")
  }

  for feed, need in entry.inputs { check_need(name, feed, need) }
  calendar = if entry.calendar is some(named) {
    copy calendars.get(named) else fail invalid_job(name, "there's no calendar named {named}")
  } else {
    Calendar {}
  }

  Job {
    name,
    command: entry.command,
    first_date: entry.first_date,
    last_date: entry.last_date,
    calendar,
    inputs: entry.inputs,
    outputs: entry.outputs,
    needs_previous_day: entry.needs_previous_day,
    time_limit: entry.time_limit_minutes.map(minutes => 1m * minutes) else forever,
  }
}

fn check_need(job: Str, feed: Str, need: Need) {
  if need.wait_minutes > 0 and not need.optional and need.carry_days == 0 {
    fail invalid_job(job, "{feed} is always waited for, so wait_minutes means nothing")
  }

  if need.from is some(from) and not need.applies_on(from) {
    fail invalid_job(job, "{feed} has a from that's after its until")
  }
}

fn invalid_job(name: Str, problem: Str) -> Invalid { Invalid { message: "job {name}: {problem}" } }

fn in_dependency_order(unordered: [Job]) -> List<Job> {
  var makers = Map<Text, Int>()
  for at, job in unordered {
    for feed in job.outputs {
      if makers.get(feed) is some(other) {
        fail invalid_job(job.name, "{feed} is already an output of {unordered[other].name}")
      }

      makers[feed] = at
    }
  }

  var reads_from = List<(Int, Int)>()
  for at, job in unordered {
    for feed, _ in job.inputs {
      if makers.get(feed) is some(maker) { reads_from.push((at, maker)) }
    }
  }

  match graph.dependency_order(List.filled_by(unordered.size, at => at), reads_from) {
    :sorted(order) => order.map(at => unordered[at])
    :cycle(members) => {
      names = members.map(at => unordered[at].name).join(", ")
      fail Invalid { message: "these jobs wait for their own outputs: {names}" }
    }
  }
}
