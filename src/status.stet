// What each job is waiting for, in words. The status command and the page both show this.
import printf
import time { Date }
import zone { Zone }
import ./books { Books }
import ./config { Config }
import ./gaps
import ./inbox { Leftover }
import ./jobs { Job }
import ./ledger { JobDay, Ledger, RunId }
import ./matching { Wait }
import ./plan
import ./runs { Inputs }
import ./schedule { Day, Schedule }
import ./store
import ./workspace

pub type State = waiting | ready | running | failed | done

pub data Row { date: Date, state: State, detail: Text }

// `rows` has every day that isn't done or whose earlier run stands again, and the latest few
// others.
pub data JobStatus { name: Text, days_done: Int, rows: List<Row> }

// A list that comes after the jobs, and is left out if it's empty.
pub data Section { heading: Text, lines: List<Text> }

pub data Status {
  as_of: Text,
  warning: Text?,
  closing: Text?,  // which date the books are closed through, if any
  jobs: List<JobStatus>,
  sections: List<Section>,
}

// What a status is worked out from.
pub data Facts {
  config: read Config,
  ledger: read Ledger,
  books: read Books,
  zone: read Zone,
  now: Moment,
}

const done_days_shown = 3

pub fn Facts.status(self, leftovers: [Leftover], warning: Text?) -> Status {
  today = @zone.to_local(@now).date
  schedules = plan.schedules(@config, @ledger, @books, today, @now)

  // Files that are dated after today may be mistakes.
  early = @ledger.deliveries.keys().filter(((_, date)) => date > today).sorted()
  var sections: List<Section> = [
    Section {
      heading: "Held corrections",
      lines: schedules.flat_map(each => held_corrections(each)),
    },
    Section { heading: "In the inbox", lines: leftovers.map(file => "{file.name}: {file.reason}") },
    Section {
      heading: "Kept for a later date",
      lines: early.map(((feed, date)) => "{feed} for {date}"),
    },
  ]

  sections.retain(section => not section.lines.is_empty())
  Status {
    as_of: local_time(@zone, @now),
    warning,
    closing: @books.through.map(_ => @books.summary()),
    jobs: schedules.map(schedule => @job_status(schedule)),
    sections,
  }
}

pub fn local_time(local: Zone, moment: Moment) -> Text { local.format("%Y-%m-%d %H:%M %Z", moment) }

fn Facts.job_status(self, schedule: Schedule) -> JobStatus {
  // A day is left out only if it's done, and nothing has run for it since the run that counts.
  claim every day in schedule.days {
    day.standing is :done(number, _, _)
        and number == @ledger.runs_of(JobDay { job: schedule.job.name, date: day.date }).all.size
      or result.rows.any(row => row.date == day.date)
  }

  var rows = List<Row>(), days_done = 0
  for day in reverse schedule.days {
    if day.standing is :done(number, _, _) {
      days_done += 1
      runs = @ledger.runs_of(JobDay { job: schedule.job.name, date: day.date })
      if days_done > done_days_shown and number == runs.all.size { continue }
    }

    (state, detail) = @describe(schedule.job, day)
    rows.push(Row { date: day.date, state, detail })
  }

  rows.reverse()
  JobStatus { name: schedule.job.name, days_done, rows }
}

fn held_corrections(schedule: Schedule) -> List<Text> {
  schedule.days.flat_map(day => day.held.map(file => {
    what = "{file.feed} for {file.version.date}, revision {file.revision}"
    "{schedule.job.name} {day.date}: {what}, in {store.path(file.feed, file.version).display()}"
  }))
}

fn Facts.describe(self, job: Job, day: Day) -> (State, Text) {
  job_day = JobDay { job: job.name, date: day.date }
  runs = @ledger.runs_of(job_day)
  match day.standing {
    :waiting(waits) =>
      (:waiting, "for {waits.map(wait => @describe_wait(job, day.date, wait)).join("; ")}")
    :ready(inputs) => {
      verb = if runs.has_any_success() { "rerun" } else { "run" }
      (:ready, "to {verb} with {describe_inputs(job, day.date, inputs)}")
    }
    :running => {
      run = runs.all.last() else panic("a day that's running has a run")
      (:running, "run {runs.all.size}, since {local_time(@zone, run.started)}")
    }
    :failed(number, reason) => {
      log = workspace.log(RunId { day: job_day, number }).display()
      (:failed, "run {number}: {reason} (see {log})")
    }
    :done(number, _, _) => {
      var detail =
        "run {number}, with {describe_inputs(job, day.date, runs.all[number - 1].inputs)}"
      if number < runs.all.size {
        detail += ". It stands again, in place of run {runs.all.size}"
      }

      (:done, detail)
    }
  }
}

fn Facts.describe_wait(self, job: Job, date: Date, wait: Wait) -> Text {
  match wait {
    :file(feed) => {
      var text = copy feed
      made_by = @config.maker_of(feed)
      need = job.inputs[feed]
      if made_by is some(maker) { text += " from the job {maker.name}" }
      if need.carry_days > 0 {
        text += ", at most {need.carry_days.with_noun("day", "days")} old"
      }

      if made_by is some(maker) and gaps.is_gap(job, need, maker, date) {
        text += ", but {gaps.reason(maker)}"
      }

      text
    }
    :output(feed, made_for, maker) => {
      verb = if @config.maker_of(feed)?.name == maker { "make" } else { "settle its old" }
      "the job {maker} to {verb} {feed}{if made_for == date { "" } else { " for {made_for}" }}"
    }
    :late_file(feed, until) => "{feed}, but only until {local_time(@zone, until)}"
    :any_file => "any file of its own date"
    :previous_day(previous) => "its own result for {previous}"
    :reopening => "the books to be reopened"
  }
}

fn describe_inputs(job: Job, date: Date, inputs: Inputs) -> Text {
  var text = inputs.files
    .map((feed, version) => if version.date == date {
      copy feed
    } else {
      "{feed} of {version.date}"
    })
    .join(", ")
  absent = job.inputs.filter_map((feed, need) => {
    if need.applies_on(date) and not inputs.files.has(feed) { copy feed } else { none }
  })

  if not absent.is_empty() { text += ", but no {absent.join(" or ")}" }
  text
}

pub fn Status.text(self) -> Text {
  var lines: List<Text> = ["As of {@as_of}"]
  if @warning is some(warning) { lines.push(warning) }
  if @closing is some(closing) { lines.push(closing) }
  for job in @jobs {
    lines.append(["", "{job.name}: {job.days_done.with_noun("day", "days")} done"])
    for row in job.rows { lines.push("  {row.date} {row.state.name} {row.detail}") }
  }

  for section in @sections {
    lines.append(["", "{section.heading}:"])
    for line in section.lines { lines.push("  {line}") }
  }

  // Senders choose the names of files, so those could hold anything.
  lines.map(line => "{printf.replace_control_chars(line)}\n").join("")
}
