// The operator's commands. They only read the ledger, so they work with or without a watcher.
import error
import io
import time { Date }
import zone { Zone }
import ./books_file
import ./config { Config, Objections }
import ./edits
import ./gaps
import ./holdups
import ./inbox
import ./journal
import ./ledger { JobDay, RunId }
import ./plan
import ./retries
import ./runs { Files }
import ./status { Facts }
import ./store
import ./watcher

pub fn check(config: Config, zone: Zone) {
  books = books_file.read()

  // A closed day waits for nothing.
  today = zone.to_local(Clock.now()).date
  first_open_date = max(today, books.through?.plus_days(1) else today)
  lines = gaps.objections(config, first_open_date) + edits.objections(config, books)
  if not lines.is_empty() { fail Objections { lines } }
  for job in config.jobs { Console.print(job.name) }
}

pub fn print_status(config: Config, zone: Zone) {
  presence = watcher.presence()
  now = Clock.now()
  books = books_file.read()
  ledger = presence.read_ledger(now)

  warning: Text? = if presence.is_running {
    holdups.current_warning()
  } else {
    "No watcher is running."
  }

  // The inbox may be just what holds the watcher up, and that mustn't hide the warning.
  leftovers = inbox.survey(config, ledger) catch e {
    if not presence.is_running or warning is none { fail e }
    Log.line("can't list the inbox: {e}")
    []
  }

  facts = Facts { config, ledger, books, zone, now }
  io.write_stdout(facts.status(leftovers, warning).text())
}

// Asks for another try of the job's failed run for that date, or for every date.
pub fn retry(config: Config, zone: Zone, job: Str, date: Date?) {
  now = Clock.now()
  books = books_file.read()
  schedules = plan.schedules(config, journal.read(), books, zone.to_local(now).date, now)
  schedule = schedules.first_where(each => each.job.name == job)
    else fail error.other("there's no job named {job}")
  failed = schedule.days.filter_map(day => {
    :failed(number, _) = day.standing else return none
    if day.date != (date else day.date) { return none }
    RunId { day: JobDay { job, date: day.date }, number }
  })

  if failed.is_empty() { fail error.other("there's no failed run to try again") }
  for run in failed {
    retries.ask(run)
    Console.line("{run.label()} will be tried again")
  }
}

// Lists every run of a job for one date, with the stored files that it read and wrote.
pub fn print_history(zone: Zone, day: JobDay) {
  ledger = journal.read()
  runs = ledger.runs_of(day).all
  if runs.is_empty() { fail error.other("that job has no runs for {day.date}") }
  for at, run in runs {
    outcome = run.ending?.outcome
    started = status.local_time(zone, run.started)
    Console.print("run {at + 1}, started {started}, {outcome?.describe() else "hasn't ended"}")
    print_files("input", run.inputs.files)
    print_files("previous", run.inputs.previous)
    if outcome is some(:succeeded(outputs)) { print_files("output", outputs) }
  }
}

fn print_files(role: Str, files: Files) {
  for feed, version in files {
    Console.print("  {role} {store.path(feed, version).display()}")
  }
}
