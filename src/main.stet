// The command line. Every command works in the current folder, which holds jobs.json.
import cli
import error
import exec
import io
import system
import time { Date }
import zone
import ./books
import ./books_file
import ./closing
import ./commands
import ./config
import ./config_file
import ./inbox
import ./ledger { JobDay }
import ./remembered
import ./runner
import ./watcher
import ./edits

// Starts each job once all its inputs for one business date are present.
type Command =
  | watch(Watch)  // take the files that come to inbox/, and run the jobs that are ready
  | status  // say what each job is waiting for
  | retry(job: Text, date: Date?)  // try a job's failed runs again, or just one date's
  | history(job: Text, date: Date)  // list a job's runs for one date, with their files
  | check  // check jobs.json, and list the jobs in the order that they run
  | close(date: Date)  // close the books through a date, so that late files can't change those days
  | reopen(date: Date)  // open a date and every later one, so that their held corrections are run

data Watch {
  once: Bool,    // exit when there's nothing more to run
  accept: Bool,  // go ahead with an edit of jobs.json that reruns or drops days that are done
}

Command is cli.Cli

// These functions claim when a job may start, when a file may leave the inbox, when an edit of
// jobs.json is remembered or accepted and how the books may change, and there's no way around them.
claim never uses exec.start except [runner.Runner.start]
claim never uses runner.Runner.start except [watcher.Watcher.start_ready_work]
claim never uses io.Folder.remove except [inbox.take_file]
claim never uses remembered.save except [watcher.Watcher.remember_config_once]
claim never uses remembered.accept except [edits.accept_for_reopening]

claim never uses books_file.Locked.save except [
  closing.close,
  closing.reopen,
  watcher.Watcher.close_old_dates,
]

fn local_zone() -> zone.Zone { zone.local(system.time_zone()) }

fn run(command: Command) {
  match command {
    :watch(options) => watcher.run(config_file.read(), local_zone(), options.once, options.accept)
    :status => commands.print_status(config_file.read(), local_zone())
    :retry(job, date) => commands.retry(config_file.read(), local_zone(), job, date)
    :history(job, date) => {
      _ = config_file.read()  // In the wrong folder, that says more than an empty history would.
      commands.print_history(local_zone(), JobDay { job, date })
    }
    :check => commands.check(config_file.read(), local_zone())
    :close(date) => closing.close(local_zone(), date)
    :reopen(date) => closing.reopen(date)
  }
}

fn report(exit_code: u8, message: Str) -> u8 {
  io.report(exit_code, "sameday: {system.unquoted_line(message)}")
}

pub fn main() -> u8 {
  command = cli.read<Command>("sameday") catch e { return cli.report(e) }
  run(command) catch e {
    return match e {
      config_file.Unreadable(unreadable) => report(2, unreadable.message)
      config.Invalid(invalid) => report(2, "jobs.json: {invalid.message}")
      io.Error(trouble) => report(1, trouble.unquoted())
      config.Objections(objections) => {
        for line in objections.lines { _ = report(2, "jobs.json: {line}") }
        2
      }
      books.Unfinished(unfinished) => {
        for day in unfinished.days {
          _ = report(1, "nothing was closed, as {day.job} isn't done for {day.date}")
        }

        1
      }
      zone.UnknownZone(unknown) => report(2, "{unknown}")
      error.Error(trouble) => report(1, trouble.operator_message())
    }
  }

  0
}
