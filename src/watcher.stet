// The watcher, which alone changes the ledger. It works in rounds, and each begins from what's on
// disk and in the ledger, so one that fails partway can simply be tried again.
import error
import io
import zone { Zone }
import ./config { Config }
import ./inbox { Inbox }
import ./journal { Journal }
import ./plan
import ./runner { Runner }

type Watcher { config: Config, zone: Zone, journal: Journal, runner: Runner, inbox: Inbox }

pub fn run(config: Config, zone: Zone) {
  io.make_folders("state")

  // The system releases the lock however this process ends, so it's never left stale.
  _lock = io.lock("state/watcher.lock", 1s) catch io.Error { reason: :busy, .. } {
    fail error.other("another watcher is using this folder")
  }

  var journal = Journal.open()
  runner = Runner.take_over(edit journal)
  var watcher = Watcher { config, zone, journal, runner, inbox: Inbox.new() }
  loop {
    watcher.round()
    if watcher.journal.ledger.running().is_empty() { return }
    watcher.runner.wait()
  }
}

fn Watcher.round(edit self) {
  @journal.check_durable()
  @runner.record_endings(@config, edit @journal)

  // The inbox comes before any start, so that no job runs on a file whose correction is there.
  @inbox.take_files(@config, edit @journal)

  now = Clock.now()
  schedules = plan.schedules(@config, @journal.ledger, @zone.to_local(now).date, now)
  busy = @journal.ledger.running()
  for work in plan.next_work(schedules, busy).first_items(@config.max_running - busy.size) {
    job = @config.job(work.day.job) else panic("only the config's jobs are planned")
    @runner.start(job, work, edit @journal)
  }
}
