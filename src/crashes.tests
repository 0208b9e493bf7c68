// Kills the watcher, cuts the power and fails the disk, at each step of a day's work.
import server/scenarios { power_loss, run_command, start_command }
import ./machine { data_file, files_at, send, sync_disk, watch_log }
import ./traced_site { send_day, starts, with_site }

with scenarios

// Returns the watcher's log. A watcher that can't record a run's end waits until it can, so it may
// outlast the faults.
fn watch_with_faults() -> Text {
  watcher = simulate(() => {
    process = start_command("watch --once")
    _ = process.wait_for_exit(3m)
    process
  })

  expect watcher.wait_for_exit(15m) is not none
  watcher.stderr()
}

// Does what an operator would. A fault can fail a job, as by filling its disk.
fn recover() {
  _ = watch_log()
  for job in ["rate", "balance"] { _ = run_command("retry {job}") }
  _ = watch_log()
}

// Returns whether each recorded run succeeded, having checked that no run went unrecorded.
fn successes(job: Str) -> List<Bool> {
  runs =
    run_command("history {job} 2027-02-22").stdout.lines().filter(line => line.starts_with("run"))
  expect starts().count(start => start.starts_with(job)) <= runs.size
  runs.map(line => line.ends_with("succeeded"))
}

test "whatever fails, no file is lost and each job succeeds exactly once" {
  set_time_limit(300s)
  with_site(() => {
    send_day(22, "a")
    sync_disk("inbox")
    log = watch_with_faults()
    before = starts()
    recover()

    expect files_at("inbox/").is_empty()
    expect files_at("state/files/calls/") == [data_file("calls", "2027-02-22", "a")]
    expect files_at("state/files/balances/") == [data_file("balances", "2027-02-22", "((a+r+t))")]
    for job in ["rate", "balance"] {
      runs = successes(job)
      expect runs.find(true) == runs.size - 1
      if log.contains("{job} 2027-02-22 run 1: succeeded") {
        expect not starts()[before.size..].any(start => start.starts_with(job))
      }
    }
  })
}

test "whatever fails, a correction reaches every job, in order" {
  set_time_limit(300s)
  with_site(() => {
    send_day(22, "a")
    _ = run_command("watch --once")
    send("calls", "2027-02-22", "fixed", revision: 2)
    sync_disk("inbox")
    _ = watch_with_faults()
    recover()

    var reruns = copy starts()[2..]
    reruns.dedup()
    expect reruns == ["rate 22 (fixed+r+t)", "balance 22 ((fixed+r+t))"]
    for job in ["rate", "balance"] { expect successes(job).count(succeeded => succeeded) == 2 }
  })
}

// A kill during one of these syncs leaves the last removal from the inbox unsynced.
test "a power cut after a kill doesn't bring back a file that was taken" {
  faults = "crash(Disk.sync_yielding, {each(28..=38)}), power_loss(end_of_command, 4)"
  with_site(() => {
    send_day(22, "a")
    sync_disk("inbox")
    _ = simulate(replay: faults, () => run_command("watch --once"))
    recover()
    expect files_at("inbox/").is_empty()
  })
}
