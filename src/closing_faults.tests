// Closes and reopens the books beside other processes, and through kills, power cuts and disk
// faults.
import sim
import server/scenarios {
  check_all_or_nothing, check_concurrent, main_host, move_clock, power_loss, run_command,
  start_command, wait, write_file,
}
import ./example_site {
  balance, new_runs, rate, set_close_after_days, watch_once, with_billed_site, write_jobs,
}
import ./machine { files_at, send, status, sync_disk, while_locked }

with scenarios

// Closing a date that's always closed changes nothing, and says what is.
const show_books = "close 2026-01-01"

fn with_first_day_closed(scene: fn()) {
  with_billed_site([rate, balance], () => {
    expect run_command("close 2026-12-30").exit_code == 0
    sync_disk()
    scene()
  })
}

test "whatever fails, the books change in whole or not at all, and for good after exit code 0" {
  set_time_limit(300s)
  command = each("close 2027-01-04", "reopen 2026-12-30")
  with_first_day_closed(() => check_all_or_nothing(command, reads: [show_books]))
}

test "commands that change the books at once take turns" {
  set_time_limit(120s)
  (first, second) = each(
    ("close 2027-01-04", "reopen 2026-12-30"),
    ("reopen 2026-12-30", "close 2027-01-04"),
    ("close 2026-12-31", "close 2027-01-04"),
  )

  with_first_day_closed(() => check_concurrent(first, second, reads: [show_books]))
}

const reruns: List<Text> = ["rate 2026-12-31 40", "balance 2026-12-31 90", "balance 2027-01-04 105"]

// A correction of the 31st has come, and a watcher has had its chance to act on it.
fn expect_held_or_rerun(is_closed: Bool) {
  expect status().contains("closed through 2026-12-31") == is_closed
  expect status().contains("Held corrections") == is_closed
  if is_closed {
    expect new_runs() == [] and run_command("reopen 2026-12-31").exit_code == 0
    expect watch_once() == reruns
  } else {
    expect new_runs() == reruns
  }
}

test "wherever a watcher has got to with a correction, a closing is refused or there's no rerun" {
  set_time_limit(120s)
  run_as_written()
  operation = each(1..=320)
  with_first_day_closed(() => {
    write_file("slow", "")
    send("calls", "2026-12-31", 8, revision: 2)
    (watcher, closed) = sim.pause_at_file_operation(
      operation,
      2s,
      () => run_command("watch --once"),
      _ => run_command("close 2026-12-31"),
    )

    // These show that the pauses span the time in which it could go either way.
    is_closed = closed?.exit_code == 0
    if operation == 1 { expect is_closed }
    if operation == 320 { expect not is_closed }
    expect watcher.exit_code == 0
    expect_held_or_rerun(is_closed)
  })
}

test "wherever a closing has got to when a correction comes, it's refused or there's no rerun" {
  set_time_limit(120s)
  run_as_written()
  operation = each(1..=100)
  with_first_day_closed(() => {
    write_file("slow", "")
    send("calls", "2026-12-31", 8, revision: 2)
    (closed, watcher) = sim.pause_at_file_operation(
      operation,
      2s,
      () => run_command("close 2026-12-31"),
      _ => run_command("watch --once"),
    )

    if operation == 100 { expect watcher is none }  // So no operation was left out.
    expect (watcher else run_command("watch --once")).exit_code == 0
    expect_held_or_rerun(closed.exit_code == 0)
  })
}

test "a watcher is held up while something keeps the books locked, and then carries on" {
  with_first_day_closed(() => {
    while_locked("state/books.lock", () => {
      send("calls", "2026-12-31", 8, revision: 2)
      _ = start_command("watch")
      wait(25s)
      expect new_runs() == [] and status().contains("The watcher is held up: state/books.lock")
    })

    wait(15s)
    expect new_runs() == reruns and not status().contains("held up")
  })
}

// A watcher that's killed may have written a run's end, and not synced it.
test "days that were closed after a watcher was killed are still done after a power cut" {
  set_time_limit(300s)
  with_first_day_closed(() => {
    send("calls", "2027-01-05", 1)
    sync_disk()
    _ = simulate(only: [:crash, :process_crash], () => run_command("watch --once"))
    if run_command("close 2027-01-05").exit_code != 0 { return }
    power_loss()
    main_host().start()
    _ = new_runs()
    send("calls", "2027-01-05", 2, revision: 2)
    expect watch_once() == [] and status().contains("balance: 4 days done")
  })
}

test "a reopening that a watcher has acted on outlasts a power cut, even if it was killed" {
  set_time_limit(120s)
  operation = each(1..=60)
  with_billed_site([rate, balance], () => {
    expect run_command("close 2026-12-31").exit_code == 0
    send("calls", "2026-12-31", 8, revision: 2)
    _ = start_command("watch")
    wait(1s)
    (_, killed) = sim.pause_at_file_operation(
      operation,
      1s,
      () => run_command("reopen 2026-12-31"),
      caller => sim.kill(caller),
    )

    if operation == 60 { expect killed is none }  // So no operation was left out.
    wait(15s)
    has_rerun = not new_runs().is_empty()
    power_loss()
    main_host().start()
    expect status().contains("closed through 2026-12-30") == has_rerun
  })
}

// In the rest, it's the watcher that closes the books.

test "whatever fails as a watcher closes old dates, a late file is held and the closing lasts" {
  set_time_limit(300s)
  with_billed_site([rate, balance], () => {
    set_close_after_days("7")
    send("calls", "2026-12-31", 8, revision: 2)
    sync_disk()
    log = simulate(() => run_command("watch --once")).stderr
    power_loss()
    main_host().start()

    // Once it has logged the closing or taken the file, the date stays closed without the setting.
    if log.contains("closed through") or files_at("inbox/").is_empty() {
      write_jobs([rate, balance])
    }

    expect watch_once() == [] and status().contains("closed through 2027-01-02")
    expect status().contains("rate 2026-12-31: calls for 2026-12-31, revision 2")
    expect run_command("reopen 2026-12-31").exit_code == 0 and watch_once() == reruns
  })
}

// The first watcher may have written a run's end, and not synced it.
test "days that a watcher closed after another was killed are still done after a power cut" {
  set_time_limit(300s)
  with_first_day_closed(() => {
    set_close_after_days("4")
    send("calls", "2027-01-05", 1)
    sync_disk()
    _ = simulate(only: [:crash, :process_crash], () => run_command("watch --once"))
    _ = watch_once()

    // A fault may have killed a job alone, and a failed day stays open.
    for job in ["rate", "balance"] {
      if run_command("retry {job}").exit_code == 0 { _ = watch_once() }
    }

    expect status().contains("closed through 2027-01-05")
    power_loss()
    main_host().start()
    write_jobs([rate, balance])
    send("calls", "2027-01-05", 2, revision: 2)
    expect watch_once() == [] and status().contains("balance: 4 days done")
  })
}

test "wherever a watcher has got to with closing old dates, it undoes no command's change" {
  set_time_limit(120s)
  run_as_written()
  (command, through) = each(("close 2027-01-04", "2027-01-04"), ("reopen 2026-12-30", "2027-01-02"))
  operation = each(1..=200)
  with_first_day_closed(() => {
    send("calls", "2026-12-30", 12, revision: 2)
    expect watch_once() == []
    set_close_after_days("7")
    (watcher, other) = sim.pause_at_file_operation(
      operation,
      2s,
      () => run_command("watch --once"),
      _ => run_command(command),
    )

    if operation == 200 { expect other is none }  // So no operation was left out.
    expect watcher.exit_code == 0 and (other else run_command(command)).exit_code == 0

    // Only a reopening lets the held correction run.
    expect (new_runs() + watch_once()).size == if command.starts_with("reopen") { 4 } else { 0 }
    expect status().contains("closed through {through}")
  })
}

test "a watcher that can't close old dates is held up, and takes no file until it can" {
  with_first_day_closed(() => {
    set_close_after_days("6")
    _ = start_command("watch")
    wait(1s)
    while_locked("state/books.lock", () => {
      move_clock(24h)
      send("calls", "2027-01-04", 4, revision: 2)
      wait(1m)
      expect files_at("inbox/").size == 1
      expect status().contains("The watcher is held up: state/books.lock")
    })

    wait(15s)
    expect new_runs() == [] and files_at("inbox/") == [] and not status().contains("held up")
    expect status().contains("closed through 2027-01-04")
  })
}
