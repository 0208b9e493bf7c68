import io
import server/scenarios {
  HostProcess, becomes_true, main_host, remove_file, run_command, set_disk_fault, start_command,
  wait, write_file,
}
import ./example_site { balance, new_runs, rate, with_billed_site }
import ./machine { send, status }
import ./traced_site { send_day, starts, with_site }

with scenarios

fn rename(from: Path, to: Path) {
  main_host().run_function(() => io.rename(from, to) catch e { panic("can't rename: {e}") })
}

// Returns once the watcher has failed to start a day, since state/runs is a plain file.
fn held_up_watcher() -> HostProcess {
  watcher = start_command("watch")
  rename("state/runs", "runs_folder")
  write_file("state/runs", "")
  send("calls", "2027-01-05", 1)
  expect becomes_true(11s, () => watcher.stderr().contains("held up"))
  watcher
}

// The lines between the time and the first job.
fn warnings() -> List<Text> {
  status().cut_text("\n\n").0.lines()[1..].map(line => Text(line))
}

test "the status says that the watcher is held up and why, until that's mended" {
  with_billed_site([rate, balance], () => {
    _ = held_up_watcher()
    expect warnings().size == 1
    expect warnings()[0].starts_with("The watcher is held up: state/runs/rate/2027-01-05/1: ")

    remove_file("state/runs")
    rename("runs_folder", "state/runs")
    expect becomes_true(11s, () => status().contains("balance: 4 days done"))
    expect warnings() == [] and new_runs() == ["rate 2027-01-05 5", "balance 2027-01-05 105"]
  })
}

test "a watcher that's told to stop while it's held up exits with 1 and the reason" {
  with_billed_site([rate, balance], () => {
    watcher = held_up_watcher()
    watcher.signal(:term)
    exit_code = watcher.wait_for_exit(5s)
    expect not watcher.stderr().contains("working again") and exit_code == 1
    expect watcher.stderr().ends_with("sameday: state/runs/rate/2027-01-05/1: it isn't a folder\n")
    expect warnings() == ["No watcher is running."]
  })
}

test "the status warns even if it's the inbox that holds the watcher up" {
  with_billed_site([rate, balance], () => {
    rename("inbox", "inbox_folder")
    write_file("inbox", "")
    expect run_command("status").exit_code == 1
    _ = start_command("watch")
    wait(1s)
    expect status().contains("The watcher is held up: inbox: it isn't a folder\n")
  })
}

test "the status warns even if the disk won't take the reason" {
  with_billed_site([rate, balance], () => {
    _ = held_up_watcher()
    set_disk_fault(:full)
    wait(11s)
    expect warnings() == ["The watcher is held up: the disk can't be written, so see its log"]
  })
}

// Each of these holds the watcher up at some step of its round, once a new file has come.
type Obstacle = inbox_denied | store_denied | no_space | retries_denied | runs_denied

fn obstruct(obstacle: Obstacle) {
  main_host().edit_disk((edit disk) => match obstacle {
    :inbox_denied => disk.denied.push("inbox")
    :store_denied => disk.denied.push("state/files")
    :no_space => disk.free_bytes = 0
    :retries_denied => disk.denied.push("state/retries")
    :runs_denied => disk.denied.push("state/runs")
  })
}

fn mend() {
  main_host().edit_disk((edit disk) => {
    disk.denied.clear()
    disk.free_bytes = 1_000_000_000
  })
}

// Why the watcher is held up now, by its own log.
fn logged_trouble(watcher: HostProcess) -> Text? {
  log = watcher.stderr()
  line =
    try log.lines().last_where(line => line.starts_with("held up: ") or line == "working again")
  Text(try line.strip_prefix("held up: "))
}

type Event = obstruct(Obstacle) | mend | replace_watcher
type Events = List<Event> where it.size <= 5

test "the status has the reason that this watcher is held up for, and otherwise no warning" (
  events: Events,
) {
  set_time_limit(120s)
  with_billed_site([rate, balance], () => {
    var watcher = start_command("watch")
    wait(1s)
    for at, event in events {
      match event {
        :obstruct(obstacle) => {
          obstruct(obstacle)
          send("calls", "2027-01-05", at, revision: at + 1)
        }
        :mend => mend()
        :replace_watcher => {
          watcher.signal(:kill)
          _ = watcher.wait_for_exit(1s)
          mend()
          expect warnings() == ["No watcher is running."]
          watcher = start_command("watch")
        }
      }

      wait(15s)
      trouble = logged_trouble(watcher)
      expect (trouble is not none) == (event is :obstruct(_))
      expect warnings() == if trouble is some(why) { ["The watcher is held up: {why}"] } else { [] }
    }
  })
}

// What follows the signal. The running job's end may be held up too, for a while.
type Shutdown = job_ends | job_ends_after_trouble | second_signal

test "a watcher that's stopped reports its trouble, unless the step that failed has since worked" {
  denied = each("inbox", "state/retries", "state/runs/rate/2027-02-23")
  (is_mended_first, shutdown) = (each(false, true), each(Shutdown.all))
  with_site(() => {
    send_day(22, "a")
    watcher = start_command("watch")
    expect becomes_true(70s, () => starts().size == 2)  // So balance runs for a minute more.
    send_day(23, "b")
    main_host().edit_disk((edit disk) => disk.denied.push(denied))
    wait(11s)
    reason = logged_trouble(watcher) else panic("it's held up")
    if is_mended_first { mend() }
    wait(11s)

    watcher.signal(:term)
    wait(11s)
    expect (logged_trouble(watcher) is none) == is_mended_first
    expect warnings().is_empty() == is_mended_first
    match shutdown {
      :job_ends => {}
      :job_ends_after_trouble => {
        main_host().edit_disk((edit disk) => disk.denied.push("state/files"))
        expect watcher.wait_for_exit(2m) is none
        main_host().edit_disk((edit disk) => _ = disk.denied.pop())
      }
      :second_signal => watcher.signal(:term)
    }

    expect watcher.wait_for_exit(2m) == if is_mended_first { 0 } else { 1 }
    expect watcher.stderr().contains("working again") == is_mended_first
    expect watcher.stderr().ends_with("sameday: {reason}\n") == not is_mended_first
  })
}
