import io
import tasks
import unix
import server/scenarios {
  HostProcess, becomes_true, consistently, main_host, move_clock, run_command, set_disk_fault,
  start_command, wait, write_file,
}
import ./machine { data_file, files_at, send, status, while_locked }
import ./samples { billing_json, feb }
import ./traced_site { send_day, starts, with_site }

with scenarios

// Returns once it's in the middle of rating the 22nd.
fn busy_watcher() -> HostProcess {
  send_day(22, "a")
  watcher = start_command("watch")
  expect becomes_true(5s, () => starts() == ["rate 22 (a+r+t)"])
  watcher
}

test "a job starts as soon as its last file is complete" {
  with_site(() => {
    _ = start_command("watch")
    for feed in ["tariff", "roaming"] { send(feed, "2027-02-22", feed) }
    whole = data_file("calls", "2027-02-22", "a")
    write_file("inbox/calls", whole.trim_suffix("TRL|1\n"))
    expect consistently(25s, () => starts().is_empty())
    write_file("inbox/calls", whole)
    expect becomes_true(1s, () => starts() == ["rate 22 (a+roaming+tariff)"])
  })
}

test "a job goes without its optional file when the wait runs out" {
  with_site(() => {
    for feed in ["tariff", "calls"] { send(feed, "2027-02-22", feed) }
    _ = start_command("watch")
    wait(29m)
    expect starts().is_empty()
    expect becomes_true(80s, () => starts() == ["rate 22 (calls+tariff)"])
  })
}

test "a job starts at midnight of its business date, in the watcher's time zone" {
  (zone, hours_ahead) = each(("UTC", 0), ("NZDT-13", 13), ("HST10", -10))
  with_site(() => {
    midnight = feb(23).start_of_day() - 1h * hours_ahead
    move_clock(midnight - 1m - Clock.now())
    send_day(23, "a")
    _ = start_command("TZ={zone} watch")
    expect consistently(55s, () => starts().is_empty())
    status = run_command("TZ={zone} status").stdout
    expect status.contains("Kept for a later date:\n  calls for 2027-02-23\n")
    expect not status.contains("\n  2027-02-23")
    expect becomes_true(16s, () => starts() == ["rate 23 (a+r+t)"])
    expect run_command("TZ={zone} status").stdout.contains("\n  2027-02-23 running")
  })
}

test "a correction that's in the inbox when a job ends is taken before the next job starts" {
  with_site(() => {
    _ = busy_watcher()

    // Another machine's write to a network disk wakes nobody, and neither does this one.
    wait(55s)
    main_host().edit_disk((edit disk) => {
      disk.files["inbox/fixed"] = copy data_file("calls", "2027-02-22", "fixed", 2).bytes
    })

    wait(3m)
    expect starts() == ["rate 22 (a+r+t)", "rate 22 (fixed+r+t)", "balance 22 ((fixed+r+t))"]
  })
}

test "a signal lets the running job finish, and starts no other" {
  signal = each<unix.SignalKind>(:term, :int, :hup)
  with_site(() => {
    watcher = busy_watcher()
    watcher.signal(signal)
    expect watcher.wait_for_exit(2m) == 0 and starts().size == 1
    _ = run_command("watch --once")
    expect starts() == ["rate 22 (a+r+t)", "balance 22 ((a+r+t))"]
  })
}

// It signals its child, and then its whole process group.
test "the two signals that `timeout` sends let the running job finish" {
  with_site(() => {
    watcher = busy_watcher()
    watcher.signal(:term)
    wait(1ms)
    watcher.signal(:term)
    expect watcher.wait_for_exit(2m) == 0
    expect watcher.stderr().contains("rate 2027-02-22 run 1: succeeded")
  })
}

table Stop | signal: unix.SignalKind {
  term     | :term
  int      | :int
  hup      | :hup
}

type GapMs = Int where 0 <= it <= 40
type Echoes = List<(GapMs, Stop)> where it.size <= 5

test "any burst of signals is one request, and only a later one stops the job" (
  first: Stop,
  echoes: Echoes,
  later: Stop?,
) {
  with_site(() => {
    watcher = busy_watcher()
    watcher.signal(first.signal)
    for (gap, echo) in echoes {
      wait(1ms * gap)
      watcher.signal(echo.signal)
    }

    wait(500ms)
    if later is some(stop) { watcher.signal(stop.signal) }
    expect watcher.wait_for_exit(2m) == 0 and starts().size == 1
    expect watcher.stderr().contains("run 1: succeeded") == (later is none)
  })
}

test "after a second signal or a kill, the unfinished run starts again" {
  signal = each<unix.SignalKind>(:int, :kill)
  with_site(() => {
    watcher = busy_watcher()
    watcher.signal(:term)
    wait(1s)
    watcher.signal(signal)
    expect watcher.wait_for_exit(15s) is not none
    expect run_command("watch --once").stderr.contains("rate 2027-02-22 run 1: was interrupted")
    expect starts() == ["rate 22 (a+r+t)", "rate 22 (a+r+t)", "balance 22 ((a+r+t))"]
  })
}

test "a watcher starts nothing while a process of the last one's jobs is left" {
  with_site(() => {
    _ = run_command("watch --once")
    while_locked("state/jobs.lock", () => {
      send_day(22, "a")
      watcher = start_command("watch")
      expect consistently(25s, () => starts().is_empty())
      expect watcher.stderr().contains("waiting for the last watcher's jobs to end")
    })

    expect becomes_true(5s, () => starts().size == 1)
  })
}

// Plays a process that rate's first run has left behind, and that can't be found or killed.
fn open_log() -> io.File? {
  main_host().run_function(() => {
    io.open_to_write("state/runs/rate/2027-02-22/1/log") catch e { panic("can't open it: {e}") }
  })
}

test "a run that was cut off isn't started again while a process still has its log open" {
  with_site(() => {
    first = busy_watcher()
    var log = open_log()
    first.signal(:kill)
    expect first.wait_for_exit(1s) is not none
    second = start_command("watch")
    expect consistently(25s, () => starts().size == 1)
    expect second.stderr().count("run 1: waiting for a process that it left running") == 1
    main_host().run_function(() => { _ = log.take() })
    expect becomes_true(5s, () => starts().size == 2)
  })
}

test "a process that outlives its run's time limit keeps that job busy, and no other" {
  with_site(() => {
    write_file("jobs.json", billing_json.replace(`{"rated": {}}`, `{"payments": {}}`))
    send_day(22, "hang")
    watcher = start_command("watch")
    expect becomes_true(5s, () => starts().size == 1)
    var log = open_log()
    wait(6m)
    send("calls", "2027-02-22", "fixed", revision: 2)
    send("payments", "2027-02-22", "p")
    wait(2m)
    expect starts()[1..] == ["balance 22 (p)"]
    expect watcher.stderr().count("run 1: waiting for a process that it left running") == 1
    expect status().contains("2027-02-22 running run 1")

    main_host().run_function(() => { _ = log.take() })
    expect becomes_true(11s, () => starts().last() == "rate 22 (fixed+r+t)")
    expect watcher.stderr().contains("run 1: failed: it ran past its time limit")
  })
}

test "a second watcher refuses to start" {
  with_site(() => {
    _ = busy_watcher()
    second = run_command("watch")
    expect second.exit_code == 1
    expect second.stderr == "sameday: another watcher is using this folder\n"
  })
}

test "a full disk loses no file, and the watcher carries on afterward" {
  with_site(() => {
    watcher = busy_watcher()
    send("calls", "2027-02-22", "fixed", revision: 2)
    set_disk_fault(:full)
    wait(25s)
    expect watcher.stderr().count("held up") == 1 and files_at("inbox/").size == 1
    set_disk_fault(:ok)
    wait(4m)
    expect starts() == ["rate 22 (a+r+t)", "rate 22 (fixed+r+t)", "balance 22 ((fixed+r+t))"]
  })
}

test "a watcher doesn't exit until it has recorded a run's end" {
  with_site(() => {
    watcher = busy_watcher()
    watcher.signal(:term)
    main_host().edit_disk((edit disk) => disk.denied.push("state/files"))
    expect watcher.wait_for_exit(5m) is none and watcher.stderr().count("held up") == 1
    main_host().edit_disk((edit disk) => disk.denied.clear())
    expect watcher.wait_for_exit(11s) == 0
    _ = run_command("watch --once")
    expect starts() == ["rate 22 (a+r+t)", "balance 22 ((a+r+t))"]
  })
}

test "a single pass that's held up exits with 1, and leaves the files in the inbox" {
  with_site(() => {
    send_day(22, "a")
    main_host().edit_disk((edit disk) => disk.denied.push("state/files"))
    expect run_command("watch --once").exit_code == 1
    expect starts().is_empty() and files_at("inbox/").size == 3
  })
}

test "watchers that start together run each job once" {
  with_site(() => {
    send_day(22, "a")
    _ = simulate(only: [], () => tasks.map_index(2, _ => run_command("watch --once")))
    expect starts() == ["rate 22 (a+r+t)", "balance 22 ((a+r+t))"]
  })
}
