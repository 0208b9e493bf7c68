import server/scenarios {
  CommandResult, becomes_true, move_clock, run_command, start_command, wait,
}
import ./machine { files_at, status }
import ./samples { feb }
import ./traced_site { send_day, starts, with_site }

with scenarios

test "a running watcher retries just the date that's asked for, once" {
  with_site(() => {
    for day in [22, 23] { send_day(day, "flaky") }
    _ = start_command("watch")
    wait(3m)
    expect starts().size == 2
    for _ in 0..2 {
      expect run_command("retry rate 2027-02-23")
        == CommandResult { stdout: "rate 2027-02-23 run 1 will be tried again\n" }
    }

    expect becomes_true(11s, () => starts().size == 3)
    wait(3m)
    expect starts()[2..] == ["rate 23 (flaky+r+t)"]
  })
}

test "with no date, every failed day is retried, by the next watcher if none is running" {
  with_site(() => {
    for day in [22, 23] { send_day(day, "flaky") }
    _ = run_command("watch --once")
    expect run_command("retry rate").stdout.lines().size == 2
    _ = run_command("watch --once")
    expect status().contains("rate: 2 days done")
  })
}

test "a run that failed today can be retried, where it's still yesterday in UTC" {
  with_site(() => {
    move_clock(feb(23).start_of_day() - 12h - Clock.now())
    send_day(23, "flaky")
    _ = run_command("TZ=NZDT-13 watch --once")
    expect run_command("TZ=NZDT-13 retry rate").exit_code == 0
    _ = run_command("TZ=NZDT-13 watch --once")
    expect starts().size == 2 and files_at("state/retries/").is_empty()
  })
}

test "a success can't be retried" {
  with_site(() => {
    send_day(22, "a")
    _ = run_command("watch --once")
    expect run_command("retry rate 2027-02-22")
      == CommandResult { exit_code: 1, stderr: "sameday: there's no failed run to try again\n" }
    expect run_command("retry rats")
      == CommandResult { exit_code: 1, stderr: "sameday: there's no job named rats\n" }
  })
}
