// The watcher closes old dates by itself, under `close_after_days`.
import time { Date }
import server/scenarios { move_clock, read_file, run_command, start_command, wait, write_file }
import ./example_site {
  balance, new_runs, rate, set_close_after_days, watch_once, with_billed_site, with_new_site,
  write_jobs,
}
import ./machine { files_at, held, send, status, watch_log }

with scenarios

// Each date that the text says the books are closed through.
fn closings(text: Str) -> List<Text> {
  text.lines().filter_map(line => {
    Text(try line.strip_prefix("The books are closed through ")?.strip_suffix("."))
  })
}

fn closed_through() -> Text? { copy closings(status()).first() }

fn expect_page(through: Str) {
  expect read_file("state/status.html")?.contains("The books are closed through {through}.") == true
}

// Runs `watch --once`, which has to succeed, and returns the closings that it logged.
fn logged_closings() -> List<Text> { closings(watch_log()) }

fn write_setting(value: Str) {
  write_jobs([rate, balance])
  set_close_after_days(value)
}

// The billed site, once a watcher has closed it with a setting of 7.
fn with_closed_site(scene: fn()) {
  with_billed_site([rate, balance], () => {
    write_setting("7")
    expect logged_closings() == ["2027-01-02"]
    scene()
  })
}

test "only the watcher closes old dates, and it logs that once" {
  with_billed_site([rate, balance], () => {
    write_setting("7")
    expect run_command("check").exit_code == 0
    expect closed_through() is none and read_file("state/books") is none
    expect logged_closings() == ["2027-01-02"] and new_runs() == []
    expect closed_through() == "2027-01-02"
    expect_page("2027-01-02")
    expect logged_closings() == []
  })
}

test "a late file that was waiting in the inbox is held" {
  with_billed_site([rate, balance], () => {
    write_setting("7")
    send("calls", "2026-12-30", 12, revision: 2)
    send("calls", "2027-01-04", 4, revision: 2)
    expect watch_once() == ["rate 2027-01-04 20", "balance 2027-01-04 105"]
    expect files_at("inbox/") == []
    expect held() == ["rate 2026-12-30: calls for 2026-12-30, revision 2 (12)"]
  })
}

test "a running watcher closes another date after each local midnight" {
  (zone, hours_ahead) = each(("UTC", 0), ("NZDT-13", 13), ("HST10", -10))
  with_billed_site([rate, balance], () => {
    write_setting("6")
    sunday = Date.of(2027, 1, 10) else panic("that's a date")
    move_clock(sunday.start_of_day() - 1h * hours_ahead - 2m - Clock.now())
    watcher = start_command("TZ={zone} watch")
    wait(1m)
    expect closed_through() == "2027-01-03"
    wait(2m)
    expect closings(watcher.stderr()) == ["2027-01-03", "2027-01-04"]
    expect_page("2027-01-04")

    send("calls", "2027-01-04", 4, revision: 2)
    wait(1m)
    watcher.signal(:kill)
    _ = watcher.wait_for_exit(1s)
    _ = start_command("TZ={zone} watch")
    wait(1m)
    expect new_runs() == [] and held() == ["rate 2027-01-04: calls for 2027-01-04, revision 2 (4)"]
  })
}

test "raising or removing the setting opens nothing, and nor does a later date closed by hand" {
  with_closed_site(() => {
    write_setting("9")
    expect logged_closings() == [] and closed_through() == "2027-01-02"
    write_jobs([rate, balance])
    expect logged_closings() == [] and closed_through() == "2027-01-02"

    expect run_command("close 2027-01-04").exit_code == 0
    write_setting("7")
    expect logged_closings() == [] and closed_through() == "2027-01-04"
  })
}

test "setting the clock back opens nothing" {
  with_closed_site(() => {
    move_clock(24h * -5)
    expect logged_closings() == [] and closed_through() == "2027-01-02"
  })
}

test "a reopened date is closed again" {
  with_closed_site(() => {
    expect run_command("reopen 2026-12-31").exit_code == 0 and closed_through() == "2026-12-30"
    expect watch_once() == [] and closed_through() == "2027-01-02"
  })
}

test "a watcher that refuses an edit closes nothing, and one that accepts it goes by the edit" {
  with_billed_site([rate, balance], () => {
    write_jobs([rate, balance], "2026-12-31")
    set_close_after_days("7")
    expect run_command("watch --once").exit_code == 2 and closed_through() is none
    expect watch_once("--accept") == ["balance 2027-01-04 65"] and closed_through() == "2027-01-02"
    expect run_command("check").exit_code == 0
  })
}

test "a wrong setting closes nothing" {
  value = each("0", "-1", "1.5", `"7"`, "null")
  with_billed_site([rate, balance], () => {
    write_setting(value)
    for command in ["check", "watch --once"] { expect run_command(command).exit_code == 2 }
    write_jobs([rate, balance])
    expect closed_through() is none
  })
}

test "a setting that reaches back past the first date there is closes nothing" {
  with_billed_site([rate, balance], () => {
    write_setting("{Int.max_value()}")
    expect logged_closings() == [] and closed_through() is none
  })
}

// In the rest, an old date has a day that isn't done.

test "a backlog is billed, and each date is closed once it's done" {
  with_new_site([rate, balance], () => {
    write_setting("1")
    expect logged_closings() == ["2026-12-29", "2026-12-30", "2027-01-03", "2027-01-04"]
    expect new_runs().size == 6
  })
}

test "a day that lacks its file, has failed or is running stays open, and so do the later ones" {
  with_billed_site([rate, balance], () => {
    write_setting("2")
    send("calls", "2027-01-06", 2)
    watcher = start_command("watch")
    wait(1m)
    expect new_runs() == ["rate 2027-01-06 10"] and closed_through() == "2027-01-04"

    send("calls", "2027-01-05", -1)
    wait(1m)
    expect status().contains("2027-01-05 failed") and closed_through() == "2027-01-04"

    write_file("slow", "")
    send("calls", "2027-01-05", 1, revision: 2)
    wait(90s)
    expect status().contains("2027-01-05 running") and closed_through() == "2027-01-04"

    wait(5m)
    expect new_runs() == ["rate 2027-01-05 5", "balance 2027-01-05 105", "balance 2027-01-06 115"]
    expect closings(watcher.stderr()) == ["2027-01-04", "2027-01-05", "2027-01-06"]
  })
}

test "a held correction is run after a reopening, before its date is closed again" {
  is_watched = each(false, true)
  with_closed_site(() => {
    send("calls", "2026-12-31", 8, revision: 2)
    expect watch_once() == []
    _watcher = if is_watched { some(start_command("watch")) } else { none }
    wait(1s)
    expect run_command("reopen 2026-12-30").exit_code == 0
    if is_watched { wait(1m) } else { _ = logged_closings() }
    expect new_runs() == ["rate 2026-12-31 40", "balance 2026-12-31 90", "balance 2027-01-04 105"]
    expect closed_through() == "2027-01-02" and held() == []
  })
}

test "an accepted edit reruns the old days that it disturbs, before they're closed" {
  with_billed_site([rate, balance], () => {
    write_jobs([rate, balance.replace("2026-12-30", "2026-12-31")])
    set_close_after_days("7")
    expect watch_once("--accept") == ["balance 2026-12-31 35", "balance 2027-01-04 50"]
    expect closed_through() == "2027-01-02"
  })
}

test "a date that's finished by taking a correction back is closed before the watcher exits" {
  with_billed_site([rate, balance], () => {
    send("calls", "2026-12-31", -1, revision: 2)
    expect watch_once() == []
    write_setting("7")
    send("calls", "2026-12-31", 7, revision: 3)
    expect logged_closings() == ["2026-12-30", "2027-01-02"] and new_runs() == []
  })
}

test "a clock that jumps ahead closes no day that's still to be billed" {
  with_closed_site(() => {
    move_clock(24h * 400)
    expect logged_closings() == ["2027-01-04"]
    move_clock(24h * -400)
    send("calls", "2027-01-05", 1)
    expect watch_once() == ["rate 2027-01-05 5", "balance 2027-01-05 105"]
  })
}
