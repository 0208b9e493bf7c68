import server/scenarios {
  CommandResult, becomes_true, main_host, read_file, read_file_bytes, remove_file, run_command,
  start_command, wait, write_file,
}
import ./example_site {
  balance, new_runs, rate, retired, watch_once, with_billed_site, with_new_site, write_jobs,
}
import ./machine { files_at, held, send, status }

with scenarios

// The command has to succeed, and it and the status have to name this date.
fn expect_closed(command: Str, through: Str) {
  summary = "The books are closed through {through}.\n"
  expect run_command(command) == CommandResult { stdout: summary }
  expect status().contains(summary)
}

// It has to close nothing, and name just these jobs and days.
fn expect_unfinished(date: Str, days: [(Str, Str)]) {
  before = read_file_bytes("state/books")
  lines = days.map(((job, day)) => "sameday: nothing was closed, as {job} isn't done for {day}\n")
  expect run_command("close {date}") == CommandResult { exit_code: 1, stderr: lines.join("") }
  expect read_file_bytes("state/books") == before
}

test "late files for closed days are taken, and run nothing until those days are reopened" {
  with_billed_site([rate, balance], () => {
    expect_closed("close 2026-12-31", "2026-12-31")
    send("calls", "2026-12-30", 12, revision: 2)
    send("roaming", "2026-12-31", 100)
    expect watch_once() == [] and files_at("inbox/") == []
    expect status().contains("rate: 3 days done") and status().contains("balance: 3 days done")
    held_calls = "rate 2026-12-30: calls for 2026-12-30, revision 2 (12)"
    expect held() == [held_calls, "rate 2026-12-31: roaming for 2026-12-31, revision 1 (100)"]

    send("calls", "2027-01-05", 1)
    expect watch_once() == ["rate 2027-01-05 5", "balance 2027-01-05 105"]

    expect_closed("reopen 2026-12-31", "2026-12-30")
    expect new_runs() == []
      and watch_once() == [
        "rate 2026-12-31 535",
        "balance 2026-12-31 585",
        "balance 2027-01-04 600",
        "balance 2027-01-05 605",
      ]

    expect held() == [held_calls]
    expect_closed("reopen 2026-12-30", "2026-12-29")
    expect held() == []
      and watch_once() == [
        "rate 2026-12-30 60",
        "balance 2026-12-30 60",
        "balance 2026-12-31 595",
        "balance 2027-01-04 610",
        "balance 2027-01-05 615",
      ]
  })
}

test "open days use a corrected file of a closed date that carries over" {
  with_billed_site([rate, balance], () => {
    expect_closed("close 2026-12-31", "2026-12-31")
    send("tariff", "2026-12-15", 6, revision: 2)
    expect watch_once() == ["rate 2027-01-04 18", "balance 2027-01-04 103"]
    expect held() == [
      "rate 2026-12-30: tariff for 2026-12-15, revision 2 (6)",
      "rate 2026-12-31: tariff for 2026-12-15, revision 2 (6)",
    ]

    send("tariff", "2026-12-15", 5, revision: 3)
    expect watch_once() == [] and held() == []
    expect status().contains("2027-01-04 done run 1, with rated. It stands again")
  })
}

test "a date is closed only if it has come, and every day through it is done" {
  with_billed_site([rate, balance], () => {
    expect_unfinished("2027-01-05", [("rate", "2027-01-05"), ("balance", "2027-01-05")])
    expect_unfinished("2027-01-09", [("rate", "2027-01-05"), ("balance", "2027-01-05")])
    expect run_command("close 2027-01-10") == CommandResult {
      exit_code: 1,
      stderr: "sameday: nothing was closed, as 2027-01-10 is after today\n",
    }

    expect run_command("close yesterday").exit_code == 2
    expect not status().contains("closed")

    expect_closed("close 2027-01-03", "2027-01-03")
    expect_closed("close 2026-12-30", "2027-01-03")
    expect_closed("reopen 2027-01-04", "2027-01-03")
  })
}

test "a closed day stands by the run that counted, though another has succeeded on the newest files" {
  with_billed_site([rate, balance], () => {
    send("calls", "2026-12-30", 12, revision: 2)
    expect watch_once().last() == "balance 2027-01-04 110"
    send("calls", "2026-12-30", 10, revision: 3)
    expect watch_once() == []
    expect_closed("close 2027-01-04", "2027-01-04")
    send("calls", "2026-12-30", 12, revision: 4)
    send("calls", "2027-01-05", 1)
    expect watch_once() == ["rate 2027-01-05 5", "balance 2027-01-05 105"]
    expect held() == ["rate 2026-12-30: calls for 2026-12-30, revision 4 (12)"]

    // Closing more dates leaves those runs as they are.
    expect_closed("close 2027-01-05", "2027-01-05")
    send("calls", "2027-01-06", 1)
    expect watch_once() == ["rate 2027-01-06 5", "balance 2027-01-06 110"]
  })
}

test "files in the inbox neither finish a day nor stop it from being closed" {
  with_new_site([rate, balance], () => {
    expect_unfinished("2026-12-31", [("rate", "2026-12-30"), ("balance", "2026-12-30")])
    expect watch_once().size == 6
    send("calls", "2026-12-30", 12, revision: 2)
    expect_closed("close 2026-12-31", "2026-12-31")
    expect watch_once() == []
  })
}

test "a day whose rerun has failed can't be closed, and can't be retried once it is" {
  with_billed_site([rate, balance], () => {
    send("calls", "2026-12-31", -1, revision: 2)
    expect watch_once() == []
    expect_unfinished("2027-01-04", [("rate", "2026-12-31"), ("balance", "2026-12-31")])

    send("calls", "2026-12-31", 7, revision: 3)
    expect watch_once() == []
    expect_closed("close 2027-01-04", "2027-01-04")
    send("calls", "2026-12-31", -1, revision: 4)
    expect watch_once() == [] and run_command("retry rate").exit_code == 1
  })
}

test "close goes by the remembered jobs.json, and by the present one only if there's none" {
  with_billed_site([rate, balance], () => {
    write_file("jobs.json", "\{")
    expect run_command("close 2026-12-30").exit_code == 0
    write_jobs([retired(rate, "2027-01-04"), retired(balance, "2027-01-04")])
    expect_unfinished("2027-01-05", [("rate", "2027-01-05"), ("balance", "2027-01-05")])

    write_file("state/jobs.json", "\{")
    expect run_command("close 2027-01-05").exit_code == 1
    remove_file("state/jobs.json")
    expect_closed("close 2027-01-09", "2027-01-09")
  })
}

test "close and reopen make nothing in a folder with no jobs.json and no state" {
  with_new_site([rate], () => {
    remove_file("jobs.json")
    for command in ["close 2026-12-01", "reopen 2026-12-01"] {
      expect run_command(command).exit_code == 2 and files_at("state/") == []
    }
  })
}

test "reopen says when no date is closed, and works whatever jobs.json holds" {
  none_closed = CommandResult { stdout: "No date is closed.\n" }
  with_billed_site([rate, balance], () => {
    expect run_command("reopen 2026-12-30") == none_closed
    expect_closed("close 2027-01-04", "2027-01-04")
    write_file("jobs.json", "\{")
    expect run_command("reopen 2027-01-04").exit_code == 0
    remove_file("jobs.json")
    expect run_command("reopen 0000-01-02").stdout == "The books are closed through 0000-01-01.\n"
    write_file("state/jobs.json", "\{")
    expect run_command("reopen 0000-01-01") == none_closed
  })
}

test "both commands work beside a watcher, and closing outlasts it" {
  with_billed_site([rate, balance], () => {
    write_file("slow", "")
    send("calls", "2026-12-30", 12, revision: 2)
    watcher = start_command("watch")
    wait(5s)
    expect_unfinished("2026-12-31", [("rate", "2026-12-30"), ("balance", "2026-12-30")])
    wait(5m)
    expect new_runs().size == 4
    expect_closed("close 2026-12-31", "2026-12-31")

    send("calls", "2026-12-30", 13, revision: 3)
    wait(1m)
    expect files_at("inbox/") == [] and new_runs() == []
    watcher.signal(:kill)
    _ = watcher.wait_for_exit(1s)
    _ = start_command("watch")
    wait(1m)
    expect new_runs() == []

    expect_closed("reopen 2026-12-30", "2026-12-29")
    wait(5m)
    expect new_runs() == [
      "rate 2026-12-30 65",
      "balance 2026-12-30 65",
      "balance 2026-12-31 100",
      "balance 2027-01-04 115",
    ]
  })
}

test "a run that's under way stops a closing only while its watcher lives" {
  with_billed_site([rate, balance], () => {
    write_file("slow", "")
    watcher = start_command("watch")
    for (revision, minutes) in [(2, 12), (3, 10)] {
      send("calls", "2026-12-30", minutes, revision)
      wait(5s)
    }

    expect_unfinished("2026-12-30", [("rate", "2026-12-30"), ("balance", "2026-12-30")])
    watcher.signal(:kill)
    _ = watcher.wait_for_exit(1s)
    expect_closed("close 2026-12-30", "2026-12-30")
    expect new_runs() == ["rate 2026-12-30 60"] and watch_once() == []
  })
}

test "a running watcher's page shows the closing, and what's held" {
  with_billed_site([rate, balance], () => {
    _ = start_command("watch")
    expect becomes_true(5s, () => not status().contains("No watcher"))
    expect_closed("close 2026-12-31", "2026-12-31")
    expect becomes_true(11s, () => {
      read_file("state/status.html")?.contains("The books are closed through 2026-12-31.") == true
    })

    send("roaming", "2026-12-31", 100)
    wait(11s)
    page = read_file("state/status.html") else panic("there's a page")
    row = "rate 2026-12-31: roaming for 2026-12-31, revision 1, in state/files/roaming/2026-12-31."
    expect page.contains("<h2>Held corrections</h2><ul><li>{row}")
  })
}

type Damage = flipped_bit(Size) | cut(Size)

test "books that are damaged in any way let no job start" (damage: Damage) {
  with_billed_site([rate, balance], () => {
    expect_closed("close 2026-12-31", "2026-12-31")
    main_host().edit_disk((edit disk) => {
      edit contents = disk.files["state/books"]
      match damage {
        :flipped_bit(at) => contents[at % contents.size] ^= 1
        :cut(at) => contents.truncate(at % contents.size)
      }
    })

    send("calls", "2026-12-30", 12, revision: 2)
    for command in ["watch --once", "watch --once --accept", "status", "close 2027-01-04"] {
      expect run_command(command).exit_code == 1
    }

    expect new_runs() == []
  })
}
