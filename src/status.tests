import server/scenarios { becomes_true, run_command, start_command, write_file }
import ./example_site { balance, rate, watch_once, with_billed_site }
import ./machine { data_file, send, status }
import ./traced_site { send_day, starts, with_site }

with scenarios

test "the status says where every open day stands, and why files were left" {
  with_site(() => {
    send_day(22, "a")
    send_day(23, "flaky")
    send("calls", "2027-02-25", "c")
    write_file("inbox/short", data_file("calls", "2027-02-26", "one\ntwo"))
    write_file(
      "inbox/typo",
      data_file("tariff", "2027-02-26", "t").replace("2027-02-26", "2072-02-26"),
    )
    _ = run_command("watch --once")
    expect status() == """
      As of 2027-03-01 09:02 UTC
      No watcher is running.

      rate: 1 day done
        2027-02-22 done run 1, with calls, roaming, tariff of 2027-02-20
        2027-02-23 failed run 1: exit code 3 (see state/runs/rate/2027-02-23/1/log)
        2027-02-25 waiting for roaming, but only until 2027-03-01 09:30 UTC
        2027-02-26 waiting for calls
        2027-03-01 waiting for calls; tariff, at most 7 days old

      balance: 1 day done
        2027-02-22 done run 1, with rated
        2027-02-23 waiting for rated from the job rate
        2027-02-25 waiting for the job rate to make rated; its own result for 2027-02-23
        2027-02-26 waiting for rated from the job rate; its own result for 2027-02-25
        2027-03-01 waiting for rated from the job rate; its own result for 2027-02-26

      In the inbox:
        short: its closing count is 1, but it has 2

      Kept for a later date:
        tariff for 2072-02-26

      """
  })
}

test "the status works before any watcher has run, and shows a hostile name safely" {
  with_site(() => {
    expect status().contains("2027-02-22 waiting for calls; tariff, at most 7 days old")
    write_file("inbox/a\nb", data_file("calls", "2027-02-22", "a"))
    expect status().ends_with("b: it's good, and hasn't been taken yet\n")
    expect not status().contains("a\nb")
  })
}

test "a run counts as running only while its watcher lives" {
  with_site(() => {
    send_day(22, "a")
    watcher = start_command("watch")
    expect becomes_true(5s, () => starts().size == 1)
    expect status().contains("2027-02-22 running run 1, since 2027-03-01 09:00 UTC")
    expect not status().contains("No watcher")
    watcher.signal(:kill)
    _ = watcher.wait_for_exit(1s)
    expect status().contains("2027-02-22 ready to run with calls, roaming, tariff of 2027-02-20")
  })
}

test "the status says when an earlier run stands again" {
  with_site(() => {
    send_day(22, "a")
    for revision, calls in ["a", "mistake", "a"] {
      send("calls", "2027-02-22", calls, revision: revision + 1)
      _ = run_command("watch --once")
    }

    expect status().contains("done run 1, with rated. It stands again, in place of run 2")
  })
}

test "the status says that an earlier run stands again, even after later days are done" {
  with_site(() => {
    for day in [22, 23, 25, 26] { send_day(day, "a") }
    for revision, calls in ["a", "mistake", "a"] {
      send("calls", "2027-02-22", calls, revision: revision + 1)
      _ = run_command("watch --once")
    }

    expect status()
      .contains("2027-02-22 done run 1, with rated. It stands again, in place of run 2")
  })
}

test "the status counts every day that's done, and lists the last three" {
  with_billed_site([rate, balance], () => {
    send("calls", "2027-01-05", 1)
    expect watch_once().size == 2
    expect status().contains("""
      rate: 4 days done
        2026-12-31 done run 1, with calls, tariff of 2026-12-15, but no roaming
        2027-01-04 done run 1, with calls, tariff of 2026-12-15, but no roaming
        2027-01-05 done run 1, with calls, tariff of 2026-12-15, but no roaming
        2027-01-06 waiting for calls

      """)
  })
}
