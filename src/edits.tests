// Edits of jobs.json that disturb open days. The edits_*.tests files have the other kinds.
import tasks
import time { Date }
import server/scenarios {
  CommandResult, becomes_true, main_host, move_clock, read_file, remove_file, run_command,
  start_command, write_file,
}
import ./edits_helpers {
  balance_disturbed, expect_refusal, independent_balance, later_balance, rate_disturbed,
}
import ./example_site {
  balance, convert, new_runs, rate, retired, watch_once, with_billed_site, write_jobs,
}
import ./ledger { JobDay }
import ./machine { files_at, send, status, sync_disk }
import ./runs { Inputs }

with scenarios

// rate has failed on a correction, so all of balance's days wait.
fn with_failed_rerun(feed: Str, date: Str, number: Int, scene: fn()) {
  with_billed_site([rate, balance], () => {
    write_file("break-rate", "")
    send(feed, date, number, revision: 2)
    expect watch_once() == [] and status().contains("2026-12-30 failed run 2")
    scene()
  })
}

test "an edit that would bill days again is refused until it's undone" {
  with_billed_site([rate, balance], () => {
    write_jobs([rate, later_balance()])
    send("calls", "2027-01-05", 1)
    for _ in 0..2 { expect_refusal([balance_disturbed]) }
    expect files_at("inbox/").size == 1

    write_jobs([rate, balance])
    expect watch_once() == ["rate 2027-01-05 5", "balance 2027-01-05 105"]
  })
}

test "an edit that's accepted goes ahead, and is then the one that's remembered" {
  with_billed_site([rate, balance], () => {
    write_jobs([rate, later_balance()])
    expect watch_once("--accept") == ["balance 2026-12-31 35", "balance 2027-01-04 50"]
    expect run_command("check").exit_code == 0 and watch_once() == []
    write_jobs([rate])
    expect_refusal(["balance: the edit disturbs 2 days, from 2026-12-31"])
  })
}

test "a past holiday disturbs days, but settings for later days and a time limit don't" {
  with_billed_site([rate, balance], () => {
    write_jobs([rate, balance], "2026-12-31")
    expect_refusal([
      "balance: the edit disturbs 2 days, from 2026-12-31",
      "rate: the edit disturbs 1 day, from 2026-12-31",
    ])

    with_fees = rate.replace(`"calls": {}`, `"calls": {}, "fees": {"from": "2027-01-05"}`)
    write_jobs([with_fees.replace("60", "90"), balance], "2027-01-18")
    expect run_command("check").exit_code == 0 and watch_once() == []
    expect read_file("state/jobs.json") == read_file("jobs.json")
  })
}

test "removing a job disturbs its own days, and those of every job downstream" {
  with_billed_site([rate, balance, convert], () => {
    write_jobs([rate, balance])
    expect_refusal([
      balance_disturbed,
      "convert: the edit disturbs 3 days, from 2026-12-30",
      "rate: the edit disturbs 3 days, from 2026-12-30",
    ])
  })
}

test "an edit that would make an earlier run stand again disturbs that day" {
  with_billed_site([rate, balance], () => {
    send("roaming", "2026-12-30", 100)
    expect watch_once().last() == "balance 2027-01-04 600"
    write_jobs([rate.replace(`"roaming": {"optional": true}, `, ""), balance])
    expect_refusal([balance_disturbed, "rate: the edit disturbs 1 day, from 2026-12-30"])
  })
}

test "an edit that takes away a day that has ever succeeded disturbs it, though it isn't done" {
  with_billed_site([rate, balance], () => {
    send("calls", "2026-12-30", -1, revision: 2)
    expect watch_once() == [] and status().contains("2026-12-30 failed run 2")
    write_jobs([rate, later_balance()])
    expect_refusal(["balance: the edit disturbs 2 days, from 2026-12-30"])
  })
}

test "while a rerun has failed, an edit still can't bill the days that wait on it again" {
  with_failed_rerun("calls", "2026-12-30", 12, () => {
    write_jobs([rate, independent_balance()])
    expect_refusal(["balance: the edit disturbs 2 days, from 2026-12-31"])
    expect watch_once("--accept") == ["balance 2026-12-31 35", "balance 2027-01-04 15"]
  })
}

test "a day that has to be redone is disturbed by new terms, even if it still has to wait" {
  with_failed_rerun("tariff", "2026-12-15", 6, () => {
    write_jobs([rate, independent_balance()])
    expect_refusal(["balance: the edit disturbs 2 days, from 2026-12-31"])
    write_jobs([rate.replace(`"roaming": {"optional": true}, `, ""), balance])
    expect_refusal([rate_disturbed])
    write_jobs([rate, balance, convert])
    expect_refusal([rate_disturbed])
  })
}

test "a day that has to be redone is disturbed by a change to a rule, but not to its wait" {
  tariff = each(`{"carry_days": 30}`, `{"carry_days": 31, "optional": true}`)
  with_failed_rerun("tariff", "2026-12-15", 6, () => {
    expect status().count("failed run 2") == 3
    write_jobs([rate.replace(`{"carry_days": 31}`, tariff), balance])
    advice = "those days have been done. Undo the edit, or use `watch --accept` to go ahead"
    expect run_command("check") == CommandResult {
      exit_code: 2,
      stderr: "sameday: jobs.json: job {rate_disturbed}\nsameday: jobs.json: {advice}\n",
    }

    write_jobs([rate.replace(`"optional": true`, `"optional": true, "wait_minutes": 5`), balance])
    expect run_command("check").exit_code == 0
  })
}

test "a failed rerun can be mended with no flag, by a new command and settings for later days" {
  with_failed_rerun("calls", "2026-12-30", 12, () => {
    mended = rate
      .replace(`["rate"]`, `["rerate"]`)
      .replace("60", "90")
      .replace(`"calls": {}`, `"calls": {}, "fees": {"from": "2027-01-05"}`)
    write_jobs([mended, balance], "2027-01-18")
    expect run_command("check").exit_code == 0 and run_command("retry rate").exit_code == 0
    expect watch_once().last() == "balance 2027-01-04 110"
  })
}

test "status, retry and history aren't refused, and accept nothing" {
  with_billed_site([rate, balance], () => {
    write_jobs([rate, later_balance()])
    expect status().contains("balance: 0 days done")
    expect run_command("history balance 2026-12-30").exit_code == 0
    expect run_command("retry balance").stderr == "sameday: there's no failed run to try again\n"
    expect_refusal([balance_disturbed])
  })
}

test "check works beside a watcher, and a second watcher can't accept the edit" {
  with_billed_site([rate, balance], () => {
    watcher = start_command("watch")
    expect becomes_true(5s, () => not status().contains("No watcher"))
    write_jobs([rate, later_balance()])
    exit_codes = simulate(only: [], () => {
      tasks.map(["check", "watch --accept", "check"], command => run_command(command).exit_code)
    })

    expect exit_codes == [2, 1, 2]
    watcher.signal(:kill)
    _ = watcher.wait_for_exit(1s)
    expect_refusal([balance_disturbed])
  })
}

test "an edit is judged by every day that has run, even if the clock has been set back" {
  with_billed_site([rate, balance], () => {
    move_clock(-24h * 30)
    write_jobs([rate, later_balance()])
    expect_refusal([balance_disturbed])
  })
}

test "a day counts as done if only a run that a crash cut off stands in the way" {
  with_billed_site([rate], () => {
    main_host()
      .run_function(
        () => {
          var log = journal.Journal.open()
          day = JobDay { job: "rate", date: Date.of(2027, 1, 4) else panic("that's a date") }
          log.record(:started(day, Inputs { files: Map() }, Clock.now()))
        } catch e {
          panic("can't add to the ledger: {e}")
        }
      )

    write_jobs([retired(rate, "2026-12-31")])
    expect_refusal(["rate: the edit disturbs 1 day, from 2027-01-04"])
  })
}

test "a site with no remembered file needs no flag, but one with a damaged file does" {
  with_billed_site([rate, balance], () => {
    write_file("state/jobs.json", "\{")
    for command in ["check", "watch --once"] { expect run_command(command).exit_code == 1 }
    expect watch_once("--accept") == [] and run_command("check").exit_code == 0

    remove_file("state/jobs.json")
    write_jobs([rate, later_balance()])
    expect run_command("check").exit_code == 0 and watch_once().size == 2
  })
}

test "whatever fails, no day is done under a file that isn't the remembered one" {
  set_time_limit(300s)
  with_billed_site([rate, balance], () => {
    // One of the faults is a job that hangs.
    write_jobs([rate, later_balance().replace(`"inputs"`, `"time_limit_minutes": 5, "inputs"`)])
    sync_disk()
    watcher = simulate(() => {
      process = start_command("watch --once --accept")
      _ = process.wait_for_exit(1m)
      process
    })

    expect watcher.wait_for_exit(15m) is not none
    has_run = run_command("history balance 2026-12-31").stdout.contains("run 2")
    if has_run or not new_runs().is_empty() {
      expect read_file("state/jobs.json") == read_file("jobs.json")
    } else if read_file("state/jobs.json") != read_file("jobs.json") {
      expect_refusal([balance_disturbed])
    }
  })
}
