import server/scenarios { main_host, run_command, write_file }
import ./machine { data_file, files_at, send, watch_log }
import ./samples { billing_json }
import ./traced_site { send_day, starts, with_site }

with scenarios

test "a job gets its pinned files, and its output starts the next job" {
  with_site(() => {
    send_day(22, "a")
    send_day(23, "b")
    _ = watch_log()
    expect starts().sorted() == [
      "balance 22 ((a+r+t))",
      "balance 23 (((a+r+t))+(b+r+t))",
      "rate 22 (a+r+t)",
      "rate 23 (b+r+t)",
    ]
    expect files_at("state/files/rated/2027-02-23") == [data_file("rated", "2027-02-23", "(b+r+t)")]
    expect files_at("state/runs/").all(log => log.is_empty())
  })
}

test "a success isn't run again after a restart, a repeat or a new revision number" {
  with_site(() => {
    send_day(22, "a")
    _ = watch_log()
    send_day(22, "a")
    send("calls", "2027-02-22", "a", revision: 2)
    _ = watch_log()
    expect starts().size == 2
  })
}

table Fault | reason: Str {
  flaky     | "exit code 3"
  hang      | "it ran past its time limit"
  mute      | "its output rated can't be read"
  misdate   | "its output rated is headed rated for 2027-02-21"
  misname   | "its output rated is headed calls for 2027-02-22"
  miscount  | "its output rated is damaged: its closing count is 2, but it has 1"
}

test "a job that goes wrong triggers nothing, and stays failed until a correction comes" {
  fault = each(Fault.all)
  with_site(() => {
    send_day(22, fault.name)
    expect watch_log().contains("rate 2027-02-22 run 1: failed: {fault.reason}")
    _ = watch_log()
    expect starts().size == 1

    send("calls", "2027-02-22", "a", revision: 2)
    _ = watch_log()
    expect starts()[1..] == ["rate 22 (a+r+t)", "balance 22 ((a+r+t))"]
  })
}

test "any exit code but 0 fails a run, even one that wrote a good output" {
  code = each(1, 2, 100, 101, 127, 137, 255)
  with_site(() => {
    send_day(22, "exit={code}")
    expect watch_log().contains("rate 2027-02-22 run 1: failed: exit code {code}\n")
    expect starts().size == 1 and files_at("state/files/rated/").is_empty()
    expect files_at("state/runs/rate/2027-02-22/1/outputs/")
      == [data_file("rated", "2027-02-22", "(exit={code}+r+t)")]
  })
}

test "a stored file that has been altered is never given to a job, and can be sent again" {
  with_site(() => {
    send("tariff", "2027-02-20", "t")
    _ = watch_log()
    main_host().edit_disk((edit disk) => {
      for path in disk.files.keys().filter(path => path.starts_with("state/files/tariff/")) {
        disk.files[path] = copy data_file("tariff", "2027-02-20", "cheap").bytes
      }
    })

    for feed in ["calls", "roaming"] { send(feed, "2027-02-22", "a") }
    expect watch_log().contains("failed: the stored tariff for 2027-02-20 has been altered")
    expect starts().is_empty()

    send("tariff", "2027-02-20", "t")
    expect run_command("retry rate").exit_code == 0
    _ = watch_log()
    expect starts()[0] == "rate 22 (a+a+t)"
  })
}

test "a job isn't given files that a crash left in its folder" {
  with_site(() => {
    for part in ["inputs", "previous"] {
      write_file(
        "state/runs/rate/2027-02-22/1/{part}/stale",
        data_file("stale", "2027-02-21", "stale"),
      )
    }

    send_day(22, "a")
    _ = watch_log()
    expect starts()[0] == "rate 22 (a+r+t)"
  })
}

test "no more jobs run at once than max_running" {
  (max_running, minutes) = each((1, 4), (2, 3))
  with_site(() => {
    write_file(
      "jobs.json",
      billing_json.replace(`"jobs"`, "\"max_running\": {max_running}, \"jobs\""),
    )
    send_day(22, "a")
    send_day(23, "b")
    began = Clock.now()
    _ = watch_log()
    expect (Clock.now() - began).seconds() / 60 == minutes
  })
}
