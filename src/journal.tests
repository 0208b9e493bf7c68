import io
import server/scenarios {
  main_host, read_file, read_file_bytes, remove_file, run_command, write_file,
}
import ./ledger { JobDay }
import ./machine { files_at, send }
import ./runs { Ending }
import ./samples { feb, noon }
import ./traced_site { send_day, starts, with_site }

with scenarios

const log_file = "state/ledger/events.0"

type Damage = unknown_event | forbidden_event | changed_byte

fn append(record: [u8]) {
  main_host()
    .run_function(
      () => {
        var log = wal.open_blocking(log_folder, log_name, _ => true)
        log.append(record)
      } catch e {
        panic("can't add to the log: {e}")
      }
    )
}

fn damage_log(damage: Damage) {
  day = JobDay { job: "rate", date: feb(22) }
  match damage {
    :unknown_event => append("from a later release")
    :forbidden_event =>
      append(bytes.encode(Event.ended(day, Ending { outcome: :interrupted, at: noon(22) })))
    :changed_byte => main_host().edit_disk((edit disk) => {
      for path in disk.files.keys().filter(path => path.starts_with("state/ledger/")) {
        if disk.files[path].find_bytes("rated") is some(at) { disk.files[path][at] = 'R' }
      }
    })
  }
}

// To skip what can't be read would be to forget a success, and run it again.
test "a ledger that can't be read in full stops the watcher, and is left as it is" {
  damage = each(Damage.all)
  with_site(() => {
    send_day(22, "a")
    _ = run_command("watch --once")
    damage_log(damage)
    before = files_at("state/ledger/")

    send_day(23, "b")
    for command in ["watch --once", "status"] { expect run_command(command).exit_code == 1 }
    expect starts().size == 2 and files_at("inbox/").size == 3
    expect files_at("state/ledger/") == before
  })
}

// What's left of the log is sound, and looks just as it would after a crash.
test "a ledger that has been cut short doesn't bring back a file that was corrected" {
  with_site(() => {
    send_day(22, "a")
    _ = run_command("watch --once")
    send("calls", "2027-02-22", "fixed", revision: 2)
    _ = run_command("watch --once")
    main_host().edit_disk((edit disk) => {
      edit log = disk.files[log_file]
      log.truncate(log.find_bytes("rated") else panic("rate's first success is in the log"))
    })

    exit_code = run_command("watch --once").exit_code
    expect starts()[4..] == [] and exit_code == 1
  })
}

type Percent = Int where 0 <= it <= 100

// The percentage is how much of the log is left.
type Loss = cut(Percent) | zeroed(Percent) | older_copy | removed

fn lose(loss: Loss, older_copy: [u8]) {
  main_host().edit_disk((edit disk) => {
    edit log = disk.files[log_file]
    used = (log.find_last('\n') else panic("the log has lines")) + 1  // Zeros come after that.
    match loss {
      :cut(percent) => log.truncate(used * percent / 100)
      :zeroed(percent) => for edit byte in log[used * percent / 100..] { byte = 0 }
      :older_copy => log = copy older_copy
      :removed => {}
    }
  })

  if loss is :removed {
    main_host().run_function(() => io.remove_tree(log_folder) catch e { panic("it's stuck: {e}") })
  }
}

fn readable_records() -> List<List<u8>>? {
  main_host().run_function(() => {
    var records = List<List<u8>>()
    wal.read(log_folder, log_name, record => {
      records.push(record)
      true
    }) catch _ {
      return none
    }

    records
  })
}

test "whatever the log loses, the ledger is used only if it still has every event" (loss: Loss) {
  with_site(() => {
    send_day(22, "a")
    _ = run_command("watch --once")
    older_copy = read_file_bytes(log_file) else panic("there's a log")
    send("calls", "2027-02-22", "fixed", revision: 2)
    _ = run_command("watch --once")

    recorded = readable_records()
    lose(loss, older_copy)
    is_whole = readable_records() == recorded
    before = files_at("state/ledger/")

    send_day(23, "b")
    for command in ["status", "history rate 2027-02-22", "watch --once"] {
      expect run_command(command).exit_code == if is_whole { 0 } else { 1 }
    }

    if is_whole {
      expect starts()[4..] == ["rate 23 (b+r+t)", "balance 23 (((fixed+r+t))+(b+r+t))"]
    } else {
      expect starts().size == 4 and files_at("state/ledger/") == before
    }
  })
}

test "a count that's missing, garbled or behind stops nothing, and the next event puts it right" {
  count = each<Str?>(none, "", "\0\0\0", "3\n")
  with_site(() => {
    send_day(22, "a")
    _ = run_command("watch --once")
    if count is some(text) {
      write_file("state/ledger.count", text)
    } else {
      remove_file("state/ledger.count")
    }

    send("calls", "2027-02-23", "b")
    expect run_command("watch --once").exit_code == 0 and starts().size == 2
    expect read_file("state/ledger.count") == "8\n" and readable_records()?.size == 8
  })
}
