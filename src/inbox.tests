import file_details
import io
import sim
import server/scenarios {
  becomes_true, main_host, read_file, run_command, start_command, wait, write_file,
}
import ./example_site { balance, rate, watch_once, with_billed_site }
import ./machine { data_file, files_at, send, status, watch_log }
import ./traced_site { with_site }

with scenarios

test "a file moves to the store, whatever it's called" {
  with_site(() => {
    write_file("inbox/CDR 0042.dat", data_file("calls", "2027-02-22", "c"))
    expect watch_log().contains(`took "CDR 0042.dat": revision 1 of calls for 2027-02-22`)
    expect files_at("inbox/").is_empty()
    expect files_at("state/files/calls/2027-02-22.") == [data_file("calls", "2027-02-22", "c")]
  })
}

table Bad | contents: Str                      | reason: Str {
  junk    | "hello\n"                          | "its first line isn't"
  partial | "HDR|calls|2027-02-22\na\n"        | "it may still be arriving"
  short   | "HDR|calls|2027-02-22\na\nTRL|2\n" | "its closing count is 2, but it has 1"
  holiday | "HDR|calls|2027-02-24\nTRL|0\n"    | "no job has a business day that uses calls"
  unknown | "HDR|texts|2027-02-22\nTRL|0\n"    | "no job has a business day that uses texts"
  forged  | "HDR|rated|2027-02-22\nTRL|0\n"    | "rated is made by the job rate"
  revised | "HDR|rated|2027-02-22|2\nTRL|0\n"  | "rated is made by the job rate"
}

test "a bad file stays in the inbox, and doesn't hold up a good one" {
  bad = each(Bad.all)
  with_site(() => {
    write_file("inbox/bad", bad.contents)
    send("calls", "2027-02-23", "c")
    expect watch_log().contains(bad.reason)
    expect read_file("inbox/bad") == bad.contents and files_at("inbox/").size == 1
    expect files_at("state/files/") == [data_file("calls", "2027-02-23", "c")]
  })
}

test "a temporary name and a folder are left alone" {
  with_site(() => {
    for name in [".calls", "calls.tmp", "calls.part", "calls.filepart", "old/calls"] {
      write_file("inbox/{name}", data_file("calls", "2027-02-22", "c"))
    }

    _ = watch_log()
    expect files_at("inbox/").size == 5 and files_at("state/files/").is_empty()
  })
}

test "a file that looks complete isn't taken until its sender has closed it" {
  with_site(() => {
    send("calls", "2027-02-22", "c")
    var upload: io.File? = main_host().run_function(() => {
      io.open_to_write("inbox/calls-2027-02-22-1") catch e { panic("can't open it: {e}") }
    })

    expect watch_log().contains("left calls-2027-02-22-1 in the inbox: it's still being written")
    expect read_file("inbox/calls-2027-02-22-1") is not none and files_at("state/files/").is_empty()

    main_host().run_function(() => { _ = upload.take() })
    _ = watch_log()
    expect files_at("state/files/") == [data_file("calls", "2027-02-22", "c")]
  })
}

test "a repeat is dropped, but other records need a new revision" {
  with_site(() => {
    send("calls", "2027-02-22", "c")
    _ = watch_log()
    send("calls", "2027-02-22", "c")
    expect watch_log().contains("dropped calls-2027-02-22-1") and files_at("inbox/").is_empty()
    send("calls", "2027-02-22", "other")
    expect watch_log().contains("a correction needs a higher one") and files_at("inbox/").size == 1
  })
}

test "the same records with CR LF line ends are other records" {
  with_billed_site([rate, balance], () => {
    write_file("inbox/calls", data_file("calls", "2026-12-30", 10).replace("\n", "\r\n"))
    expect watch_once() == [] and files_at("inbox/").size == 1
    expect status().contains("a correction needs a higher one")

    write_file("inbox/calls", data_file("calls", "2026-12-30", 10, 2).replace("\n", "\r\n"))
    expect watch_once() == ["rate 2026-12-30 50"] and files_at("inbox/").is_empty()
  })
}

test "a correction that replaces a file while it's being taken isn't lost" {
  with_site(() => {
    _ = watch_log()
    write_file("inbox/calls", data_file("calls", "2027-02-22", "first"))
    operation = each(1..=240)
    (_, replaced) = sim.pause_at_file_operation(
      operation,
      1m,
      () => run_command("watch --once"),
      _ => write_file("inbox/calls", data_file("calls", "2027-02-22", "fixed", 2)),
    )

    if operation == 240 { expect replaced is none }  // So no operation was left out.
    _ = watch_log()
    expect files_at("state/files/calls/").has(data_file("calls", "2027-02-22", "fixed", 2))
      == (replaced is not none)
  })
}

test "a bad file that replaces a good one while it's being taken is neither stored nor lost" {
  contents = each(Bad.short, :revised).contents
  with_site(() => {
    _ = watch_log()
    write_file("inbox/calls", data_file("calls", "2027-02-22", "good"))
    operation = each(1..=240)
    (_, replaced) = sim.pause_at_file_operation(
      operation,
      1m,
      () => run_command("watch --once"),
      _ => write_file("inbox/calls", contents),
    )

    if operation == 240 { expect replaced is none }  // So no operation was left out.
    _ = watch_log()
    expect files_at("state/files/")
      .all(stored => stored == data_file("calls", "2027-02-22", "good"))
    expect files_at("inbox/") == if replaced is none { [] } else { [Text(contents)] }
  })
}

test "a file that a crash left with a reserved name is taken under its sender's name" {
  with_site(() => {
    write_file("inbox/taken-0123456789abcdef-calls", data_file("calls", "2027-02-22", "c"))
    expect watch_log().contains("took calls: revision 1") and files_at("inbox/").is_empty()
  })
}

test "a long name isn't cut to one that would be ignored after a crash" {
  name = "{"a".repeat(196)}.tmp.dat"
  with_site(() => {
    write_file("inbox/{name}", data_file("calls", "2027-02-22", "c"))
    main_host().edit_disk((edit disk) => disk.denied.push("state/files"))
    expect run_command("watch --once").exit_code == 1 and read_file("inbox/{name}") is none
    main_host().edit_disk((edit disk) => disk.denied.clear())
    _ = watch_log()
    expect files_at("state/files/") == [data_file("calls", "2027-02-22", "c")]
  })
}

test "a file that's written over while it's read is never stored as a mixture" {
  versions = [data_file("calls", "2027-02-22", "first"), data_file("calls", "2027-02-23", "other")]
  with_site(() => {
    _ = watch_log()
    write_file("inbox/calls", versions[0])
    operation = each(1..=240)
    (_, replaced) = sim.pause_at_file_operation(
      operation,
      1m,
      () => run_command("watch --once"),
      _ => main_host().edit_disk((edit disk) => {
        disk.time += 1_000_000_000
        for path in disk.files.keys().filter(path => path.starts_with("inbox/")) {
          disk.write_file(path, versions[1])
        }
      }),
    )

    if operation == 240 { expect replaced is none }  // So no operation was left out.
    _ = watch_log()
    stored = files_at("state/files/calls/")
    expect not stored.is_empty() and stored.all(file => versions.has(file))
  })
}

// Neither change here wakes the watcher, as another machine's change to a network disk wouldn't.
test "a running watcher looks again at a file that has changed, or that it couldn't read" {
  is_unreadable = each(false, true)
  whole = data_file("calls", "2027-02-22", "c")
  with_site(() => {
    write_file("inbox/calls", if is_unreadable { whole } else { whole.trim_suffix("TRL|1\n") })
    if is_unreadable {
      main_host().run_function(() => {
        file_details.chmod("inbox/calls", 0) catch e { panic("can't set its mode: {e}") }
      })
    }

    watcher = start_command("watch")
    wait(25s)
    expect watcher.stderr().count("left calls in the inbox") == 1
    expect files_at("state/files/").is_empty()
    main_host().edit_disk((edit disk) => {
      disk.ignores_modes = true
      if not is_unreadable { disk.files["inbox/calls"] = copy whole.bytes }
    })

    expect becomes_true(11s, () => files_at("state/files/") == [whole])
  })
}
