import sim
import server/scenarios { read_file, run_command, write_file }
import ./site { data_file, files_at, send, with_site }

with scenarios

// Returns the watcher's log.
fn take_all() -> Text {
  result = run_command("watch --once")
  expect result.exit_code == 0
  result.stderr
}

test "a file moves to the store, whatever it's called" {
  with_site(() => {
    write_file("inbox/CDR 0042.dat", data_file("calls", 22, "c"))
    expect take_all().contains(`took "CDR 0042.dat": revision 1 of calls for 2027-02-22`)
    expect files_at("inbox/").is_empty()
    expect files_at("state/files/calls/2027-02-22.") == [data_file("calls", 22, "c")]
  })
}

table Bad | contents: Str                      | reason: Str {
  junk    | "hello\n"                          | "its first line isn't"
  partial | "HDR|calls|2027-02-22\na\n"        | "it may still be arriving"
  short   | "HDR|calls|2027-02-22\na\nTRL|2\n" | "its closing count is 2, but it has 1"
  holiday | "HDR|calls|2027-02-24\nTRL|0\n"    | "no job has a business day that uses calls"
  unknown | "HDR|texts|2027-02-22\nTRL|0\n"    | "no job has a business day that uses texts"
  forged  | "HDR|rated|2027-02-22\nTRL|0\n"    | "rated is made by the job rate"
}

test "a bad file stays in the inbox, and doesn't hold up a good one" {
  bad = each(Bad.all)
  with_site(() => {
    write_file("inbox/bad", bad.contents)
    send("calls", 23, "c")
    expect take_all().contains(bad.reason)
    expect read_file("inbox/bad") == bad.contents and files_at("inbox/").size == 1
    expect files_at("state/files/") == [data_file("calls", 23, "c")]
  })
}

test "a temporary name and a folder are left alone" {
  with_site(() => {
    for name in [".calls", "calls.part", "old/calls"] {
      write_file("inbox/{name}", data_file("calls", 22, "c"))
    }

    _ = take_all()
    expect files_at("inbox/").size == 3 and files_at("state/files/").is_empty()
  })
}

test "a repeat is dropped, but other records need a new revision" {
  with_site(() => {
    send("calls", 22, "c")
    _ = take_all()
    send("calls", 22, "c")
    expect take_all().contains("dropped calls-22-1") and files_at("inbox/").is_empty()
    send("calls", 22, "other")
    expect take_all().contains("a correction needs a higher one") and files_at("inbox/").size == 1
  })
}

test "a correction that replaces a file while it's being taken isn't lost" {
  with_site(() => {
    _ = take_all()
    write_file("inbox/calls", data_file("calls", 22, "first"))
    operation = each(1..=200)
    (_, replaced) = sim.pause_at_file_operation(
      operation,
      1m,
      () => run_command("watch --once"),
      _ => write_file("inbox/calls", data_file("calls", 22, "fixed", 2)),
    )

    if operation == 200 { expect replaced is none }  // So no operation was left out.
    _ = take_all()
    expect files_at("state/files/calls/").has(data_file("calls", 22, "fixed", 2))
      == (replaced is not none)
  })
}
