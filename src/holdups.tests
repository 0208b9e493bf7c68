import io
import server/scenarios {
  HostProcess, becomes_true, main_host, remove_file, start_command, write_file,
}
import ./example { balance, new_runs, rate, send, status, with_billed_site }

with scenarios

fn rename(from: Path, to: Path) {
  main_host().run_function(() => io.rename(from, to) catch e { panic("can't rename: {e}") })
}

// Returns once the watcher has failed to start a day, since state/runs is a plain file.
fn held_up_watcher() -> HostProcess {
  watcher = start_command("watch")
  rename("state/runs", "runs_folder")
  write_file("state/runs", "")
  send("calls", "2027-01-05", 1)
  expect becomes_true(11s, () => watcher.stderr().contains("held up"))
  watcher
}

// The lines between the time and the first job.
fn warnings() -> List<Text> {
  status().cut_text("\n\n").0.lines()[1..].map(line => Text(line))
}

test "the status says that the watcher is held up and why, until that's mended" {
  with_billed_site([rate, balance], () => {
    _ = held_up_watcher()
    expect warnings().size == 1
    expect warnings()[0].starts_with("The watcher is held up: state/runs/rate/2027-01-05/1: ")

    remove_file("state/runs")
    rename("runs_folder", "state/runs")
    expect becomes_true(11s, () => status().contains("balance: 4 days done"))
    expect warnings() == [] and new_runs() == ["rate 2027-01-05 5", "balance 2027-01-05 105"]
  })
}
