// Helpers for every test that runs the real main on a simulated machine.
//
// A new test should start from src/example_site.tests, whose jobs work out bills. Use
// src/traced_site.tests if it's about just which files a job got, or about a job that misbehaves.
// A test of the plan or the books alone needs no machine, and uses src/memory_site.tests.
import io
import server/scenarios { main_host, read_file, run_command, write_file }

// A file with one record.
pub fn data_file<T: Shown>(feed: Str, date: Str, record: T, revision: Int = 1) -> Text {
  "HDR|{feed}|{date}|{revision}\n{record}\nTRL|1\n"
}

pub fn send<T: Shown>(feed: Str, date: Str, record: T, revision: Int = 1) {
  write_file("inbox/{feed}-{date}-{revision}", data_file(feed, date, record, revision))
}

// Runs `watch --once`, which has to succeed, and returns its log.
pub fn watch_log(flags: Str = "") -> Text {
  result = run_command("watch --once {flags}")
  expect result.exit_code == 0
  result.stderr
}

pub fn status() -> Text { run_command("status").stdout }

// The status's held corrections, each with the record in its stored file in place of the path.
pub fn held() -> List<Text> {
  text = status()
  (_, some(rest)) = text.cut_text("\nHeld corrections:\n") else return []
  rest.cut_text("\n\n").0.lines().map(line => {
    (row, some(path)) = line.trim().cut_text(", in ") else panic("a row has a path")
    "{row} ({(read_file(path) else panic("it's in the store")).lines()[1]})"
  })
}

// Returns the contents of the files whose paths begin this way, in the order of their paths.
pub fn files_at(prefix: Str) -> List<Text> {
  main_host().edit_disk((edit disk) => {
    paths = disk.files.keys().filter(path => path.starts_with(prefix)).sorted()
    paths.map(path => disk.files[path].utf8_lossy())
  })
}

// What's in the folder now will survive any fault that comes later.
pub fn sync_disk(folder: Path = ".") {
  main_host().run_function(() => io.sync_tree(folder) catch e { panic("can't sync: {e}") })
}

// Plays another process, which holds this lock while `scene` runs.
pub fn while_locked(path: Path, scene: fn()) {
  var lock: io.Lock? = main_host().run_function(() => {
    io.lock(path) catch e { panic("can't take the lock: {e}") }
  })

  scene()
  main_host().run_function(() => { _ = lock.take() })
}

// One of the variables that a pretend job is started with.
pub fn variable(name: Literal) -> Setting { Env.get(name) else panic("a variable isn't set") }
