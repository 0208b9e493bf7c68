// A simulated machine that runs the real main, with the sample's jobs.
import server/scenarios { main_host, write_file }
import ./main
import ./samples { billing_json, feb }

pub fn with_site(scene: fn()) {
  scenarios.run(main.main, autostart: false, files: [("jobs.json", billing_json)], scene)
}

// A file with one record.
pub fn data_file(feed: Str, day: Int, record: Str, revision: Int = 1) -> Text {
  "HDR|{feed}|{feb(day)}|{revision}\n{record}\nTRL|1\n"
}

pub fn send(feed: Str, day: Int, record: Str, revision: Int = 1) {
  write_file("inbox/{feed}-{day}-{revision}", data_file(feed, day, record, revision))
}

// Returns the contents of the files whose paths begin this way, in the order of their paths.
pub fn files_at(prefix: Str) -> List<Text> {
  main_host().edit_disk((edit disk) => {
    paths = disk.files.keys().filter(path => path.starts_with(prefix)).sorted()
    paths.map(path => disk.files[path].utf8_lossy())
  })
}
