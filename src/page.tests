import server/scenarios { becomes_true, read_file, start_command, write_file }
import ./traced_site { send_day, with_site }

fn page_shows(text: Str) -> Bool {
  becomes_true(11s, () => read_file("state/status.html")?.contains(text) == true)
}

test "the page follows the watcher, and escapes what senders wrote" with scenarios {
  with_site(() => {
    watcher = start_command("watch")
    expect page_shows("for calls; tariff, at most 7 days old")
    send_day(22, "a")
    expect page_shows("run 1, since 2027-03-01 09:00 UTC")
    write_file("inbox/<script>", "junk")
    expect page_shows("<li>&lt;script&gt;: its first line")
    watcher.signal(:term)
    expect watcher.wait_for_exit(2m) == 0
    expect page_shows("The watcher has stopped.") and page_shows("1 day done")
  })
}
