// A site with the jobs of src/samples.tests, on Monday 2027-03-01. Their outputs spell out what
// they were given, and they can be made to misbehave. src/machine.tests says when to use it.
import io
import tasks
import time
import server/scenarios { read_file }
import ./machine { data_file, send, variable }
import ./main
import ./samples { billing_json, feb }

pub fn with_site(scene: fn()) {
  files: [(Str, [u8])] = [("jobs.json", billing_json)]
  scenarios.run(
    main.main,
    autostart: false,
    files: files,
    other_programs: name => trace_inputs(name) catch _ { 99 },
    scene,
  )
}

// Plays either job. It notes its start in a file, works for a minute, and writes one record that
// spells out what it was given. Words in a record of its inputs make it misbehave.
fn trace_inputs(name: Str) -> u8 {
  day = time.Date.parse(variable("SAMEDAY_DATE").bytes)?.day else panic("that's not a date")
  record = "({(records_in("SAMEDAY_PREVIOUS") + records_in("SAMEDAY_INPUTS")).join("+")})"
  io.update("starts", earlier => concat([earlier else [], "{name} {day} {record}\n"]))
  _ = tasks.sleep(if record.contains("hang") { 24h } else { 1m })
  if record.contains("flaky") and variable("SAMEDAY_RUN") == "1" { return 3 }
  if record.contains("mute") { return 0 }

  feed = if name == "rate" { "rated" } else { "balances" }
  date = feb(if record.contains("misdate") { day - 1 } else { day })
  var output = data_file(feed, "{date}", record)
  if record.contains("miscount") { output = output.replace("TRL|1", "TRL|2") }
  if record.contains("misname") { output = output.replace("HDR|{feed}", "HDR|calls") }
  io.save("{variable("SAMEDAY_OUTPUTS")}/{feed}", output, durable: false)
  exit_code_in(record)
}

// A record such as "exit=3" has the job exit with that code, after it has written a good output.
fn exit_code_in(record: Str) -> u8 {
  (_, some(rest)) = record.cut_text("exit=") else return 0
  u8(rest.cut('+').0.to_int() else panic("that's not an exit code"))
}

fn records_in(name: Literal) -> List<Text> {
  folder: Path = "{variable(name)}"
  io.list_names(folder).map(feed => Text(io.read_text("{folder}/{feed}").lines()[1]))
}

// The jobs that have started so far, such as "rate 22 (c+t)".
pub fn starts() -> List<Text> {
  (read_file("starts") else "").lines().map(line => Text(line))
}

// With a roaming file, rating has nothing to wait for.
pub fn send_day(day: Int, calls: Str) {
  send("tariff", "2027-02-20", "t")
  send("roaming", "{feb(day)}", "r")
  send("calls", "{feb(day)}", calls)
}
