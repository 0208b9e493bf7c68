// A simulated machine with the jobs of example/, on Saturday 2027-01-09. It runs the real main.
import io
import tasks
import time { Date }
import server/scenarios { move_clock, read_file, remove_file, run_command, write_file }
import ./main

pub const rate = `
  "rate": {
    "command": ["rate"], "first_date": "2026-12-30", "calendar": "office",
    "inputs": {"calls": {}, "roaming": {"optional": true}, "tariff": {"carry_days": 31}},
    "outputs": ["rated"], "time_limit_minutes": 60
  }
  `

pub const balance = `
  "balance": {
    "command": ["balance"], "first_date": "2026-12-30", "calendar": "office",
    "inputs": {"rated": {}}, "outputs": ["balances"], "needs_previous_day": true
  }
  `

// This one isn't in the example. It makes a roaming call of 100 minutes each day.
pub const convert = `
  "convert": {
    "command": ["convert"], "first_date": "2026-12-30", "calendar": "office",
    "inputs": {"calls": {}}, "outputs": ["roaming"]
  }
  `

pub fn retired(job: Str, last_date: Str) -> Text {
  job.replace(`"command"`, "\"last_date\": \"{last_date}\", \"command\"")
}

pub fn write_jobs(jobs: [Str], extra_holiday: Str? = none) {
  holidays = `"2027-01-01"` + (extra_holiday.map(date => ", \"{date}\"") else "")
  office = "\{\"closed_on\": [\"saturday\", \"sunday\"], \"holidays\": [{holidays}]}"
  write_file(
    "jobs.json",
    "\{\"calendars\": \{\"office\": {office}}, \"jobs\": \{{jobs.join(",")}}}",
  )
}

// Adds the setting to a jobs.json that lacks it.
pub fn set_close_after_days(value: Str) {
  rest = read_file("jobs.json") else panic("there's a jobs.json")
  write_file("jobs.json", "\{\"close_after_days\": {value}, {rest.trim_prefix("\{")}")
}

// There's one customer, so every file has one number: minutes, cents a minute, or cents.
pub fn data_file(feed: Str, date: Str, number: Int, revision: Int = 1) -> Text {
  "HDR|{feed}|{date}|{revision}\n{number}\nTRL|1\n"
}

pub fn send(feed: Str, date: Str, number: Int, revision: Int = 1) {
  write_file("inbox/{feed}-{date}", data_file(feed, date, number, revision))
}

// A site that has never run. The tariff and three days' calls are in its inbox.
pub fn with_new_site(jobs: [Str], scene: fn()) {
  scenarios.run(main.main, autostart: false, other_programs: pretend_job, () => {
    today = Date.of(2027, 1, 9) else panic("that's a date")
    move_clock(today.start_of_day() + 9h - Clock.now())
    write_jobs(jobs)
    send("tariff", "2026-12-15", 5)
    for (date, minutes) in [("2026-12-30", 10), ("2026-12-31", 7), ("2027-01-04", 3)] {
      send("calls", date, minutes)
    }

    scene()
  })
}

// The same site, once it has billed those three days.
pub fn with_billed_site(jobs: [Str], scene: fn()) {
  with_new_site(jobs, () => {
    expect run_command("watch --once").exit_code == 0
    expect new_runs().size == 3 * jobs.size
    scene()
  })
}

// The runs since this was last called, with the number that each made, as in "rate 2026-12-30 50".
pub fn new_runs() -> List<Text> {
  lines = read_file("runs") else return []
  remove_file("runs")
  lines.lines().map(line => Text(line))
}

// Runs `watch --once`, which has to succeed, and returns what it ran.
pub fn watch_once(flags: Str = "") -> List<Text> {
  expect run_command("watch --once {flags}").exit_code == 0
  new_runs()
}

pub fn status() -> Text { run_command("status").stdout }

fn pretend_job(name: Str) -> u8 {
  work(name) catch _ { return 99 }
  0
}

// A call of less than no minutes makes the job fail. So does a file named broken, for the command
// "rate" alone. A file named slow makes it take a minute.
fn work(name: Str) {
  if io.exists("broken") and name == "rate" { fail io.error("broken", :exists) }
  inputs = variable("SAMEDAY_INPUTS")
  if number_in("{inputs}/calls") < 0 { fail io.error("{inputs}/calls", :invalid) }
  (feeds, number) = match name {
    "convert" => ("roaming", 100)
    "rate" | "rerate" => {
      minutes = number_in("{inputs}/calls") + number_in("{inputs}/roaming")
      ("rated", minutes * number_in("{inputs}/tariff"))
    }
    "owing" => {  // This is balance's script, once it has been changed for a new name.
      previous = variable("SAMEDAY_PREVIOUS")
      name_before = if io.exists("{previous}/owed") { "owed" } else { "balances" }
      ("balances owed summary", number_in("{previous}/{name_before}") + number_in("{inputs}/rated"))
    }
    else => {
      opening = number_in("{variable("SAMEDAY_PREVIOUS")}/balances")
      ("balances", opening + number_in("{inputs}/rated"))
    }
  }

  date = variable("SAMEDAY_DATE")
  io.update("runs", earlier => concat([earlier else [], "{name} {date} {number}\n"]))
  if io.exists("slow") { _ = tasks.sleep(1m) }
  for feed in feeds.words() {
    io.save("{variable("SAMEDAY_OUTPUTS")}/{feed}", data_file(feed, date, number), durable: false)
  }
}

pub fn variable(name: Literal) -> Setting { Env.get(name) else panic("a variable isn't set") }

// A file that the job wasn't given counts as 0.
pub fn number_in(path: Path) -> Int {
  text = io.read_text(path) catch io.Error { reason: :missing, .. } { return 0 }
  text.lines()[1].trim().to_int() else panic("a record is a number")
}
