// A site with the jobs of example/, on Saturday 2027-01-09. There's one customer, so every file has
// one number: minutes, cents a minute, or cents. Most tests of whole commands use this site.
import io
import tasks
import time { Date }
import server/scenarios { move_clock, read_file, remove_file, write_file }
import ./machine { data_file, send, variable, watch_log }
import ./main

pub const rate = `
  "rate": {
    "command": ["rate"], "first_date": "2026-12-30", "calendar": "office",
    "inputs": {"calls": {}, "roaming": {"optional": true}, "tariff": {"carry_days": 31}},
    "outputs": ["rated"], "time_limit_minutes": 60
  }
  `

pub const balance = `
  "balance": {
    "command": ["balance"], "first_date": "2026-12-30", "calendar": "office",
    "inputs": {"rated": {}}, "outputs": ["balances"], "needs_previous_day": true
  }
  `

// This one isn't in the example. It makes a roaming call of 100 minutes each day.
pub const convert = `
  "convert": {
    "command": ["convert"], "first_date": "2026-12-30", "calendar": "office",
    "inputs": {"calls": {}}, "outputs": ["roaming"]
  }
  `

pub fn retired(job: Str, last_date: Str) -> Text {
  job.replace(`"command"`, "\"last_date\": \"{last_date}\", \"command\"")
}

pub fn write_jobs(jobs: [Str], extra_holiday: Str? = none) {
  holidays = `"2027-01-01"` + (extra_holiday.map(date => ", \"{date}\"") else "")
  office = "\{\"closed_on\": [\"saturday\", \"sunday\"], \"holidays\": [{holidays}]}"
  write_file(
    "jobs.json",
    "\{\"calendars\": \{\"office\": {office}}, \"jobs\": \{{jobs.join(",")}}}",
  )
}

// Adds the setting to a jobs.json that lacks it.
pub fn set_close_after_days(value: Str) {
  rest = read_file("jobs.json") else panic("there's a jobs.json")
  write_file("jobs.json", "\{\"close_after_days\": {value}, {rest.trim_prefix("\{")}")
}

// A site with no jobs.json and no files.
pub fn with_empty_site(scene: fn()) {
  scenarios.run(
    main.main,
    autostart: false,
    other_programs: name => bill(name) catch _ { 99 },
    () => {
      today = Date.of(2027, 1, 9) else panic("that's a date")
      move_clock(today.start_of_day() + 9h - Clock.now())
      scene()
    },
  )
}

// A site that has never run. The tariff and three days' calls are in its inbox.
pub fn with_new_site(jobs: [Str], scene: fn()) {
  with_empty_site(() => {
    write_jobs(jobs)
    send("tariff", "2026-12-15", 5)
    for (date, minutes) in [("2026-12-30", 10), ("2026-12-31", 7), ("2027-01-04", 3)] {
      send("calls", date, minutes)
    }

    scene()
  })
}

// The same site, once it has billed those three days.
pub fn with_billed_site(jobs: [Str], scene: fn()) {
  with_new_site(jobs, () => {
    expect watch_once().size == 3 * jobs.size
    scene()
  })
}

// The runs since this was last called, with the number that each made, as in "rate 2026-12-30 50".
pub fn new_runs() -> List<Text> {
  lines = read_file("runs") else return []
  remove_file("runs")
  lines.lines().map(line => Text(line))
}

// Runs `watch --once`, which has to succeed, and returns what it ran.
pub fn watch_once(flags: Str = "") -> List<Text> {
  _ = watch_log(flags)
  new_runs()
}

// A call of less than no minutes makes the job fail. So does a file such as break-rate, for that
// command alone. A file named slow makes it take a minute.
fn bill(name: Str) -> u8 {
  if io.exists("./break-{name}") { fail io.error("./break-{name}", :exists) }
  inputs = variable("SAMEDAY_INPUTS")
  if number_in("{inputs}/calls") < 0 { fail io.error("{inputs}/calls", :invalid) }
  (feeds, number) = match name {
    "convert" => ("roaming", 100)
    "rate" | "rerate" => {
      minutes = number_in("{inputs}/calls") + number_in("{inputs}/roaming")
      ("rated", minutes * number_in("{inputs}/tariff"))
    }
    "owing" => {  // This is balance's script, once it has been changed for a new name.
      previous = variable("SAMEDAY_PREVIOUS")
      name_before = if io.exists("{previous}/owed") { "owed" } else { "balances" }
      ("balances owed summary", number_in("{previous}/{name_before}") + number_in("{inputs}/rated"))
    }
    "balance" => {
      opening = number_in("{variable("SAMEDAY_PREVIOUS")}/balances")
      ("balances", opening + number_in("{inputs}/rated"))
    }
    else => {  // Any other command adds up its inputs, and a discount takes 20 off.
      sum = io.list_names("{inputs}").sum(feed => number_in("{inputs}/{feed}"))
      ("list price cleaned roaming", if name == "discount" { sum - 20 } else { sum })
    }
  }

  date = variable("SAMEDAY_DATE")
  io.update("runs", earlier => concat([earlier else [], "{name} {date} {number}\n"]))
  if io.exists("slow") { _ = tasks.sleep(1m) }
  for feed in feeds.words() {
    io.save("{variable("SAMEDAY_OUTPUTS")}/{feed}", data_file(feed, date, number), durable: false)
  }

  0
}

// A file that the job wasn't given counts as 0.
fn number_in(path: Path) -> Int {
  text = io.read_text(path) catch io.Error { reason: :missing, .. } { return 0 }
  text.lines()[1].trim().to_int() else panic("a record is a number")
}
