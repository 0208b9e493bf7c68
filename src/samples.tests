// What the tests of several modules share.
import time { Date }
import ./config { Config }
import ./envelope { Revision }
import ./ledger { Delivery, Event }
import ./runs { Version }

// A date in February 2027, whose 1st is a Monday. Scenes begin on the 1st of March.
pub fn feb(day: Int) -> Date {
  Date.of(2027, 2, day) else panic("February has no day {day}")
}

// Rating needs the day's calls, takes roaming if there is any, and may use a week-old tariff.
// Balances add each day's rated calls to the previous day's balances.
pub const billing_json = `
  {
    "calendars": {"office": {"closed_on": ["saturday", "sunday"], "holidays": ["2027-02-24"]}},
    "jobs": {
      "balance": {
        "command": ["balance"], "first_date": "2027-02-22", "calendar": "office",
        "inputs": {"rated": {}}, "outputs": ["balances"], "needs_previous_day": true, "time_limit_minutes": 5
      },
      "rate": {
        "command": ["rate"], "first_date": "2027-02-22", "calendar": "office",
        "inputs": {
          "calls": {},
          "roaming": {"optional": true, "wait_minutes": 30},
          "tariff": {"carry_days": 7}
        },
        "outputs": ["rated"], "time_limit_minutes": 5
      }
    }
  }
  `

pub fn billing() -> Config {
  config.parse(billing_json) catch e { panic("the sample is invalid: {e.message}") }
}

pub fn version(day: Int, digest: Str) -> Version { Version { date: feb(day), digest } }

// Noon on a day in February.
pub fn noon(day: Int) -> Moment { feb(day).start_of_day() + 12h }

// A file that comes at noon on its own date.
pub fn delivery(feed: Str, day: Int, digest: Str, revision: Revision = 1) -> Event {
  :delivered(Delivery { feed, version: version(day, digest), revision, name: feed, at: noon(day) })
}
