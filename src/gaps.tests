import time { Date }
import server/scenarios { CommandResult, run_command, write_file }
import ./calendar { Weekday }
import ./example_site {
  balance, rate, retired, watch_once, with_billed_site, with_new_site, write_jobs,
}
import ./machine { status }

fn daily_balance() -> Text { balance.replace(`"calendar": "office",`, "") }

fn passed() -> CommandResult { CommandResult { stdout: "rate\nbalance\n" } }

fn refusal(date: Str) -> CommandResult {
  problem = "job balance: it requires rated for {date}, but rate doesn't run for that date"
  CommandResult { exit_code: 2, stderr: "sameday: jobs.json: {problem}\n" }
}

test "check refuses a job that would wait for good, and the status says why" with scenarios {
  with_new_site([rate, daily_balance()], () => {
    expect run_command("check") == refusal("2027-01-09")
    expect watch_once().size == 5
    expect status().contains(
      "2027-01-01 waiting for rated from the job rate, but rate doesn't run for that date\n"
    )
    expect status().contains("2027-01-05 waiting for rated from the job rate; its own result")
  })
}

test "an output that carries over has to reach across every closed day" with scenarios {
  with_new_site([], () => {
    for (carry_days, expected) in [(1, refusal("2027-01-10")), (2, passed())] {
      inputs = "\"rated\": \{\"carry_days\": {carry_days}}, \"payments\": \{}"
      write_jobs([rate, daily_balance().replace(`"rated": {}`, inputs)])
      expect run_command("check") == expected
    }
  })
}

test "a reader can't outlast its maker, however far off that is" with scenarios {
  with_billed_site([rate, balance], () => {
    write_jobs([retired(rate, "2027-01-04"), balance])
    expect run_command("check") == refusal("2027-01-11") and watch_once() == []
    write_jobs([retired(rate, "9999-12-24"), balance])
    expect run_command("check") == refusal("9999-12-27")
    write_jobs([retired(rate, "9999-12-31"), balance])
    expect run_command("check") == passed()

    carrying = balance.replace(`"rated": {}`, `"rated": {"carry_days": 72057594037927935}`)
    write_jobs([retired(rate, "2027-01-04"), carrying])
    expect run_command("check") == passed()
  })
}

test "a retired maker's last output carries over until it's too old" with scenarios {
  with_billed_site([rate, balance], () => {
    carrying = balance.replace(`"rated": {}`, `"rated": {"carry_days": 31}`)
    write_jobs([retired(rate, "2027-01-04"), carrying])
    expect run_command("check") == refusal("2027-02-05")
  })
}

test "check counts from the local date, and reports an edit's harm as well" with scenarios {
  with_billed_site([rate, balance], () => {
    write_jobs([rate, daily_balance()])
    lines = run_command("TZ=HST10 check").stderr.lines().map(line => Text(line))
    expect lines[1].ends_with("job balance: the edit disturbs 1 day, from 2027-01-04")
    write_jobs([retired(rate, "2027-01-04"), balance])
    expect run_command("TZ=HST10 check") == refusal("2027-01-08")
  })
}

// The next test draws a maker and a reader, and tries each of the next 500 days. Its dates are
// counted in days from today, and none of them reaches that far.

type Offset = Int where -20 <= it <= 120
type Carry = Int where 0 <= it <= 40
type OpenDay = Int where 1 <= it <= 7

// It's never closed on `open_on`, which is a weekday's number.
data Days {
  first: Offset,
  length: u8?,
  open_on: OpenDay,
  is_closed: [Bool; 7],
  holidays: List<Offset>,
}

data Pair { maker: Days, reader: Days, optional: Bool, carry: Carry, from: Offset, length: u8? }

fn date_at(offset: Int) -> Date {
  Date.of(2027, 1, 9)?.plus_days(offset) else panic("that's a date")
}

fn end_json(first: Int, length: u8?) -> Text {
  length.map(days => "\"{date_at(first + days)}\"") else "null"
}

fn is_within(offset: Int, first: Int, length: u8?) -> Bool {
  offset >= first and (length.map(days => offset <= first + days) else true)
}

fn Days.closes_on(self, weekday: Int) -> Bool { weekday != @open_on and @is_closed[weekday - 1] }

fn Days.has(self, offset: Int) -> Bool {
  is_within(offset, @first, @length)
    and not @holidays.any(holiday => holiday == offset)
    and not @closes_on(date_at(offset).weekday())
}

fn Days.calendar_json(self) -> Text {
  closed = Weekday.all.filter(day => @closes_on(day.number)).map(day => "\"{day.name}\"")
  holidays = Set.of(@holidays).map(offset => "\"{date_at(offset)}\"")
  "\{\"closed_on\": [{closed.join(",")}], \"holidays\": [{holidays.join(",")}]}"
}

fn Days.dates_json(self) -> Text {
  "\"first_date\": \"{date_at(@first)}\", \"last_date\": {end_json(@first, @length)}"
}

fn Pair.json(self) -> Text {
  """
    \{
      "calendars": \{"maker": {@maker.calendar_json()}, "reader": {@reader.calendar_json()}},
      "jobs": \{
        "rate": \{
          "command": ["rate"], {@maker.dates_json()}, "calendar": "maker",
          "inputs": \{"calls": \{}}, "outputs": ["rated"]
        },
        "balance": \{
          "command": ["balance"], {@reader.dates_json()}, "calendar": "reader",
          "inputs": \{"rated": \{
            "optional": {@optional}, "carry_days": {@carry},
            "from": "{date_at(@from)}", "until": {end_json(@from, @length)}
          }}
        }
      }
    }
    """
}

fn Pair.waits_for_good(self, offset: Int) -> Bool {
  @reader.has(offset)
    and not @optional
    and is_within(offset, @from, @length)
    and not List.filled_by(@carry + 1, age => offset - age).any(made => @maker.has(made))
}

test "check names the first day that would wait for good, and the status marks each" (pair: Pair)
    with scenarios {
  with_new_site([], () => {
    write_file("jobs.json", pair.json())
    first = List.filled_by(500, offset => offset).first_where(offset => pair.waits_for_good(offset))
    expect run_command("check") == (first.map(offset => refusal("{date_at(offset)}")) else passed())

    rows = status().lines().filter(line => line.contains("doesn't run")).map(line => Text(line))
    for offset in -20..=0 {
      expect rows.any(row => row.contains("  {date_at(offset)} ")) == pair.waits_for_good(offset)
    }
  })
}
