// Words what the checks of an edit have found, with a line for each job and then one of advice.
import time { Date }
import ./books { Books }
import ./edit_checks { ChangedOutputs, DisturbedDays }
import ./ledger { JobDay }

pub fn misfits(days: [JobDay], books: Books) -> List<Text> {
  var first_dates = Map<Text, Date>()
  for day in days {
    first_dates[day.job] = min(first_dates.get(day.job) else day.date, day.date)
  }

  lines = first_dates.map((job, date) => {
    change = if books.runs.has(JobDay { job, date }) { "takes away" } else { "adds" }
    "job {job}: the edit {change} a day on {date}, which is closed"
  })

  with_advice(lines, "a closed date's days are fixed. Undo the edit, or `reopen` those dates first")
}

pub fn disturbed_days(found: [DisturbedDays]) -> List<Text> {
  lines = found.map(days => {
    "job {days.job}: the edit disturbs {days.count.with_noun("day", "days")}, from {days.first}"
  })

  with_advice(
    lines,
    "those days have been done. Undo the edit, or use `watch --accept` to go ahead",
  )
}

pub fn changed_outputs(found: [ChangedOutputs]) -> List<Text> {
  claim result.is_empty() == found.is_empty()

  lines = found.map(change => {
    feeds = change.feeds.join(", ")
    "job {change.job}: it needs the previous day, and the edit changes its outputs: {feeds}"
  })

  with_advice(
    lines,
    "the next day would get the old outputs. Undo the edit, or use `watch --accept`",
  )
}

fn with_advice(take lines: List<Text>, advice: Text) -> List<Text> {
  if lines.is_empty() { lines } else { lines + [advice] }
}
