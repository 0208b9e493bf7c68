// The status as one web page, which needs no other file and reloads itself.
import markup
import ./status { JobStatus, Section, Status }

const style: Html = embed "page_style.html"

pub fn render(status: Status) -> Html {
  warning: Html = if status.warning is some(text) { "<p class='warning'>{text}</p>" } else { "" }
  closing: Html = if status.closing is some(text) { "<p>{text}</p>" } else { "" }
  var sections = status.jobs.map(job => job_section(job))
  for section in status.sections { sections.push(list_section(section)) }

  """
    <!doctype html>
    <html lang="en">
    <meta charset="utf-8">
    <meta name="viewport" content="width=device-width">
    <meta http-equiv="refresh" content="15">
    <title>Nightly jobs</title>
    {style}
    <h1>Nightly jobs</h1>
    <p class="note">As of {status.as_of}</p>
    {warning}
    {closing}
    {sections}
    </html>
    """
}

fn job_section(job: JobStatus) -> Html {
  var rows = List<Html>()
  for row in job.rows {
    state = row.state.name
    rows.push(
      "<tr><td>{row.date}</td><td><b class='{state}'>{state}</b></td><td>{row.detail}</td></tr>\n"
    )
  }

  days_done = job.days_done.with_noun("day", "days")
  "<section><h2>{job.name} <span class='note'>{days_done} done</span></h2><table>{rows}</table></section>\n"
}

fn list_section(section: Section) -> Html {
  var items = List<Html>()
  for line in section.lines { items.push("<li>{line}</li>") }
  "<section><h2>{section.heading}</h2><ul>{items}</ul></section>\n"
}
