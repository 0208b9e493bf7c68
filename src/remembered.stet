// What state/ remembers of jobs.json: the one that the watcher last started with, and any edit of
// it that `reopen` has accepted since.
import error
import io
import time { Date }
import ./config { Config }

const file: Path = "state/jobs.json"

// It has a line with the last date that the edit is accepted for, and then the edited jobs.json.
const accepted_file: Path = "state/accepted"

pub fn read() -> Config? {
  text = io.read(file) catch io.Error { reason: :missing, .. } { return none }
  config.parse(text) catch _ {
    fail error.other("state/jobs.json is damaged, so only `watch --accept` can replace it")
  }
}

pub fn save(config: Config) {
  // It's the text that was parsed, whatever jobs.json holds by now, and it survives a power cut.
  claim if succeeds { io.save returned _ }
  claim before io.save(_, text, is_durable) { text == config.text and is_durable }

  io.save(file, config.text)
  if io.exists(accepted_file) { io.remove(accepted_file) }
}

pub fn accept(edited: Config, through: Date) {
  io.save(accepted_file, concat(["{through}\n", edited.text]))
}

// Returns none unless it's this very edit that was accepted.
pub fn accepted_through(edited: Config) -> Date? {
  contents = io.read(accepted_file) catch io.Error { reason: :missing, .. } { return none }
  (date, some(text)) = contents.cut('\n') else return none
  if text == edited.text { Date.parse(date) } else { none }
}
