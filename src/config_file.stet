// The operator's jobs.json, as it is now.
import io
import ./config { Config }

// jobs.json can't be read, which is a wrong setting and not trouble with the state.
pub data Unreadable { message: Text }

pub fn read_text() -> List<u8> {
  io.read("jobs.json") catch e { fail Unreadable { message: e.unquoted() } }
}

pub fn read() -> Config { config.parse(read_text()) }
