// The first and last lines that every data file has:
//
//     HDR|calls|2027-02-22|2     the feed, the business date and, if it's not 1, the revision
//     ...                        a record on each line
//     TRL|1500                   how many records there are
import codec
import io
import sha256
import time { Date }
import ./jobs

pub type Revision = Int where it >= 1

pub data Header { feed: Text, date: Date, revision: Revision = 1 }

// The digest is the SHA-256 of the records alone, so a file that's sent again with just a new
// revision number is still the same input.
pub data Envelope { header: Header, digest: Text }

pub type Defect = no_header | no_trailer | wrong_count(declared: Int, found: Int)

pub fn Defect.explain(self) -> Text {
  match self {
    :no_header => "its first line isn't HDR|FEED|YYYY-MM-DD or HDR|FEED|YYYY-MM-DD|REVISION"
    :no_trailer => "its last line isn't TRL|COUNT, so it may still be arriving"
    :wrong_count(declared, found) => "its closing count is {declared}, but it has {found}"
  }
}

// No header or trailer comes near this, since a name has at most 100 bytes.
const max_line_bytes = 1024

// Checks a whole file, in constant memory. `copy_to` gets exactly the bytes that were checked.
pub fn read(file: io.File, copy_to: fn([u8]) fails io.Error) -> Envelope {
  file.fail_if_changed(() => read_unchanged(file, copy_to))
}

fn read_unchanged(file: io.File, copy_to: fn([u8]) fails io.Error) -> Envelope {
  size = file.size()
  head = read_part(file, 0, min(size, max_line_bytes))
  records_start = (head.find('\n') else fail Defect.no_header) + 1
  header = parse_header(head[..records_start]) else fail Defect.no_header

  // The tail overlaps the header's line break, which is all that precedes an empty file's trailer.
  tail_start = max(records_start - 1, size - max_line_bytes)
  tail = read_part(file, tail_start, size - tail_start)
  trailer_start = (without_line_end(tail).find_last('\n') else fail Defect.no_trailer) + 1
  declared = parse_trailer(tail[trailer_start..]) else fail Defect.no_trailer

  var hash = sha256.Sha256.new(), found = 0
  copy_to(head[..records_start])
  file.read_with(records_start, tail_start + trailer_start - records_start, records => {
    found += records.count(byte => byte == '\n')
    hash.add(records)
    copy_to(records)
  })

  copy_to(tail[trailer_start..])

  if found != declared { fail Defect.wrong_count(declared, found) }
  Envelope { header, digest: codec.hex(hash.digest()) }
}

fn read_part(file: io.File, at: Int, size: Int) -> List<u8> {
  file.read_exact(at, size) else fail file.error(:changed)
}

fn parse_header(line: [u8]) -> Header? {
  text = try without_line_end(line).utf8()
  (feed, date, revision) = match text.split('|').list() {
    ["HDR", feed, date] => (feed, date, 1)
    ["HDR", feed, date, digits] => (feed, date, try digits.parse_digits(10))
    else => return none
  }

  if not jobs.is_name(feed) { return none }
  Header { feed, date: try Date.parse(date), revision: try Revision.of(revision) }
}

fn parse_trailer(line: [u8]) -> Int? {
  digits = try without_line_end(line).strip_prefix("TRL|")
  digits.parse_digits(10)
}

fn without_line_end(line: [u8]) -> [u8] {
  line.strip_suffix("\r\n") else line.strip_suffix("\n") else line
}
