import system { FakeDisk }
import ./samples { feb }

with Fs, Disk, FileInfo, FileControl = FakeDisk.new()

// Also checks that a file that passes was copied exactly.
fn envelope_of(contents: [u8]) -> Envelope {
  Fs.files["file"] = copy contents
  var copied = List<u8>()
  found = read(io.open("file"), piece => copied.extend(piece))
  expect copied == contents
  found
}

test "the header gives the feed, the date and the revision" {
  expect envelope_of("HDR|calls|2027-02-22\na\nb\nTRL|2\n").header
    == Header { feed: "calls", date: feb(22), revision: 1 }
  expect envelope_of("HDR|calls|2027-02-22|3\r\na\r\nTRL|0001\r\n").header.revision == 3
  expect envelope_of("HDR|calls|2027-02-22\nTRL|0").header.date == feb(22)
}

test "the digest covers the records and nothing else" {
  expect envelope_of("HDR|calls|2027-02-22|7\na\nb\nTRL|2\n").digest
    == codec.hex(sha256.sha256("a\nb\n"))
}

test "the digest of a large file covers every record, so a correction of its last is seen" {
  records = "{"0123456789".repeat(100)}\n".repeat(3000)
  expect envelope_of("HDR|calls|2027-02-22\n{records}TRL|3000\n").digest
    == codec.hex(sha256.sha256(records))
}

test "a bad header is refused" {
  line = each(
    "",
    "HDR|calls",
    "HDR|calls|2027-02-30",
    "HDR|../calls|2027-02-22",
    "HDR|calls|2027-02-22|0",
    "HDR|calls|2027-02-22|99999999999999999999",
    "HDR|calls|2027-02-22|1|x",
  )
  expect envelope_of("{line}\nTRL|0\n") fails Defect.no_header
}

test "a bad trailer is refused" {
  rest = each("", "a\n", "TRL|\n", "TRL|-1\n", "TRL|0\n\n", "TRL|0\nmore", "aTRL|0\n")
  expect envelope_of("HDR|calls|2027-02-22\n{rest}") fails Defect.no_trailer
}

test "a file that's cut short anywhere in its text is refused" {
  whole = "HDR|calls|2027-02-22\n{"record\n".repeat(12)}TRL|12"
  expect envelope_of(whole[..each(0..whole.size)]) fails Defect(_)
}

test "only the true count is accepted" (records: List<List<u8>>, padding: u8, error: i8) {
  var contents = copy "HDR|calls|2027-02-22\n".bytes
  for record in records {
    contents.extend(record.filter(byte => byte != '\n'))
    contents.extend("{"0123456789".repeat(padding)}\n")
  }

  expect envelope_of(concat([contents, "TRL|{records.size}\n"])).header.feed == "calls"
  wrong = records.size + Int(error)
  if wrong >= 0 and error != 0 {
    expect envelope_of(concat([contents, "TRL|{wrong}\n"])) fails Defect.wrong_count(_, _)
  }
}
