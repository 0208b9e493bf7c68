// The books on disk. They aren't in the ledger, since `close` and `reopen` work beside a watcher.
// Those take turns with it by a lock, which it holds from reading the books until it has recorded
// the runs that it starts.
import bytes
import error
import io
import sha256
import ./books { Books }

// The SHA-256 of the books' bytes, and then those bytes.
const file: Path = "state/books"
const digest_size = 32

const lock_file: Path = "state/books.lock"

// A ledger that's read after this has every run that the books name.
pub fn read() -> Books {
  contents = io.read(file) catch io.Error { reason: :missing, .. } { return Books.new() }
  decode(contents) else fail error.other("state/books is damaged, so restore it from a backup")
}

fn decode(contents: [u8]) -> Books? {
  encoded = try contents.slice(digest_size, contents.size)
  if not contents.starts_with(sha256.sha256(encoded)) { return none }
  bytes.try_decode<Books>(encoded)
}

// While this lasts, no other process changes the books, starts a job or remembers a jobs.json.
pub type Locked { pub readonly books: Books, lock: io.Lock }

pub fn lock(wait: Duration) -> Locked {
  claim before read() { io.lock returned _ }
  claim if succeeds { last read returned books and identical(result.books, books) }

  lock = io.lock(lock_file, wait)
  Locked { books: read(), lock }
}

pub fn Locked.save(edit self, books: Books) {
  // It succeeds only once these books would survive a power cut.
  claim if succeeds { io.save returned _ and identical(@books, books) }
  claim before io.save(_, _, is_durable) { is_durable }

  encoded = bytes.encode(books)
  io.save(file, concat([sha256.sha256(encoded), encoded]))
  @books = books
}

// A command that was killed may have changed the books, and not synced their name.
pub fn sync() { io.sync_parent(file) }
