# What the scripts here share. Each reads it with `.`, and keeps its watcher's log in watcher.log.

fail() {
  echo "$(basename "$PWD"): $1"
  tail -n 50 watcher.log
  exit 1
}

# Waits up to 30 seconds for a command to succeed.
eventually() {
  for _ in $(seq 300); do
    if "$@"; then return; fi
    sleep 0.1
  done
  fail "this never came true: $*"
}

status_has() { "$PROGRAM" status | grep -qF -- "$1"; }

# Whether the file named starts, where a job notes each of its runs, has just these words.
starts_are() { [ "$(cat starts 2> /dev/null | xargs)" = "$1" ]; }

# send FEED DATE RECORD REVISION
send() {
  printf 'HDR|%s|%s|%s\n%s\nTRL|1\n' "$1" "$2" "$4" "$3" > inbox/upload.part
  mv inbox/upload.part "inbox/$1-$2-$4"
}
