#!/bin/sh
# Runs the built program, $PROGRAM, and kills all its processes while a job's worker lives on.
set -eu

day=$(date -d yesterday +%F)

fail() {
  echo "$(basename "$PWD"): $1"
  cat watcher.log
  exit 1
}

# Waits up to 30 seconds for a command to succeed.
eventually() {
  for _ in $(seq 300); do
    if "$@"; then return; fi
    sleep 0.1
  done
  fail "this never came true: $*"
}

# send SECONDS REVISION
send() {
  printf 'HDR|a|%s|%s\n%s\nTRL|1\n' "$day" "$2" "$1" > inbox/a.part
  mv inbox/a.part "inbox/a-$2"
}

# Makes a site, and returns once run 1's worker is sleeping for as many seconds as its record says.
# The worker doesn't hold state/jobs.lock, just as if Python's subprocess had started it.
# start_site FOLDER SECONDS
start_site() {
  mkdir -p "$1/inbox"
  cd "$1"
  cat > jobs.json << END
{"jobs": {"j": {"command": ["./job"], "first_date": "$day", "inputs": {"a": {}}}}}
END
  cat > job << 'END'
#!/bin/sh
exec 3>&-
echo $PPID > helper
flock -n working true || touch overlapped
seconds=$(sed -n 2p "$SAMEDAY_INPUTS/a")
flock working sh -c "touch started; sleep $seconds; echo $seconds > bill"
exit $?
END
  chmod +x job
  send "$2" 1
  "$PROGRAM" watch 2> watcher.log &
  watcher=$!
  trap 'kill -9 $watcher 2> /dev/null || true' EXIT
  eventually test -f started
}

status_has() { "$PROGRAM" status | grep -qF -- "$1"; }

# The same job runs all the while in another folder, and is left alone.
(
  start_site other 8
  eventually status_has "$day done run 1"
  [ "$(cat bill)" = 8 ] || fail "the bill is $(cat bill)"
) &
other=$!

(
  start_site slow 5
  kill -STOP $watcher  # Otherwise it could clean up between the two signals.
  kill -9 "$(cat helper)" $watcher
  send 1 2
  "$PROGRAM" watch --once 2>> watcher.log
  [ ! -f overlapped ] || fail "run 2 started while run 1's worker was alive"
  flock working true
  [ "$(cat bill)" = 1 ] || fail "the bill is $(cat bill)"
) &
slow=$!

result=0
for site in $other $slow; do wait "$site" || result=1; done
exit $result
