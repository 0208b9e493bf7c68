#!/bin/sh
# Runs the built program, $PROGRAM, and kills its watcher, its helper or both, while a job has a
# worker that could live on. Each case has a site of its own, and they all run at once.
set -eu

day=$(date -d yesterday +%F)

fail() {
  echo "$(basename "$PWD"): $1"
  cat watcher.log
  exit 1
}

# Waits up to 30 seconds for a command to succeed.
eventually() {
  for _ in $(seq 300); do
    if "$@"; then return; fi
    sleep 0.1
  done
  fail "this never came true: $*"
}

# send SECONDS REVISION
send() {
  printf 'HDR|a|%s|%s\n%s\nTRL|1\n' "$day" "$2" "$1" > inbox/a.part
  mv inbox/a.part "inbox/a-$2"
}

# Makes a site, and returns once run 1's worker is sleeping for as many seconds as its record says.
# The worker doesn't hold state/jobs.lock, just as if Python's subprocess had started it.
# start_site FOLDER SECONDS WORKER
start_site() {
  mkdir -p "$1/inbox"
  cd "$1"
  cat > jobs.json << END
{"jobs": {"j": {"command": ["./job"], "first_date": "$day", "inputs": {"a": {}}}}}
END
  echo "$3" > worker
  cat > job << 'END'
#!/bin/sh
exec 3>&-
echo $PPID > helper
flock -n working true || touch overlapped
seconds=$(sed -n 2p "$SAMEDAY_INPUTS/a")
work="touch started; sleep $seconds; echo $seconds > bill"
case $(cat worker) in
  plain) flock working sh -c "$work" ;;
  daemon) setsid -w flock working sh -c "trap '' HUP INT TERM; $work" > /dev/null 2>&1 ;;
  no-variables) env -i PATH="$PATH" flock working sh -c "$work" ;;
  forking) flock working sh -c "for n in \$(seq 50); do sleep $seconds & sleep 0.02; touch started; done; $work" > /dev/null 2>&1 ;;
esac
exit $?
END
  chmod +x job
  send "$2" 1
  "$PROGRAM" watch 2> watcher.log &
  watcher=$!
  trap 'kill -9 $watcher 2> /dev/null || true' EXIT
  eventually test -f started
}

status_has() { "$PROGRAM" status | grep -qF -- "$1"; }

# The same job runs all the while in another folder. Even a copy of that folder leaves it alone.
other_site() (
  start_site other 8 plain
  cp -R . ../copy
  (cd ../copy && "$PROGRAM" watch --once 2> watcher.log)
  eventually status_has "$day done run 1"
  [ "$(cat bill)" = 8 ] || fail "the bill is $(cat bill)"
)

# crash VICTIM WORKER
crash() (
  start_site "$1-$2" 5 "$2"

  # Someone is reading run 1's log, from the site's folder.
  SAMEDAY_JOB=j SAMEDAY_DATE=$day SAMEDAY_RUN=1 timeout 60 tail -f "state/runs/j/$day/1/log" &
  reader=$!
  case $1 in
    watcher) kill -9 $watcher ;;
    helper) kill -9 "$(cat helper)" ;;
    both) kill -STOP $watcher && kill -9 "$(cat helper)" $watcher ;;  # So neither can clean up.
  esac

  send 1 2
  if [ "$1" = helper ]; then
    eventually status_has "$day done run 2"
  else
    "$PROGRAM" watch --once 2>> watcher.log
  fi

  kill $reader || fail "a process that wasn't the run's was stopped"
  [ ! -f overlapped ] || fail "run 2 started while run 1's worker was alive"
  flock working true
  [ "$(cat bill)" = 1 ] || fail "the bill is $(cat bill)"
)

other_site &
sites=$!
for victim in watcher helper both; do
  for worker in plain daemon no-variables forking; do
    crash $victim $worker &
    sites="$sites $!"
  done
done

result=0
for site in $sites; do wait "$site" || result=1; done
exit $result
