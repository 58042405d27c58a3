# What run.sh and blocked.sh share. Each keeps its watcher's process id in $watcher.

fail() {
  echo "$(basename "$PWD"): $1"
  exit 1
}

# Waits for the text $1 to be in the file $2, or else in the instructions.
wait_for() {
  file=${2:-bay/instructions.txt}
  for _ in $(seq 100); do
    grep -qsF -- "$1" "$file" && return
    sleep 0.1
  done
  fail "expected '$1', but got: $(cat "$file")"
}

expect_exit() {
  code=0
  wait "$watcher" || code=$?
  watcher=
  [ "$code" = "$1" ] || fail "expected exit code $1, but got $code"
}
