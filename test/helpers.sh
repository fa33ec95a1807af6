# What the scripts in this folder share. It has no #! line, so it isn't run as a test itself.

# Takes an exit code and a command, and fails unless the command exits with that code.
exits_with() {
  expected=$1
  shift
  code=0
  "$@" || code=$?
  test "$code" -eq "$expected"
}

# Whether a folder has the hidden file of a save that isn't finished.
is_writing() { ls -A "$1" 2> /dev/null | grep -q 'saving~'; }

# Takes a folder, a command that starts a run in the background, and any further test that the
# frozen run has to pass. Stops the run once it's seen writing there, and leaves its id in $run. If
# it has got too far by then, it's tried again.
freeze_while_writing() {
  for attempt in $(seq 1 20); do
    $2
    run=$!
    while kill -0 "$run" 2> /dev/null && ! is_writing "$1"; do :; done
    kill -STOP "$run" 2> /dev/null && ${3:-true} && is_writing "$1" && break
    kill -CONT "$run" 2> /dev/null || true
    wait "$run"
  done
  is_writing "$1"
}
