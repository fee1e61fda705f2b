# The scripts in this folder share this. It has no #! line, so it isn't run as a test.

# Runs a command, saves what it prints in the file out, and checks its exit code.
expect_exit() {
  expected=$1
  shift
  code=0
  "$@" > out || code=$?
  [ "$code" = "$expected" ] || { echo "$*: exited with $code and not $expected"; exit 1; }
}
