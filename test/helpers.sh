# What the scripts share. This has no #! line, so it isn't run as a test.

fail() {
  printf '%s\n' "$*" >&2
  exit 1
}

# expect_exit CODE MESSAGE COMMAND...
# Runs a command, and checks its exit code and that its standard error has MESSAGE, which may be
# empty. What it prints is left in the files `printed` and `err`.
expect_exit() {
  expected_code=$1 expected_message=$2
  shift 2
  exit_code=0
  "$@" > printed 2> err || exit_code=$?
  [ "$exit_code" = "$expected_code" ] ||
    fail "$*: expected exit code $expected_code, but got $exit_code: $(cat err)"
  [ -z "$expected_message" ] || grep -qF -- "$expected_message" err ||
    fail "$*: expected '$expected_message', but got: $(cat err)"
}
