# The checks that the scripts share. This has no #! line, so it isn't run as a script itself.
set -e
set -u

# Runs a command, saves what it prints in the files out and err, and checks its exit code.
expect_exit() {
  expected_code=$1
  shift
  code=0
  "$@" > out 2> err || code=$?
  if [ "$code" != "$expected_code" ]; then
    echo "$*: expected exit code $expected_code, but got $code: $(cat err)"
    exit 1
  fi
}

# Checks that a file contains some text.
expect_text() {
  grep -qF -- "$2" "$1" || { echo "expected '$2' in $1, but got: $(cat "$1")"; exit 1; }
}

# The same, for an extended regular expression.
expect_match() {
  grep -qE -- "$2" "$1" || { echo "expected a match for '$2' in $1, but got: $(cat "$1")"; exit 1; }
}
