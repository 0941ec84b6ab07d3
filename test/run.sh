#!/bin/sh
# Tests the output and exit codes of the built program, $PROGRAM. It runs in an empty folder.
set -eu

# Runs a command, saves what it prints in the files out and err, and checks its exit code.
expect_exit() {
  expected_code=$1
  shift
  code=0
  "$@" > out 2> err || code=$?
  if [ "$code" != "$expected_code" ]; then
    echo "$*: expected exit code $expected_code, but got $code: $(cat err)"
    exit 1
  fi
}

expect_text() {
  grep -qF -- "$2" "$1" || { echo "expected '$2' in $1, but got: $(cat "$1")"; exit 1; }
}

cat > warnings.csv <<END
user,address,fallback,message_id,sent_at,deadline
ann,ann@example.edu,,<w1@example.edu>,2021-01-04T09:00:00Z,2021-01-11T09:00:00Z
END
: > mbox
export SMTP="127.0.0.1:$PORT"
expect_exit 1 "$PROGRAM" mbox warnings.csv --state state --from storage@example.edu
expect_text out 'ann: still paused'

expect_exit 2 "$PROGRAM" missing warnings.csv --state state --from storage@example.edu
expect_text err 'no such file or folder'

expect_exit 0 "$PROGRAM" --help
expect_text out usage
