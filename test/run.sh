#!/bin/sh
# Tests the output and exit codes of the built program, $PROGRAM. It runs in an empty folder.
set -eu

# Runs a command, saves what it prints in the files out and err, and checks its exit code.
expect_exit() {
  expected_code=$1
  shift
  code=0
  "$@" > out 2> err || code=$?
  if [ "$code" != "$expected_code" ]; then
    echo "$*: expected exit code $expected_code, but got $code: $(cat err)"
    exit 1
  fi
}

expect_text() {
  grep -qF -- "$2" "$1" || { echo "expected '$2' in $1, but got: $(cat "$1")"; exit 1; }
}

cat > warnings.csv <<END
user,address,fallback,message_id,sent_at,deadline
ann,ann@example.edu,,<w1@example.edu>,2021-01-04T09:00:00Z,2021-01-11T09:00:00Z
END
: > mbox
export SMTP="127.0.0.1:$PORT"
expect_exit 1 "$PROGRAM" mbox warnings.csv --state state --from storage@example.edu
expect_text out 'ann: still paused'

# Lost output has its own exit code.
code=0
"$PROGRAM" mbox warnings.csv --state state --from storage@example.edu > /dev/full 2> err || code=$?
[ "$code" = 3 ] || { echo "expected exit code 3 for lost output, but got $code"; exit 1; }
expect_text err 'the output is incomplete'

# A bounce that returns a 50 MB mail is still read.
{
  echo 'From MAILER-DAEMON Mon Jan  4 09:00:05 2021'
  printf 'Content-Type: multipart/report; report-type=delivery-status; boundary=b\n\n--b\n'
  printf 'Content-Type: message/delivery-status\n\n'
  printf 'Final-Recipient: rfc822; ann@example.edu\nAction: failed\nStatus: 5.3.4\n\n--b\n'
  printf 'Content-Type: message/rfc822\n\nMessage-ID: <w1@example.edu>\n\n'
  yes 'A line of a long mail.' | head -c 50000000
  printf '\n--b--\n'
} > mbox
expect_exit 1 "$PROGRAM" mbox warnings.csv --state state --from storage@example.edu
expect_text out 'warning to ann@example.edu bounced: 5.3.4'

expect_exit 2 "$PROGRAM" missing warnings.csv --state state --from storage@example.edu
expect_text err 'no such file or folder'

expect_exit 0 "$PROGRAM" --help
expect_text out usage
