#!/bin/sh
# Tests the output and exit codes of the built program, $PROGRAM. It runs in an empty folder.
set -eu

# Runs a command, saves what it prints in the files out and err, and checks its exit code.
expect_exit() {
  expected_code=$1
  shift
  code=0
  "$@" > out 2> err || code=$?
  if [ "$code" != "$expected_code" ]; then
    echo "$*: expected exit code $expected_code, but got $code: $(cat err)"
    exit 1
  fi
}

expect_text() {
  grep -qF -- "$2" "$1" || { echo "expected '$2' in $1, but got: $(cat "$1")"; exit 1; }
}

printf 'entry,team\nMoth & <Flame>,ann & Jon\n' > entries.csv
cat > ballots.csv <<'END'
voter,entry,time,fun,art,theme
Ann,Moth & <Flame>,2027-01-03T10:00:00Z,5,5,5
bo,Moth & <Flame>,2027-01-03T10:00:00Z,4,,1
END
expect_exit 0 "$PROGRAM" ballots.csv entries.csv --min-votes 1
expect_text out "2 ballots: 1 counted, 0 replaced by a later one, 1 for the voter's own team"
expect_text out '1  Moth & <Flame>      1    4.000  4.000'
expect_text charts/fun.svg 'Moth &amp; &lt;Flame&gt;'
expect_text charts/art.svg 'no votes'

# Warnings come before the standings.
"$PROGRAM" ballots.csv entries.csv > both 2>&1
head -n 1 both > first
expect_text first 'jam-bars: warning: no voter matches "Jon" of "Moth & <Flame>"'

expect_exit 2 "$PROGRAM" missing entries.csv
expect_text err 'no such file or folder'

# A name from a terminal that isn't set to UTF-8 would match nobody's.
expect_exit 2 "$PROGRAM" ballots.csv entries.csv --rename "$(printf 'bo=Jos\351')"
expect_text err "--rename: a name isn't UTF-8"

# Standings that can't be written mustn't pass for success. Not every system has /dev/full.
if [ -c /dev/full ]; then
  expect_exit 3 sh -c '"$PROGRAM" ballots.csv entries.csv > /dev/full'
  expect_text err 'the output is incomplete'

  # A warning changes no exit code, even if it can't be written.
  expect_exit 0 sh -c '"$PROGRAM" ballots.csv entries.csv 2> /dev/full'
  expect_text out '2 ballots'
fi

expect_exit 0 "$PROGRAM" --help
expect_text out usage
