#!/bin/sh
# Tests the output and exit codes of the built program, $PROGRAM. It runs in an empty folder.
set -eu

# Runs a command, saves what it prints in the files out and err, and checks its exit code.
expect_exit() {
  expected_code=$1
  shift
  code=0
  "$@" > out 2> err || code=$?
  if [ "$code" != "$expected_code" ]; then
    echo "$*: expected exit code $expected_code, but got $code: $(cat err)"
    exit 1
  fi
}

expect_line() {
  grep -qE -- "$2" "$1" || { echo "expected '$2' in $1, but got: $(tail -n 60 "$1")"; exit 1; }
}

# Checks that the report in out has each harm under the old scheduler, and none under the new.
expect_promises_kept() {
  expect_line out '^  Granted minutes taken away +[1-9][0-9]* +0$'
  expect_line out '^  Sign-outs without the full warning +[1-9][0-9]* +0$'
  expect_line out '^  Places lost to a failed terminal +[1-9][0-9]* +0$'
}

# An invented day gives the same report after it's been saved and read back.
"$PROGRAM" --seed 7 > expected
"$PROGRAM" --seed 7 --print-day > day
expect_exit 0 "$PROGRAM" day
diff expected out
expect_line out '^The first decision that separates them, at '

# With no options, it always invents the same day.
cat > expected <<'END'
Grace: works 36 minutes more under the new
           old                             new
  13:26    arrives                         arrives
           gets desk 2 until 13:56         gets desk 3 until 13:56
  13:30    signed out: the desk is booked  -
  13:51    -                               extended until 14:06
  14:01    -                               warned: ends 14:06, someone is waiting
  14:06    -                               signed out: someone is waiting
  all day  waits 0, works 4 minutes        waits 0, works 40 minutes
END
expect_exit 0 "$PROGRAM"
sed -n '/^Grace:/,/all day/p' out | diff expected -

# A small day, as an editor that adds a byte-order mark would save it.
printf '\357\273\277' > day
cat >> day <<'END'
hours 09:00-12:00
desk 1
patron Ben
patron Cy
visit Ben 09:00 needs 90 waits 5
visit Cy 09:31 needs 9 waits 30
END
expect_exit 0 "$PROGRAM" day
expect_line out '^  Ben  warned: ends 09:33, someone is waiting  keeps the desk until 09:40$'

# The promises hold in a very large and crowded library.
expect_exit 0 "$PROGRAM" --desks 1000 --patrons 30000
expect_promises_kept

# They also hold in one that has room for patrons to move.
expect_exit 0 "$PROGRAM" --desks 2000 --patrons 15000
expect_promises_kept
expect_line out '^  Moves to another desk +0 +[1-9][0-9]*$'

# And in one whose bookings are all made a quarter of an hour ahead.
"$PROGRAM" --desks 2000 --patrons 15000 --print-day | awk '
  $1 == "booking" {
    made = substr($4, 1, 2) * 60 + substr($4, 4, 2) - 15
    $0 = sprintf("%s made %02d:%02d", $0, made / 60, made % 60)
  }
  { print }' > short_notice
expect_exit 0 "$PROGRAM" short_notice
expect_line out ' booking declined$'
expect_promises_kept

# A report that can't be written isn't passed off as complete.
if [ -w /dev/full ]; then
  expect_exit 3 sh -c '"$0" day > /dev/full' "$PROGRAM"
  expect_line err 'the output is incomplete'
fi

echo 'fault 2 10:00-11:00' >> day
expect_exit 1 "$PROGRAM" day
expect_line err 'line 7: no earlier line has a desk named 2'

expect_exit 2 "$PROGRAM" missing
expect_line err 'no such file or folder'

expect_exit 0 "$PROGRAM" --help
expect_line out usage
