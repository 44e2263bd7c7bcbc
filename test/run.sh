#!/bin/sh
# Tests the output and exit codes of the built program, $PROGRAM. It runs in an empty folder.
set -eu

# Runs a command, saves what it prints in the files out and err, and checks its exit code.
expect_exit() {
  expected_code=$1
  shift
  code=0
  "$@" > out 2> err || code=$?
  if [ "$code" != "$expected_code" ]; then
    echo "$*: expected exit code $expected_code, but got $code: $(cat err)"
    exit 1
  fi
}

expect_text() {
  grep -qF -- "$2" "$1" || { echo "expected '$2' in $1, but got: $(cat "$1")"; exit 1; }
}

expect_exit 0 "$PROGRAM" --sketch 400x300 --spacing 50 --tolerance 2 \
  --top-left 1000,3000 --top-right 3000,3000 --bottom-right 4000,0 --bottom-left 0,0
expect_text out '  3       4       200       150  2000.0  2000.0'

expect_exit 1 "$PROGRAM" --sketch 400x300 --spacing 50 --tolerance 2 \
  --top-left 1000,3000 --top-right 3000,3000 --bottom-right 0,0 --bottom-left 4000,0
expect_text err 'crosses itself'
test ! -s out

# A 30 by 20 m wall with a mark every 200 mm has 151 by 101 marks.
expect_exit 0 "$PROGRAM" --sketch 600x400 --spacing 4 --tolerance 5 \
  --top-left 300,19800 --top-right 30100,20250 --bottom-right 29900,-150 --bottom-left 0,0
test "$(awk 'NF == 7 && $1 ~ /^[0-9]+$/ { print $1, $2 }' out | sort -u | wc -l)" -eq 15251
expect_text out '100     150       600       400  29900.0   -150.0    7.1'

# Prints the marks for a 400 by 300 mm sketch, with the spacing that's given.
print_marks() {
  timeout 60 "$PROGRAM" --sketch 400x300 --spacing "$1" --tolerance 2 \
    --top-left 1000,3000 --top-right 3000,3000 --bottom-right 4000,0 --bottom-left 0,0
}

# Prints the edge list for the same sketch, with the spacing that's given and any flags after it.
print_edges() {
  timeout 60 "$PROGRAM" --sketch 400x300 --spacing "$@" --tolerance 2 \
    --top 2200 --right 2600 --bottom 4200 --left 2600 --rising 4000 --falling 4000
}

print_edges_from_corners() {
  timeout 60 "$PROGRAM" --sketch 400x300 --spacing "$@" --tolerance 2 --edges \
    --top-left 1000,2400 --top-right 3200,2400 --bottom-right 4200,0 --bottom-left 0,0
}

# Both ways of measuring that outline give the same 40,001 columns and 30,001 rows.
distances() { awk 'NF == 6 && $1 ~ /^[0-9]+$/ { print $1, $2, $3, $5 }' out; }
expect_exit 0 print_edges 0.01
distances > from_lengths
expect_exit 0 print_edges_from_corners 0.01
distances | cmp - from_lengths
test "$(wc -l < from_lengths)" -eq 70002

# So they do from the bottom, where the columns are as before and the rows run from 30,000 to 0.
expect_exit 0 print_edges 0.01 --from-bottom
distances > upward
expect_exit 0 print_edges_from_corners 0.01 --from-bottom
distances | cmp - upward
test "$(head -n 40001 upward)" = "$(head -n 40001 from_lengths)"
test "$(tail -n +40002 upward | cut -d ' ' -f 1)" = "$(seq 30000 -1 0)"

with_closed_output() { "$@" >&-; }
with_full_disk() { "$@" > /dev/full; }

expect_loss_is_reported() {
  expect_exit 3 with_closed_output "$@"
  expect_text err 'the output is incomplete'

  if [ -c /dev/full ]; then
    expect_exit 3 with_full_disk "$@"
    expect_text err 'the output is incomplete'
  fi
}

# The second table has 10^17 marks, so the program has to notice as it goes.
expect_loss_is_reported print_marks 200
expect_loss_is_reported print_marks 0.000001
expect_loss_is_reported print_edges 200
expect_loss_is_reported print_edges 0.000001
expect_loss_is_reported print_edges_from_corners 200
expect_loss_is_reported print_edges 0.000001 --from-bottom
expect_loss_is_reported print_edges_from_corners 200 --from-bottom
expect_loss_is_reported "$PROGRAM" --help
expect_loss_is_reported "$PROGRAM" -h

# A reader that has seen enough ends the program quietly, as it would any other command.
# Takes how many lines to read, some text that they have, and then the command.
expect_quiet_end() {
  line_count=$1
  text=$2
  shift 2
  rm -f code
  { "$@" 2> err || echo "$?" > code; } | head -n "$line_count" > out
  expect_text out "$text"
  test "$(cat code)" -eq 141
  test ! -s err
}

expect_quiet_end 4 '1000.0  3000.0    2.9' print_marks 0.000001
expect_quiet_end 4 'along bottom' print_edges 0.000001

# This sketch has 10^12 rows, so they can't be worked out from the top and then turned around.
expect_quiet_end 8 '1000000000000  1000000.000000      0.0    0.0       0.0    0.0' \
  timeout 60 "$PROGRAM" --sketch 0.000001x1e6 --spacing 0.000001 --tolerance 2 --from-bottom \
  --top 2200 --right 2600 --bottom 4200 --left 2600 --rising 4000 --falling 4000

with_joined_errors() { "$@" 2>&1; }
with_closed_errors() { "$@" 2>&-; }
with_full_errors() { "$@" 2> /dev/full; }

# Descriptor 4 is a pipe whose reader has gone.
mkfifo pipe
exec 3<> pipe 4> pipe 3<&-
with_unread_errors() { "$@" 2>&4; }
with_unread_output() { "$@" >&4; }

# Takes a word of the warning, and then a command that gets it.
expect_warning() {
  word=$1
  shift
  expect_exit 0 "$@"
  expect_text err "$word"
  cp out whole
  cat out err > in_order
  expect_exit 0 with_joined_errors "$@"
  cmp out in_order

  # A warning that can't be written changes nothing else.
  for loss in with_closed_errors with_full_errors with_unread_errors; do
    if [ "$loss" = with_full_errors ] && [ ! -c /dev/full ]; then continue; fi
    expect_exit 0 "$loss" "$@"
    cmp out whole
  done

  # Output that's lost gets no warning.
  expect_exit 3 with_closed_output "$@"
  test "$(grep -cF -- "$word" err)" -eq 0
  expect_exit 141 with_unread_output "$@"
  test ! -s err
}

expect_warning twice "$PROGRAM" --sketch 400x300 --spacing 1 --tolerance 5 \
  --top 20000 --right 2000 --bottom 20000 --left 2200 --rising 20100 --falling 20100

print_mirrored() {
  "$PROGRAM" --sketch 400x300 --spacing 50 --tolerance 3 "$@" \
    --top-left 4120,3080 --top-right 40,2950 --bottom-right 0,0 --bottom-left 3985,60
}

expect_warning mirrored print_mirrored
expect_warning mirrored print_mirrored --edges

expect_exit 0 "$PROGRAM" --help
expect_text out usage
