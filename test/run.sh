#!/bin/sh
# Tests the output and exit codes of the built program, $PROGRAM. It runs in an empty folder.
set -eu

# Runs a command, saves what it prints in the files out and err, and checks its exit code.
expect_exit() {
  expected_code=$1
  shift
  code=0
  "$@" > out 2> err || code=$?
  if [ "$code" != "$expected_code" ]; then
    echo "$*: expected exit code $expected_code, but got $code: $(cat err)"
    exit 1
  fi
}

expect_text() {
  grep -qF -- "$2" "$1" || { echo "expected '$2' in $1, but got: $(cat "$1")"; exit 1; }
}

printf '%s\n' '---' '|.|' '---' > in
printf '%s\n' '┌─┐' '│.│' '└─┘' > expected
expect_exit 0 "$PROGRAM" in
diff expected out

printf '%s\n' '---' '|.' '---' > leaky
expect_exit 1 "$PROGRAM" leaky
expect_text err 'leaky:2:2: the room at 2:2 is open to the east'

expect_exit 2 "$PROGRAM" missing
expect_text err 'no such file or folder'

# More large files than are open at once, and one of them as standard input.
yes '; a title that takes up some room' | head -n 7000 | cat - leaky > large
expect_exit 1 "$PROGRAM" --check $(yes large | head -n 40) - - < large
expect_text out 'stdin:7002:2: the room at 7002:2'
expect_text out '41 rooms leak'

# A file that's cut short while it's being read is given up, and the next is still done. The tool
# can't get far ahead of the pipe, so most of the file hasn't been read yet.
yes '; a title that takes up some room' | head -n 700000 > shrinking
STET_CORES=4 "$PROGRAM" shrinking large 2> err | { head -c 1 > /dev/null; : > shrinking; cat > out; }
printf '%s\n' 'walltidy: "shrinking": it'"'"'s busy' \
  'large:7002:2: the room at 7002:2 is open to the east' '1 room leaks' | diff - err

# The rooms that were reported before a file was given up are counted.
yes '; a title that takes up some room' | head -n 700000 | cat leaky - > shrinking
STET_CORES=4 "$PROGRAM" shrinking leaky 2> err | { head -c 1 > /dev/null; : > shrinking; cat > out; }
expect_text err '2 rooms leak'

# None of a refused file is printed, however large it is and however it's given.
yes -- "$(cat leaky)" | head -n 3000000 > many
tr '\n' '\r' < many > only_cr
printf '\000\n\n' | cat only_cr - large large > late_zero
printf '\377\376\n\n' | cat - large large > marked
for case in only_cr:CR late_zero:UTF-8 marked:UTF-8; do
  for command in '"$PROGRAM" "$0" in' '"$PROGRAM" - in - < "$0"' \
      'cat "$0" | "$PROGRAM" - in /dev/stdin'; do
    expect_exit 2 sh -c "$command" "${case%:*}"
    diff expected out
    expect_text err "${case#*:}"
    [ "$(wc -l < err)" -eq 1 ]
  done
done

expect_exit 2 "$PROGRAM" --check large marked large
expect_text out '2 rooms leak'

# Input that never ends is refused as soon as that's certain.
expect_exit 2 timeout 20 "$PROGRAM" - in < /dev/zero
diff expected out

mkdir folder
for operand in missing folder; do
  expect_exit 2 timeout 20 "$PROGRAM" - "$operand" in < /dev/zero
  diff expected out
  expect_text err 'stdin: it looks like UTF-16'
  expect_text err "$operand"
done

# Output that's appended to partly read input isn't read back. The limit keeps a failure small.
{ echo '; header'; yes -- "$(cat in)
" | head -n 400000; } > growing
expect_exit 0 sh -c 'ulimit -f 40000; { read x; "$PROGRAM" >> growing; } < growing'
[ "$(wc -c < growing)" -eq 4200009 ]

expect_exit 0 "$PROGRAM" --help
expect_text out usage

if [ -w /dev/full ]; then
  expect_exit 2 sh -c '"$PROGRAM" in > /dev/full'
  expect_text err 'the output is incomplete'

  # A report that can't be saved is trouble too, but the maps are still finished.
  cp leaky é
  for name in leaky é; do
    expect_exit 2 sh -c '"$PROGRAM" "$0" in 2> /dev/full' "$name"
    tail -n 3 out | diff expected -
  done

  # A warning isn't part of the report, and nor is the line break before it.
  printf '|' > floorless
  expect_exit 0 sh -c '"$PROGRAM" floorless 2> /dev/full'
fi
