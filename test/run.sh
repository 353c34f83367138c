#!/bin/sh
# Tests the output and exit codes of the built program, $PROGRAM. It runs in an empty folder.
set -eu

# Runs a command, saves what it prints in the files out and err, and checks its exit code.
expect_exit() {
  expected_code=$1
  shift
  code=0
  "$@" > out 2> err || code=$?
  if [ "$code" != "$expected_code" ]; then
    echo "$*: expected exit code $expected_code, but got $code: $(cat err)"
    exit 1
  fi
}

expect_text() {
  grep -qF -- "$2" "$1" || { echo "expected '$2' in $1, but got: $(cat "$1")"; exit 1; }
}

drawings=$(dirname "$0")/../drawings

for name in owl sailboat; do
  expect_exit 0 "$PROGRAM" "$drawings/$name.svg" -o "$name.svg"
  expect_text "$name.svg" '</svg>'
  expect_exit 0 "$PROGRAM" - < "$drawings/$name.svg"
  cmp out "$name.svg"
done

# The drawing is safe even when the output has another name for it.
cp "$drawings/owl.svg" drawing.svg
ln -s drawing.svg link.svg
expect_exit 2 "$PROGRAM" drawing.svg -o link.svg
expect_exit 2 "$PROGRAM" - -o drawing.svg < drawing.svg
expect_exit 2 "$PROGRAM" drawing.svg --answer link.svg
expect_exit 2 "$PROGRAM" - --answer drawing.svg < drawing.svg
cmp drawing.svg "$drawings/owl.svg"

# One run with --answer makes what two do, and the puzzle may go down a pipe.
expect_exit 0 "$PROGRAM" drawing.svg -p tiles -p grid -o handout.svg
expect_exit 0 "$PROGRAM" drawing.svg -p answer -o answer.svg
"$PROGRAM" drawing.svg -o /dev/fd/1 --answer key.svg | cmp - handout.svg
cmp key.svg answer.svg

# The answer never takes the puzzle's place, whatever name that has.
ln -s handout.svg alias.svg
expect_exit 2 "$PROGRAM" drawing.svg -o handout.svg --answer alias.svg
ln -s new.svg dangling.svg
expect_exit 3 "$PROGRAM" drawing.svg -o new.svg --answer dangling.svg
cmp new.svg handout.svg

# Here, out is the file that standard output goes to.
expect_exit 3 "$PROGRAM" drawing.svg --answer out
expect_text err "the answer wasn't written: its file changed as the puzzle was written"
cmp out handout.svg

expect_exit 2 "$PROGRAM" missing
expect_text err 'no such file or folder'

expect_exit 0 "$PROGRAM" --help
expect_text out usage
expect_text out '--answer FILE'
