#!/bin/sh
# Tests the output and exit codes of the built program, $PROGRAM. It runs in an empty folder.
set -eu

# Runs a command, saves what it prints in the files out and err, and checks its exit code.
expect_exit() {
  expected_code=$1
  shift
  code=0
  "$@" > out 2> err || code=$?
  if [ "$code" != "$expected_code" ]; then
    echo "$*: expected exit code $expected_code, but got $code: $(cat err)"
    exit 1
  fi
}

expect_text() {
  grep -qF -- "$2" "$1" || { echo "expected '$2' in $1, but got: $(cat "$1")"; exit 1; }
}

cat > plan <<END
box panel ceiling door
supply in panel
cable A from panel to ceiling cores 2+E
cable B from ceiling to door cores 2+E
switch entry in door
lamp hall in ceiling by entry
END
expect_exit 0 "$PROGRAM" plan
expect_text out '2+E  ok'

sed 's/door cores 2+E/door cores 1+E/' plan > short
expect_exit 1 "$PROGRAM" short
expect_text out 'TOO FEW: lacks 1 core'

# The drawing never replaces the plan, however the plan was given.
cp plan kept
ln -s plan link
expect_exit 2 "$PROGRAM" - --svg plan < plan
expect_text err 'would overwrite the plan'
expect_exit 2 "$PROGRAM" link --svg plan
expect_text err 'would overwrite the plan'
cmp plan kept
expect_exit 2 "$PROGRAM" - --svg plan <> plan
cmp plan kept
expect_exit 0 "$PROGRAM" - --svg kept < plan
expect_text kept '<svg'

# Nor does it replace the file that the list is going to.
expect_exit 2 "$PROGRAM" plan --svg out
expect_text err 'would overwrite the list'

expect_exit 2 "$PROGRAM" missing
expect_text err 'no such file or folder'

expect_exit 0 "$PROGRAM" --help
expect_text out usage
