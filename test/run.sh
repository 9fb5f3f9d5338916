#!/bin/sh
# Tests the output and exit codes of the built program, $PROGRAM. It runs in an empty folder.
set -eu

# Runs a command, saves what it prints in the files out and err, and checks its exit code.
expect_exit() {
  expected_code=$1
  shift
  code=0
  "$@" > out 2> err || code=$?
  if [ "$code" != "$expected_code" ]; then
    echo "$*: expected exit code $expected_code, but got $code: $(cat err)"
    exit 1
  fi
}

expect_text() {
  grep -qF -- "$2" "$1" || { echo "expected '$2' in $1, but got: $(cat "$1")"; exit 1; }
}

examples=$(dirname "$0")/../examples
reports=$(dirname "$0")/reports

# README.md begins with a description, two commands and all that the second prints. That one is run
# as it's shown, in a folder that looks like the project's top after the first.
sed -n '/^## A first belt/,/^## /s/^    //p' "$examples/../README.md" > shown
command=$(grep '^out/belt ' shown)
mkdir -p top/out
ln -s "$PROGRAM" top/out/belt
cp -R "$examples" top/examples
expect_exit 0 sh -c "cd top && $command"
{
  cat "$examples/hump.belt"
  printf '%s\n' 'stet release -o out/belt' "$command"
  grep . out
} | diff shown -

expect_exit 0 "$PROGRAM" "$examples/terminal.belt"
diff "$reports/terminal.report" out

expect_exit 0 "$PROGRAM" "$examples/mornings.belt"
diff "$reports/mornings.report" out

# README.md shows this example's conditions, and parts of its report.
sed -n '/^## Conditions/,/^## The model/s/^    //p' "$examples/../README.md" > shown
expect_text shown 'Plates for each condition alone'
if grep -vxF -f out -f "$examples/mornings.belt" shown; then
  echo "README.md shows those lines, but the example doesn't have them"
  exit 1
fi

# README.md shows what terminal.belt says with spares that fit, and with too many.
for spare in 2 20; do
  sed "/^takeup/s/\$/ spare=$spare/" "$examples/terminal.belt" > spare.belt
  expect_exit 0 "$PROGRAM" spare.belt
  cat spare.belt out >> spares
done
sed -n '/^## Spare plates/,/^## Conditions/s/^    //p' "$examples/../README.md" > shown
expect_text shown 'To hang'
if grep -vxF -f spares shown; then
  echo "README.md shows those lines, but the example with spares doesn't have them"
  exit 1
fi

if [ -w /dev/full ]; then
  code=0
  "$PROGRAM" "$examples/terminal.belt" > /dev/full 2> err || code=$?
  [ "$code" = 3 ] || { echo "expected exit code 3 on a full disk, but got $code"; exit 1; }
  expect_text err 'the report is incomplete'
fi

sed 's/strength=16kN/strength=2kN/' "$examples/terminal.belt" > weak.belt
expect_exit 1 "$PROGRAM" - < weak.belt
expect_text out 'No layout works.'

printf '\377' > binary.belt
expect_exit 2 "$PROGRAM" binary.belt
expect_text err "isn't UTF-8"

expect_exit 2 "$PROGRAM" missing
expect_text err 'no such file or folder'

expect_exit 0 "$PROGRAM" --help
expect_text out usage
