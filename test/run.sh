#!/bin/sh
# Tests the output and exit codes of the built program, $PROGRAM. It runs in an empty folder.
set -eu

# Runs a command, saves what it prints in the files out and err, and checks its exit code.
expect_exit() {
  expected_code=$1
  shift
  code=0
  "$@" > out 2> err || code=$?
  if [ "$code" != "$expected_code" ]; then
    echo "$*: expected exit code $expected_code, but got $code: $(cat err)"
    exit 1
  fi
}

expect_text() {
  grep -qF -- "$2" "$1" || { echo "expected '$2' in $1, but got: $(cat "$1")"; exit 1; }
}

echo '{"grants": [{"id": "G1", "amountAwarded": 10.50, "fundingOrganization": [{"id": "007"}]}]}' > in.json

# An empty folder is refused, and stays the same folder with the same mode.
mkdir -m 2770 shared
before=$(ls -dil shared)
for name in shared shared/ shared/. ./shared "$PWD/shared"; do
  expect_exit 3 "$PROGRAM" to-csv in.json "$name"
done
test "$(ls -dil shared)" = "$before"
test -z "$(ls -A shared)"

expect_exit 0 "$PROGRAM" to-csv in.json sheets
expect_text sheets/grants.csv 'G1,,,10.50,,'
expect_text sheets/fundingOrganization.csv 'G1,007'
expect_exit 3 "$PROGRAM" to-csv in.json sheets

expect_exit 0 "$PROGRAM" to-json sheets back.json
expect_text back.json '"amountAwarded": 10.50'
expect_exit 3 "$PROGRAM" to-json sheets back.json

# Either side may be a link, or the folder that I'm in. One that's missing isn't created.
ln -s sheets linked
expect_exit 0 "$PROGRAM" compare in.json linked
expect_text out 'no differences'
expect_exit 0 sh -c 'cd sheets && "$PROGRAM" compare . ../in.json && "$PROGRAM" compare ../in.json .'
expect_exit 2 "$PROGRAM" compare in.json missing/
expect_text err 'no such file or folder'
test ! -e missing

# Output that's lost is a failure.
if [ -w /dev/full ]; then
  expect_exit 3 sh -c '"$PROGRAM" to-json sheets > /dev/full'
  expect_exit 3 sh -c '"$PROGRAM" compare in.json sheets > /dev/full'
fi

# A sheet that can't be read isn't skipped.
mkdir sheets/more.csv
expect_exit 2 "$PROGRAM" to-json sheets
rmdir sheets/more.csv

# Nor is a link that leads out of the folder, and nothing more is said about it.
ln -s ../in.json sheets/more.csv
expect_exit 2 "$PROGRAM" to-json sheets
echo 'grantsheets: "sheets/more.csv" is a link that leads out of the folder' | diff - err
rm sheets/more.csv

printf 'G9,008\r\n' >> sheets/fundingOrganization.csv
expect_exit 1 "$PROGRAM" to-json sheets
expect_text err 'fundingOrganization.csv, row 3, column A: this row has no parent'

expect_exit 2 "$PROGRAM" to-csv missing new
expect_text err 'no such file or folder'

expect_exit 2 "$PROGRAM" to-csv
expect_exit 0 "$PROGRAM" --help
expect_text out usage
