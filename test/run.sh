#!/bin/sh
# Tests the output and exit codes of the built program, $PROGRAM. It runs in an empty folder.
set -eu

# Runs a command, saves what it prints in the files out and err, and checks its exit code.
expect_exit() {
  expected_code=$1
  shift
  code=0
  "$@" > out 2> err || code=$?
  if [ "$code" != "$expected_code" ]; then
    echo "$*: expected exit code $expected_code, but got $code: $(cat err)"
    exit 1
  fi
}

expect_text() {
  grep -qF -- "$2" "$1" || { echo "expected '$2' in $1, but got: $(cat "$1")"; exit 1; }
}

cat > notes.csv <<'END'
name,sex,sire,dam,flock,group,max_ewes
Хар,ram,Буурал,Саарал,Бат,,5
Бор,ram,Арслан,Улаан,Дорж,,5
Алаг,ewe,Буурал,Толбот,Бат,гол,
END

expect_exit 0 "$PROGRAM" shares хар notes.csv
expect_text out 'Буурал'

expect_exit 0 "$PROGRAM" plan notes.csv
expect_text out 'Бат borrows Бор from Дорж for 1 ewe'
expect_text out 'through Буурал'

echo 'Буурал,ram,Хар,,Бат,,' >> notes.csv
expect_exit 2 "$PROGRAM" plan notes.csv
expect_text err 'Хар is listed as its own ancestor'

expect_exit 2 "$PROGRAM" shares Хар missing
expect_text err 'no such file or folder'

expect_exit 0 "$PROGRAM" --help
expect_text out usage
